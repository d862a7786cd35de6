// What can be measured about a laptop, and what it means to need some of it.
import json { Json }

// Every feature is a whole number. Processors and graphics are graded from 1, memory and storage
// are in gigabytes, the battery is in hours, and the screen is in inches. True color and a pen are
// 1 if the laptop has them. Weight is in tenths of a pound, and the price is in dollars.
pub table Feature | label: Str    | is_less_better: Bool {
  processor       | "Processor"   | false
  graphics        | "Graphics"    | false
  memory          | "Memory"      | false
  storage         | "Storage"     | false
  battery         | "Battery"     | false
  screen          | "Screen size" | false
  color           | "True color"  | false
  pen             | "Pen"         | false
  weight          | "Weight"      | true
  price           | "Budget"      | true
}

pub Feature is Json

// The limit on each feature that the buyer cares about. Any amount of the others will do.
pub type Needs = Map<Feature, Int>

pub fn Feature.is_met(self, amount: Int, limit: Int) -> Bool {
  claim result == if self is :weight | :price { amount <= limit } else { amount >= limit }

  if @is_less_better { amount <= limit } else { amount >= limit }
}

// Whatever just meets `strict` meets `loose` too.
pub spec fn is_no_stricter(loose: Needs, strict: Needs) -> Bool {
  every feature, limit in loose {
    strict.get(feature) is some(amount) and feature.is_met(amount, limit)
  }
}

pub fn including(take needs: Needs, feature: Feature, limit: Int) -> Needs {
  claim every other: Feature {
    result.get(other) == if other == feature { some(limit) } else { (old needs).get(other) }
  }

  needs[feature] = limit
  needs
}

pub fn without(take needs: Needs, feature: Feature) -> Needs {
  claim every other: Feature {
    result.get(other) == if other == feature { none } else { (old needs).get(other) }
  }

  _ = needs.swap_remove(feature)
  needs
}

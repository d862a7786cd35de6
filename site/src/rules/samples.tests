// What the tests of the rules share.
import ./catalog { catalog }
import ./features { Feature, Needs }
import ./laptops { Laptop }

pub fn named(name: Str) -> Laptop {
  catalog.first_where(it => it.name == name) else panic("there's no such laptop")
}

pub fn needs_of(limits: [(Feature, Int)]) -> Needs { Map.of(limits, it => it) }

// Makes needs out of generated numbers. Each limit is within one of what some laptop has, so that
// near misses and exact fits are both common.
pub fn likely_needs(seeds: [(Feature, u8)]) -> Needs {
  Map.of(seeds, ((feature, seed)) => {
    (feature, max(1, catalog[Int(seed) % catalog.size].base.amount(feature) + Int(seed) % 3 - 1))
  })
}

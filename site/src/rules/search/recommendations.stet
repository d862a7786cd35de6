// The laptops that a search recommends, and what the buyer can count on in each.
part of search

// This has all that the page shows about a laptop that it recommends.
pub data Recommendation { build: Build, merits: List<Merit>, lines: List<Line>, price: Int }

pub fn Search.recommendations(self, laptops: [Laptop]) -> List<Recommendation> {
  claim result.size <= 3
  claim result.map(it => Pick { build: it.build, merits: it.merits })
    == recommend(laptops, @needs())
  claim result.is_empty() == not anything_fits(laptops, @needs())
  claim if result.first() is some(first) {
    is_lowest_price(first.price, laptops, it => it.meets(@needs()))
  }

  claim every shown in result {
    laptops.has(shown.build.laptop) and @is_honored_by(shown.build)
  }

  claim every shown in result { @is_priced_fairly(shown) }
  claim every shown in result { @is_not_oversold(shown.build) }

  // A laptop is enough for each answer by itself, apart from those that the compromise lets down.
  claim every shown in result { @is_served_by(shown.build) }

  // Nobody is shown a price above both their budget and any figure that they agreed to.
  claim every shown in result {
    if @answers.budget is some(budget) and shown.price > budget {
      @agreed.get(:price) is some(given) and shown.price <= given.accepted
    }
  }

  recommend(laptops, @needs()).map(pick => @present(pick))
}

// Returns what would be recommended if the buyer agreed to this offer.
pub fn Search.preview(self, offer: Compromise, laptops: [Laptop]) -> List<Recommendation> {
  Search { ..self, agreed: offer }.recommendations(laptops)
}

fn Search.present(self, pick: Pick) -> Recommendation {
  proved require pick.build.meets(@needs())
  proved require every upgrade in pick.build.upgrades {
    is_needed(upgrade, pick.build.laptop, @needs())
  }

  claim result.build == pick.build and result.merits == pick.merits
  claim @is_honored_by(result.build)
    and @is_not_oversold(result.build)
    and @is_priced_fairly(result)
  claim @is_served_by(result.build)

  Recommendation {
    build: pick.build,
    merits: pick.merits,
    lines: itemize(pick.build, @answers),
    price: pick.build.price(),
  }
}

// It meets every wish, unless the buyer agreed to relax that very wish, and then it meets what
// they agreed to.
spec fn Search.is_honored_by(self, build: Build) -> Bool {
  every feature, wished in @wishes() {
    feature.is_met(build.amount(feature), wished)
      or (@agreed.get(feature) is some(given)
        and given.wished == wished
        and feature.is_met(build.amount(feature), given.accepted))
  }
}

spec fn Search.is_served_by(self, build: Build) -> Bool {
  every habit in @answers.habits {
    @lets_down(habit) or every feature: Feature {
      if feature != :price and habit.demand(feature) > 0 {
        is_enough(build.amount(feature), habit, feature)
      }
    }
  }
}

// The price is the base price plus the listed upgrades, and each of those is needed and traced.
spec fn Search.is_priced_fairly(self, shown: Recommendation) -> Bool {
  laptop = shown.build.laptop
  shown.price == laptop.base.price + shown.lines.sum(it => it.upgrade.price)
    and shown.lines.map(it => it.upgrade) == shown.build.upgrades
    and every line in shown.lines {
      is_needed(line.upgrade, laptop, @needs())
        and is_traced(line, @answers)
        and is_in_proportion(line, @answers)
    }
}

// Whatever the compromise says, the answers alone justify each upgrade: neither the base model nor
// a smaller upgrade would meet the wish.
spec fn Search.is_not_oversold(self, build: Build) -> Bool {
  every upgrade in build.upgrades {
    @wishes().get(upgrade.feature) is some(wished)
      and build.laptop.base.amount(upgrade.feature) < wished
      and every other in build.laptop.upgrades {
        if other.feature == upgrade.feature and other.amount < upgrade.amount {
          other.amount < wished
        }
      }
  }
}

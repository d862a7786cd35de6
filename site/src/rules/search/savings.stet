// What a search shows when something fits: the bargains on offer, or the one that's been agreed to.
part of search

// `features` are the wishes that have a bargain, even if it isn't offered because they're firm.
pub data Bargains { features: List<Feature>, offered: List<Bargain> }

pub fn Search.bargains(self, laptops: [Laptop]) -> Bargains {
  claim every bargain in result.offered {
    @agreed.is_empty()
      and not @firm.has(bargain.feature)
      and is_worth_offering(bargain, laptops, @wishes(), @answers)
  }

  // No bargain is missed, and nor is a larger saving on the same wish.
  claim every feature: Feature {
    every build: Build {
      if @agreed.is_empty()
          and not @firm.has(feature)
          and would_save(build, feature, laptops, @wishes(), @answers) {
        any bargain in result.offered {
          bargain.feature == feature and bargain.price <= build.price()
        }
      }
    }
  }

  claim every feature: Feature {
    result.features.has(feature)
      == (@agreed.is_empty()
        and any build: Build { would_save(build, feature, laptops, @wishes(), @answers) })
  }

  claim result.offered.all_distinct(it => it.feature)

  if not @agreed.is_empty() { return Bargains { features: [], offered: [] } }
  found = find_bargains(laptops, @wishes(), @answers)
  Bargains {
    features: found.map(it => it.feature),
    offered: found.filter(it => not @firm.has(it.feature)),
  }
}

// Returns the bargain that's been agreed to, with its prices for the current answers.
pub fn Search.agreed_bargain(self, laptops: [Laptop]) -> Bargain? {
  claim every bargain: Bargain { (result == bargain) == @has_struck(bargain, laptops) }

  // The saving that the buyer is told of is true, whatever has become of their budget.
  claim if result is some(bargain) {
    @recommendations(laptops).first()?.price == bargain.price
      and is_lowest_price(bargain.usual_price, laptops, it => meets_all_but(it, @wishes(), :price))
      and bargain.price < bargain.usual_price
  } by {
    if result is some(bargain) { needs_follow_bargain(bargain, @wishes(), @agreed) }
  }

  feature = try @bargain_on
  if @agreed.size != 1 { return none }
  appraise(feature, try @agreed.get(feature), laptops, @wishes(), @answers)
}

spec fn Search.has_struck(self, bargain: Bargain, laptops: [Laptop]) -> Bool {
  @bargain_on == bargain.feature
    and @agreed.size == 1
    and @agreed.get(bargain.feature) == bargain.given
    and is_sound(bargain, laptops, @wishes(), @answers)
}

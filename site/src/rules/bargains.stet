// When something fits, finds the small concessions that would let the buyer pay less.
import ./answers { Answers }
import ./builds { Build, can_be_met, can_do_better, is_lowest_price, lowest_price, on_sale }
import ./completeness { are_alike }
import ./concessions { Compromise, Concession }
import ./features { Feature, Needs, including, without }
import ./laptops { Laptop }
import ./wishes { is_enough }

part proofs/bargains

// Ties between bargains go in this order.
const negotiable: List<Feature> = [:memory, :storage, :battery, :screen, :weight]
const least_saving = 100

// `price` is the lowest with the concession, and `usual_price` the lowest without it at any budget.
pub data Bargain { key feature: Feature, given: Concession, price: Int, usual_price: Int }

pub fn Bargain.saving(self) -> Int {
  claim @price + result == @usual_price

  @usual_price - @price
}

pub fn Bargain.compromise(self) -> Compromise {
  claim result.size == 1 and every feature: Feature {
    result.get(feature) == if feature == @feature { some(@given) } else { none }
  }

  var compromise = Compromise()
  compromise[@feature] = @given
  compromise
}

// The wish is one that may give, and this figure isn't too far from it.
spec fn is_within_limits(feature: Feature, given: Concession, answers: Answers) -> Bool {
  miss = if feature == :weight {
    given.accepted - given.wished
  } else {
    given.wished - given.accepted
  }

  feature is :memory | :storage | :battery | :screen | :weight
    and 0 < 5 * miss <= given.wished
    and every habit in answers.habits {
      if feature == :memory and habit.demand(feature) > 0 {
        is_enough(given.accepted, habit, feature)
      }
    }
}

fn is_small(feature: Feature, given: Concession, answers: Answers) -> Bool {
  claim result == is_within_limits(feature, given, answers)

  fifth = given.wished / 5
  furthest = if feature.is_less_better { given.wished + fifth } else { given.wished - fifth }
  negotiable.has(feature)
    and fifth > 0
    and given.loosens(feature)
    and feature.is_met(given.accepted, furthest)
    and (feature != :memory or not answers.habits.any(it => given.lets_down(feature, it)))
}

// It's a small concession on one of these very wishes, both of its prices are true, it saves
// something, and no gentler figure would get the same price.
pub spec fn is_sound(bargain: Bargain, laptops: [Laptop], wishes: Needs, answers: Answers) -> Bool {
  wishes.get(bargain.feature) == bargain.given.wished
    and is_within_limits(bargain.feature, bargain.given, answers)
    and is_lowest_price(bargain.price, laptops, it => bargain.lets_in(it, wishes))
    and is_lowest_price(bargain.usual_price, laptops, it => meets_all_but(it, wishes, :price))
    and bargain.price < bargain.usual_price
    and every build: Build {
      if laptops.has(build.laptop)
          and bargain.lets_in(build, wishes)
          and build.price() == bargain.price {
        build.amount(bargain.feature) == bargain.given.accepted
      }
    }
}

pub spec fn Bargain.lets_in(self, build: Build, wishes: Needs) -> Bool {
  meets_all_but(build, wishes, @feature)
    and @feature.is_met(build.amount(@feature), @given.accepted)
}

pub spec fn meets_all_but(build: Build, wishes: Needs, spared: Feature) -> Bool {
  every feature, limit in wishes {
    feature == spared or feature.is_met(build.amount(feature), limit)
  }
}

// Prices a concession that's been agreed to, or returns none if it has to be set aside. Unlike one
// that's on offer, it needn't save the most, or $100, and nothing need fit the budget without it.
pub fn appraise(
  feature: Feature,
  given: Concession,
  laptops: [Laptop],
  wishes: Needs,
  answers: Answers,
) -> Bargain? {
  claim if result is some(bargain) {
    bargain.feature == feature
      and bargain.given == given
      and is_sound(bargain, laptops, wishes, answers)
  }

  claim every bargain: Bargain {
    if bargain.feature == feature
        and bargain.given == given
        and is_sound(bargain, laptops, wishes, answers) {
      result == bargain
    }
  }

  if wishes.get(feature) != given.wished or not is_small(feature, given, answers) { return none }
  relaxed = including(copy wishes, feature, given.accepted)
  at_any_budget = without(copy wishes, :price)
  prove every build: Build {
    build.meets(relaxed)
      == (meets_all_but(build, wishes, feature)
        and feature.is_met(build.amount(feature), given.accepted))
  }

  prove every build: Build {
    build.meets(at_any_budget) == meets_all_but(build, wishes, :price)
  }

  price = try lowest_price(laptops, relaxed)
  usual_price = try lowest_price(laptops, at_any_budget)
  at_that_price = including(relaxed, :price, price)
  if price >= usual_price or can_do_better(laptops, at_that_price, feature, given.accepted) {
    return none
  }

  Bargain { feature, given, price, usual_price }
}

// The build meets every wish but this one, which it misses by no more than a bargain may.
spec fn is_near_miss(build: Build, feature: Feature, wishes: Needs, answers: Answers) -> Bool {
  wishes.get(feature) is some(wished)
    and is_within_limits(feature, Concession { wished, accepted: build.amount(feature) }, answers)
    and meets_all_but(build, wishes, feature)
}

// Something meets every wish, but this near miss costs at least $100 less than anything that does.
// It's opaque because `find_bargains` only passes it along, and its proof takes a longer search if
// the prover looks inside.
pub spec fn would_save(
  build: Build,
  feature: Feature,
  laptops: [Laptop],
  wishes: Needs,
  answers: Answers,
) -> Bool {
  opaque

  laptops.has(build.laptop)
    and is_near_miss(build, feature, wishes, answers)
    and can_be_met(laptops, wishes)
    and every rival: Build {
      if laptops.has(rival.laptop) and rival.meets(wishes) { rival.price() - build.price() >= 100 }
    }
}

pub spec fn is_worth_offering(
  bargain: Bargain,
  laptops: [Laptop],
  wishes: Needs,
  answers: Answers,
) -> Bool {
  is_sound(bargain, laptops, wishes, answers)
    and is_lowest_price(bargain.usual_price, laptops, it => it.meets(wishes))
    and bargain.usual_price - bargain.price >= 100
}

// Returns each wish's bargain, largest saving first. There are none unless something fits.
pub fn find_bargains(laptops: [Laptop], wishes: Needs, answers: Answers) -> List<Bargain> {
  claim every bargain in result { is_worth_offering(bargain, laptops, wishes, answers) }

  // None is missed, and each saves as much as any concession on its wish could.
  claim every feature: Feature {
    every build: Build {
      if would_save(build, feature, laptops, wishes, answers) {
        any bargain in result {
          bargain.feature == feature and bargain.price <= build.price()
        }
      }
    }
  }

  claim every bargain in result {
    any build: Build { would_save(build, bargain.feature, laptops, wishes, answers) }
  }

  claim result.all_distinct(it => it.feature)

  // If anything is within the budget, the cheapest at any budget is too.
  usual_price = lowest_price(laptops, wishes) else return []
  builds = on_sale(laptops)
  found =
    negotiable.filter_map(it => best_bargain(it, builds, wishes, answers, usual_price, laptops))
  prove found.all_distinct(it => it.feature)
  found.sorted_by(it => it.price)
}

// Only the claims and steps read `_laptops`, hence its underscore. They speak of every way to order
// those laptops, while the code goes through `builds`, which are listed once for all five wishes.
fn best_bargain(
  feature: Feature,
  builds: [Build],
  wishes: Needs,
  answers: Answers,
  usual_price: Int,
  _laptops: [Laptop],
) -> Bargain? {
  proved require are_all_on_sale(builds, _laptops)
    and is_lowest_price(usual_price, _laptops, it => it.meets(wishes))
  claim if result is some(bargain) {
    bargain.feature == feature
      and is_worth_offering(bargain, _laptops, wishes, answers)
      and any build: Build { would_save(build, feature, _laptops, wishes, answers) }
  }

  claim every build: Build {
    if would_save(build, feature, _laptops, wishes, answers) {
      result is some(bargain) and bargain.price <= build.price()
    }
  }

  wished = try wishes.get(feature)
  others = without(copy wishes, feature)
  near_misses = builds.filter(it => {
    is_small(feature, Concession { wished, accepted: it.amount(feature) }, answers)
      and it.meets(others)
  })

  prove every build in builds {
    near_misses.has(build) == is_near_miss(build, feature, wishes, answers)
  }

  proof no_near_miss_is_lost(near_misses, builds, feature, _laptops, wishes, answers)
  best = try near_misses.min_by(it => (it.price(), (it.amount(feature) - wished).abs()))
  if usual_price - best.price() < least_saving { return none }
  given = Concession { wished, accepted: best.amount(feature) }
  bargain = Bargain { feature, given, price: best.price(), usual_price }
  prove would_save(best, feature, _laptops, wishes, answers)
  proof unbeaten_is_sound(bargain, best, _laptops, wishes, answers)
  bargain
}

// Which of the matching laptops to recommend.
import ./builds { Build, is_match, matches }
import ./features { Feature, Needs }
import ./laptops { Laptop }

pub table Merit   | label: Str        | feature: Feature {
  cheapest        | "Lowest price"    | :price
  lightest        | "Lightest"        | :weight
  longest_lasting | "Longest battery" | :battery
}

// `merits` are the ways in which no other match beats this one.
pub data Pick { build: Build, merits: List<Merit> }

// Returns the winner of each merit, and then the cheapest of the rest, up to three in all.
pub fn recommend(laptops: [Laptop], needs: Needs) -> List<Pick> {
  claim result.size == min(3, matches(laptops, needs).size)
  claim every pick in result { is_match(pick.build, laptops, needs) }
  claim every pick in result {
    every merit in pick.merits {
      is_unbeaten(pick.build, merit.feature, matches(laptops, needs))
    }
  }

  found = matches(laptops, needs).sorted_by(it => it.price())
  var picks = found.map(build => Pick { build, merits: merits_of(build, found) })
  picks.sort_by(it => it.merits.is_empty())
  picks.truncate(3)
  picks
}

spec fn is_unbeaten(build: Build, feature: Feature, rivals: [Build]) -> Bool {
  every rival in rivals { feature.is_met(build.amount(feature), rival.amount(feature)) }
}

// A tie goes to whichever is first among the rivals.
fn merits_of(build: Build, rivals: [Build]) -> List<Merit> {
  claim every merit in result { is_unbeaten(build, merit.feature, rivals) }

  Merit.all.filter(merit => {
    sign = if merit.feature.is_less_better { 1 } else { -1 }
    rivals.min_by(it => sign * it.amount(merit.feature)) == build
  })
}

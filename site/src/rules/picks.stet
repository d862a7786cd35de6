// Which of the matching laptops to recommend.
import ./builds { Build, is_match, matches }
import ./features { Feature, Needs }
import ./laptops { Laptop }

pub table Merit   | label: Str        | feature: Feature {
  cheapest        | "Lowest price"    | :price
  lightest        | "Lightest"        | :weight
  longest_lasting | "Longest battery" | :battery
}

// `merits` are the ways in which no other match beats this one.
pub data Pick { build: Build, merits: List<Merit> }

// Returns the winner of each merit, and then the cheapest of the rest, up to three in all.
pub fn recommend(laptops: [Laptop], needs: Needs) -> List<Pick> {
  claim result.size == min(3, matches(laptops, needs).size)
  claim every pick in result { is_match(pick.build, laptops, needs) }
  claim every pick in result {
    every merit in pick.merits {
      is_unbeaten(pick.build, merit.feature, matches(laptops, needs))
    }
  }

  // Each badge means what it says, whatever the table of merits has for its feature.
  claim every pick in result {
    every rival in matches(laptops, needs) {
      every merit in pick.merits {
        match merit {
          :cheapest => pick.build.price() <= rival.price()
          :lightest => pick.build.amount(:weight) <= rival.amount(:weight)
          :longest_lasting => pick.build.amount(:battery) >= rival.amount(:battery)
        }
      }
    }
  }

  // The cheapest comes first, every merit's winner is there, and no laptop is there twice.
  claim if result.first() is some(first) { first.merits.has(:cheapest) }
  claim if laptops.all_distinct(it => it.name) and not result.is_empty() {
    every merit: Merit {
      any pick in result { pick.merits.has(merit) }
    }
  }

  claim if laptops.all_distinct(it => it.name) { result.all_distinct(it => it.build.laptop.name) }

  // The buyer couldn't meet their needs for less, with any laptop or any choice of upgrades.
  claim every rival: Build {
    if laptops.has(rival.laptop) and rival.meets(needs) {
      result.first() is some(first) and first.build.price() <= rival.price()
    }
  }

  found = matches(laptops, needs)
  picks = shortlist(with_merits(found))
  picks
}

// Returns a pick for each build, cheapest first.
fn with_merits(builds: [Build]) -> List<Pick> {
  claim result.size == builds.size
  claim every pick in result {
    builds.has(pick.build)
      and every merit in pick.merits { is_unbeaten(pick.build, merit.feature, builds) }
  }

  claim if result.first() is some(first) { first.merits.has(:cheapest) }
  claim if not result.is_empty() {
    every merit: Merit {
      any pick in result { pick.merits.has(merit) }
    }
  }

  claim if builds.all_distinct(it => it.laptop.name) {
    result.all_distinct(it => it.build.laptop.name) and result.filter(is_winner).size <= 3
  }

  found = builds.sorted_by(it => it.price())
  winners = Merit.all.map(it => winner(it, found))
  picks =
    found.map(build => Pick { build, merits: Merit.all.filter(it => winners[Int(it)] == build) })

  prove every merit: Merit {
    every at, build in found {
      if winners[Int(merit)] == build { picks[at].merits.has(merit) }
    }
  }

  prove every merit: Merit {
    found.is_empty() or any build in found { winners[Int(merit)] == build }
  }

  prove if builds.all_distinct(it => it.laptop.name) { found.all_distinct(it => it.laptop.name) }
  prove if found.size > 0 { winners[Int(Merit.cheapest)] == found[0] }

  // Each merit has one winner, so the three places have room for them all.
  prove if picks.all_distinct(it => it.build.laptop.name) { picks.filter(is_winner).size <= 3 } by {
    pigeonhole_in_range(
      picks.filter(is_winner),
      pick => Int(pick.merits.first() else :cheapest),
      0,
      3,
    )
  }

  picks
}

fn is_winner(pick: Pick) -> Bool { not pick.merits.is_empty() }

fn shortlist(picks: [Pick]) -> List<Pick> {
  claim result.size == min(3, picks.size)
  claim every pick in result { picks.has(pick) }
  claim if picks.size > 0 and is_winner(picks[0]) { result[0] == picks[0] }
  claim if picks.filter(is_winner).size <= 3 {
    every pick in picks {
      if is_winner(pick) { result.has(pick) }
    }
  }

  claim if picks.all_distinct(it => it.build.laptop.name) {
    result.all_distinct(it => it.build.laptop.name)
  }

  var ordered = picks.filter(is_winner) + picks.filter(it => not is_winner(it))
  ordered.truncate(3)
  ordered
}

spec fn is_unbeaten(build: Build, feature: Feature, rivals: [Build]) -> Bool {
  every rival in rivals { feature.is_met(build.amount(feature), rival.amount(feature)) }
}

// A tie goes to whichever is first among the rivals.
fn winner(merit: Merit, rivals: [Build]) -> Build? {
  claim (result is none) == rivals.is_empty()
  claim if result is some(best) {
    rivals.has(best) and is_unbeaten(best, merit.feature, rivals)
  }

  claim if rivals.size > 0 and is_unbeaten(rivals[0], merit.feature, rivals) { result == rivals[0] }

  sign = if merit.feature.is_less_better { 1 } else { -1 }
  rivals.min_by(it => sign * it.amount(merit.feature))
}

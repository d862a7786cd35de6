// The proof that the cheapest near miss on a wish makes a sound bargain.
part of bargains

// The bargain is to take this build as it is.
spec fn settles_for(bargain: Bargain, build: Build, wishes: Needs, answers: Answers) -> Bool {
  is_near_miss(build, bargain.feature, wishes, answers)
    and wishes.get(bargain.feature) == bargain.given.wished
    and bargain.given.accepted == build.amount(bargain.feature)
    and bargain.price == build.price()
}

// The build is a near miss that costs less, or costs the same and comes nearer.
spec fn is_beaten_by(bargain: Bargain, build: Build, wishes: Needs, answers: Answers) -> Bool {
  is_nearer = not bargain.feature.is_met(bargain.given.accepted, build.amount(bargain.feature))
  is_near_miss(build, bargain.feature, wishes, answers)
    and (build.price() < bargain.price or (build.price() == bargain.price and is_nearer))
}

proof fn twins_miss_alike(
  ours: Build,
  theirs: Build,
  feature: Feature,
  wishes: Needs,
  answers: Answers,
) {
  require are_alike(ours, theirs)
  claim ours.price() == theirs.price() and ours.amount(feature) == theirs.amount(feature)
  claim is_near_miss(ours, feature, wishes, answers)
    == is_near_miss(theirs, feature, wishes, answers)
}

spec fn are_all_on_sale(builds: [Build], laptops: [Laptop]) -> Bool {
  (every build in builds { laptops.has(build.laptop) }) and every rival: Build {
    if laptops.has(rival.laptop) {
      any build in builds { are_alike(build, rival) }
    }
  }
}

proof fn no_near_miss_is_lost(
  kept: [Build],
  builds: [Build],
  feature: Feature,
  laptops: [Laptop],
  wishes: Needs,
  answers: Answers,
) {
  require are_all_on_sale(builds, laptops)
  require every build in builds {
    if is_near_miss(build, feature, wishes, answers) { kept.has(build) }
  }

  claim every rival: Build {
    if laptops.has(rival.laptop) and is_near_miss(rival, feature, wishes, answers) {
      any build in kept {
        build.price() == rival.price() and build.amount(feature) == rival.amount(feature)
      }
    }
  } by {
    if builds.first_where(it => are_alike(it, rival)) is some(twin) {
      twins_miss_alike(twin, rival, feature, wishes, answers)
    }
  }
}

proof fn unbeaten_is_sound(
  bargain: Bargain,
  best: Build,
  laptops: [Laptop],
  wishes: Needs,
  answers: Answers,
) {
  require is_lowest_price(bargain.usual_price, laptops, it => it.meets(wishes))
    and bargain.price < bargain.usual_price
  require laptops.has(best.laptop) and settles_for(bargain, best, wishes, answers)
  require every build: Build {
    if laptops.has(build.laptop) { not is_beaten_by(bargain, build, wishes, answers) }
  }

  claim is_sound(bargain, laptops, wishes, answers)

  prove every build: Build {
    if laptops.has(build.laptop)
        and bargain.lets_in(build, wishes)
        and build.price() <= bargain.price {
      build.price() == bargain.price and build.amount(bargain.feature) == bargain.given.accepted
    }
  }
}

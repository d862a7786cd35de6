// The proof that no offer gives up more than it has to. If a build did better than an offer says,
// taking that build would be a gentler compromise, which would be ranked first and push it out.
part of compromises

spec fn touches_no_more(ours: Compromise, theirs: Compromise) -> Bool {
  every feature, _ in ours { theirs.has(feature) }
}

spec fn gap(given: Concession) -> Int {
  max(given.wished - given.accepted, given.accepted - given.wished)
}

spec fn given_up(compromise: Compromise, feature: Feature) -> Int {
  if compromise.get(feature) is some(given) { gap(given) } else { 0 }
}

// Ours gives up no more of any wish than theirs does, and less of at least one.
spec fn is_gentler(ours: Compromise, theirs: Compromise) -> Bool {
  (every feature, given in ours {
    theirs.get(feature) is some(other) and other.wished == given.wished and gap(given) <= gap(other)
  }) and any feature: Feature { given_up(ours, feature) < given_up(theirs, feature) }
}

spec fn is_gentlest(compromise: Compromise, others: [Compromise]) -> Bool {
  every other in others { not is_gentler(other, compromise) }
}

// These two are `pain` and `hurt` in numbers that can't overflow.
spec fn exact_pain(compromise: Compromise) -> Int {
  Feature.all.sum(feature => hurt_on(compromise, feature))
}

spec fn exact_hurt(feature: Feature, given: Concession) -> Int {
  scale = 10_000 * importance(feature)
  scale * gap(given) / min(max(given.wished, 1), scale)
}

spec fn hurt_on(compromise: Compromise, feature: Feature) -> Int {
  if compromise.get(feature) is some(given) { exact_hurt(feature, given) } else { 0 }
}

proof fn every_unit_hurts(feature: Feature, small: Concession, large: Concession) {
  require small.wished == large.wished and gap(small) <= gap(large)
  claim exact_hurt(feature, large) - exact_hurt(feature, small) >= gap(large) - gap(small)
  claim exact_hurt(feature, large) >= gap(large)
}

proof fn gentler_hurts_less(ours: Compromise, theirs: Compromise) {
  claim if is_gentler(ours, theirs) { exact_pain(ours) < exact_pain(theirs) }

  if not is_gentler(ours, theirs) { return }
  prove every feature: Feature {
    hurt_on(theirs, feature) - hurt_on(ours, feature)
      >= given_up(theirs, feature) - given_up(ours, feature)
      >= 0
  } by {
    if theirs.get(feature) is some(large) {
      every_unit_hurts(feature, ours.get(feature) else large, large)
    }
  }

  sum_is_less(Feature.all, ours, theirs)
}

proof fn sum_is_less(features: [Feature], ours: Compromise, theirs: Compromise) {
  require every feature in features { hurt_on(ours, feature) <= hurt_on(theirs, feature) }
  claim features.sum(it => hurt_on(ours, it)) <= features.sum(it => hurt_on(theirs, it))
  claim if any feature in features { hurt_on(ours, feature) < hurt_on(theirs, feature) } {
    features.sum(it => hurt_on(ours, it)) < features.sum(it => hurt_on(theirs, it))
  }

  if features.size > 0 { sum_is_less(features[1..], ours, theirs) }
}

spec fn is_candidate(offer: Compromise, laptops: [Laptop], needs: Needs, firm: [Feature]) -> Bool {
  any build: Build {
    laptops.has(build.laptop)
      and meets_firm(build, needs, firm)
      and accepts_as_is(offer, build, needs)
  }
}

spec fn has_every_candidate(
  all: [Compromise],
  laptops: [Laptop],
  needs: Needs,
  firm: [Feature],
) -> Bool {
  every build: Build {
    if laptops.has(build.laptop) and meets_firm(build, needs, firm) {
      any candidate in all { accepts_as_is(candidate, build, needs) }
    }
  }
}

proof fn gentlest_is_fair(
  offer: Compromise,
  all: [Compromise],
  laptops: [Laptop],
  needs: Needs,
  firm: [Feature],
) {
  require is_candidate(offer, laptops, needs, firm)
    and has_every_candidate(all, laptops, needs, firm)
  require is_gentlest(offer, all)
  claim is_fair(offer, laptops, needs)

  prove every build: Build {
    if laptops.has(build.laptop) and lets_in(offer, build, needs) {
      every feature, given in offer { build.amount(feature) == given.accepted }
    }
  } by {
    prove meets_firm(build, needs, firm)
    if all.first_where(it => accepts_as_is(it, build, needs)) is some(other) {
      better_build_is_gentler(offer, other, build, needs)
    }
  }
}

proof fn better_build_is_gentler(offer: Compromise, other: Compromise, build: Build, needs: Needs) {
  require only_loosens(offer, needs)
    and lets_in(offer, build, needs)
    and accepts_as_is(other, build, needs)
  claim every feature, given in offer {
    build.amount(feature) == given.accepted or is_gentler(other, offer)
  }

  prove every feature, given in offer {
    build.amount(feature) == given.accepted or given_up(other, feature) < given_up(offer, feature)
  }
}

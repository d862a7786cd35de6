// When nothing fits, finds a few specific ways to give a little so that something does, and judges
// whether one of them is still fair.
import ./builds { Build, anything_fits, can_do_better, on_sale, tailor }
import ./completeness { tailoring_is_best }
import ./concessions { Compromise, Concession, accepts_as_is, relax, shortfalls }
import ./features { Feature, Needs }
import ./laptops { Laptop }

part proofs/compromises

const max_offers = 4

// Each concession loosens one of these very needs, and together they let a laptop in. None gives up
// more than it has to, since no way of ordering a laptop that's let in does better than it says.
pub spec fn is_fair(compromise: Compromise, laptops: [Laptop], needs: Needs) -> Bool {
  only_loosens(compromise, needs)
    and (any build: Build {
      laptops.has(build.laptop) and lets_in(compromise, build, needs)
    })
    and every build: Build {
      if laptops.has(build.laptop) and lets_in(compromise, build, needs) {
        every feature, given in compromise { build.amount(feature) == given.accepted }
      }
    }
}

spec fn only_loosens(compromise: Compromise, needs: Needs) -> Bool {
  every feature, given in compromise {
    needs.get(feature) == given.wished and not feature.is_met(given.accepted, given.wished)
  }
}

spec fn lets_in(compromise: Compromise, build: Build, needs: Needs) -> Bool {
  every feature, wished in needs {
    feature.is_met(build.amount(feature), compromise.get(feature)?.accepted else wished)
  }
}

pub fn suits(compromise: Compromise, laptops: [Laptop], needs: Needs) -> Bool {
  claim result == is_fair(compromise, laptops, needs)

  relaxed = relax(needs, compromise)
  prove if only_loosens(compromise, needs) {
    every build: Build { build.meets(relaxed) == lets_in(compromise, build, needs) }
  }

  anything_fits(laptops, relaxed) and compromise.all((feature, given) => {
    needs.get(feature) == given.wished
      and given.loosens(feature)
      and not can_do_better(laptops, relaxed, feature, given.accepted)
  })
}

// Returns a few compromises that leave the `firm` features alone. It prefers those that touch the
// fewest needs, and among them the gentlest.
pub fn offers(laptops: [Laptop], needs: Needs, firm: [Feature]) -> List<Compromise> {
  claim result.size <= 4
  claim every offer in result { anything_fits(laptops, relax(needs, offer)) }
  claim every offer in result { spares(offer, firm) }
  claim every offer in result { is_fair(offer, laptops, needs) }

  // There's always a way out, unless no laptop can meet the firm needs.
  claim result.is_empty()
    == not any build: Build { laptops.has(build.laptop) and meets_firm(build, needs, firm) }

  var shown = with_alternatives_first(fair_compromises(laptops, needs, firm))
  shown.truncate(max_offers)
  shown
}

pub spec fn meets_firm(build: Build, needs: Needs, firm: [Feature]) -> Bool {
  every feature, limit in needs {
    if firm.has(feature) { feature.is_met(build.amount(feature), limit) }
  }
}

pub spec fn spares(compromise: Compromise, firm: [Feature]) -> Bool {
  every feature in firm { not compromise.has(feature) }
}

fn fair_compromises(laptops: [Laptop], needs: Needs, firm: [Feature]) -> List<Compromise> {
  claim every offer in result {
    anything_fits(laptops, relax(needs, offer)) and spares(offer, firm)
  }

  claim every offer in result { is_fair(offer, laptops, needs) }
  claim result.is_empty()
    == not any build: Build { laptops.has(build.laptop) and meets_firm(build, needs, firm) }

  allowed = candidates(laptops, needs, firm)
  ranked = rank(allowed)
  prove every offer in ranked { is_fair(offer, laptops, needs) } by {
    gentlest_is_fair(offer, allowed, laptops, needs, firm)
  }

  ranked
}

// Leaves out a compromise if a gentler one gives way on the same needs, or on only some of them.
fn rank(compromises: [Compromise]) -> List<Compromise> {
  claim are_among(result, compromises)
  claim result.is_empty() == compromises.is_empty()
  claim every chosen in result { is_gentlest(chosen, compromises) }

  var kept = List<Compromise>()
  ordered = gentlest_first(compromises)
  for at, candidate in ordered {
    invariant every done in ordered[..at] {
      any chosen in kept { touches_no_more(chosen, done) }
    }

    invariant every chosen in kept { is_gentlest(chosen, ordered) }

    if kept.any(gentler => gentler.all((feature, _) => candidate.has(feature))) { continue }
    prove every done in ordered[..at] { not touches_no_more(done, candidate) }
    prove every place, other in ordered { not is_gentler(other, candidate) } by { cases place < at }
    prove is_gentlest(candidate, ordered)
    kept.push(candidate)
  }

  kept.sorted_by(it => it.size)
}

fn gentlest_first(compromises: [Compromise]) -> List<Compromise> {
  claim are_among(result, compromises) and are_among(compromises, result)
  claim every later in 0..result.size {
    every earlier in 0..=later { not is_gentler(result[later], result[earlier]) }
  } by {
    gentler_hurts_less(result[later], result[earlier])
  }

  compromises.sorted_by(pain)
}

spec fn are_among(chosen: [Compromise], all: [Compromise]) -> Bool {
  every compromise in chosen {
    any other in all { identical(compromise, other) }
  }
}

// The best few compromises may all ask for the same sacrifice, which leaves no real choice. So the
// very best is followed by those that spare each need that it gives up, starting with the sorest.
fn with_alternatives_first(ranked: [Compromise]) -> List<Compromise> {
  claim are_among(result, ranked)
  claim result.is_empty() == ranked.is_empty()

  best = ranked.first() else return []
  var leading: List<Compromise> = [best]
  for feature in best.keys().sorted_by(it => -hurt(it, best[it])) {
    if leading.any(it => not it.has(feature)) { continue }
    leading.push(ranked.first_where(it => not it.has(feature)) else continue)
  }

  leading + ranked.filter(it => not leading.has(it))
}

// Each build on sale suggests a compromise, which is to accept it as it is.
fn candidates(laptops: [Laptop], needs: Needs, firm: [Feature]) -> List<Compromise> {
  claim every candidate in result {
    anything_fits(laptops, relax(needs, candidate)) and spares(candidate, firm)
  }

  claim every candidate in result { is_candidate(candidate, laptops, needs, firm) }
  claim has_every_candidate(result, laptops, needs, firm)

  all = on_sale(laptops).map(build => settle_for(build, needs))
  prove has_every_candidate(all, laptops, needs, firm)
  prove every candidate in all {
    every build: Build {
      if accepts_as_is(candidate, build, needs) {
        spares(candidate, firm) == meets_firm(build, needs, firm)
      }
    }
  }

  all.filter(offer => firm.all(it => not offer.has(it)))
}

fn settle_for(build: Build, needs: Needs) -> Compromise {
  claim tailor(build.laptop, relax(needs, result)).meets(relax(needs, result))
  claim accepts_as_is(result, build, needs)

  compromise = shortfalls(build, needs)
  relaxed = relax(needs, compromise)
  proof tailoring_is_best(build, relaxed)
  compromise
}

// A rough measure of how much is given up. It only decides which compromises are worth showing.
fn pain(compromise: Compromise) -> Int {
  claim result == exact_pain(compromise)

  Feature.all.sum(feature => if compromise.get(feature) is some(given) {
    hurt(feature, given)
  } else {
    0
  })
}

// The divisor is capped so that rounding never makes a larger concession look as gentle as a
// smaller one.
fn hurt(feature: Feature, given: Concession) -> Int {
  claim result == exact_hurt(feature, given)

  scale = 10_000 * importance(feature)
  scale * (given.wished - given.accepted).abs() / given.wished.clamp(1, scale)
}

// A tenth off the screen is felt more than a tenth off the storage, which a drive can make up for.
table importance(feature: Feature) -> Int {
  :screen                                  => 20
  :processor or :graphics                  => 12
  :memory or :battery or :weight or :price => 10
  :storage or :pen                         => 5
  :color                                   => 3
}

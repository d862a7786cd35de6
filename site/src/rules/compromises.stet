// When nothing fits, finds a few specific ways to give a little so that something does.
import json { Json }
import ./answers { Answers, has_no_repeats }
import ./builds { Build, anything_fits, on_sale, tailor }
import ./completeness { tailoring_is_best }
import ./features { Feature, Needs, including, is_no_stricter }
import ./habits { Habit }
import ./laptops { Laptop }
import ./wishes { is_enough, needed_alone, needed_together, room_for }

part proofs/compromises

const max_offers = 4

pub data Concession { wished: Int, accepted: Int }
pub Concession is Json

pub fn Concession.loosens(self, feature: Feature) -> Bool { not feature.is_met(@accepted, @wished) }

// The habit, by itself, needs more than the figure that's accepted (or less, for weight).
pub fn Concession.lets_down(self, feature: Feature, habit: Habit) -> Bool {
  habit.demand(feature) > 0 and not feature.is_met(@accepted, needed_alone(habit, feature))
}

// Returns them in the order of the questions.
pub fn Concession.answers_let_down(self, feature: Feature, answers: Answers) -> List<Habit> {
  claim has_no_repeats(result)
  claim every habit: Habit {
    result.has(habit)
      == (answers.habits.has(habit)
        and habit.demand(feature) > 0
        and not is_enough(@accepted, habit, feature))
  }

  answers.chosen().filter(it => @lets_down(feature, it))
}

// For a concession on memory, returns what the programs that are open together take, if each fits
// by itself but they don't fit together.
pub fn Concession.crowding(self, answers: Answers) -> Int? {
  spec programs = answers.open_together()
  claim if result is some(total) { total == room_for(programs, :memory) }
  claim (result is none)
    == (room_for(programs, :memory) <= @accepted
      or any program in programs { @answers_let_down(:memory, answers).has(program) })

  open = answers.open_together()
  total = needed_together(open, :memory)
  if total <= @accepted or open.any(it => @lets_down(:memory, it)) { none } else { total }
}

pub type Compromise = Map<Feature, Concession>

// A concession is about one particular limit, so it doesn't apply once that limit has changed. Nor
// does one that would tighten the limit, as a saved one might.
pub fn relaxed_limit(feature: Feature, limit: Int, compromise: Compromise) -> Int {
  claim feature.is_met(limit, result)

  given = compromise.get(feature) else return limit
  if given.wished == limit and given.loosens(feature) { given.accepted } else { limit }
}

pub fn relax(needs: Needs, compromise: Compromise) -> Needs {
  claim every feature: Feature {
    result.get(feature)
      == needs.get(feature).map(limit => relaxed_limit(feature, limit, compromise))
  }

  claim is_no_stricter(result, needs)

  var relaxed = Needs()
  for feature, limit in needs { relaxed[feature] = relaxed_limit(feature, limit, compromise) }

  relaxed
}

// Each concession loosens one of these very needs, and together they let a laptop in. None gives up
// more than it has to, since no way of ordering a laptop that's let in does better than it says.
pub spec fn is_fair(compromise: Compromise, laptops: [Laptop], needs: Needs) -> Bool {
  only_loosens(compromise, needs)
    and (any build: Build {
      laptops.has(build.laptop) and lets_in(compromise, build, needs)
    })
    and every build: Build {
      if laptops.has(build.laptop) and lets_in(compromise, build, needs) {
        every feature, given in compromise { build.amount(feature) == given.accepted }
      }
    }
}

spec fn only_loosens(compromise: Compromise, needs: Needs) -> Bool {
  every feature, given in compromise {
    needs.get(feature) == given.wished and not feature.is_met(given.accepted, given.wished)
  }
}

spec fn lets_in(compromise: Compromise, build: Build, needs: Needs) -> Bool {
  every feature, wished in needs {
    feature.is_met(build.amount(feature), compromise.get(feature)?.accepted else wished)
  }
}

pub fn suits(compromise: Compromise, laptops: [Laptop], needs: Needs) -> Bool {
  claim result == is_fair(compromise, laptops, needs)

  relaxed = relax(needs, compromise)
  prove if only_loosens(compromise, needs) {
    every build: Build { build.meets(relaxed) == lets_in(compromise, build, needs) }
  }

  anything_fits(laptops, relaxed) and compromise.all((feature, given) => {
    needs.get(feature) == given.wished
      and given.loosens(feature)
      and not can_do_better(laptops, relaxed, feature, given.accepted)
  })
}

pub fn can_do_better(laptops: [Laptop], needs: Needs, feature: Feature, limit: Int) -> Bool {
  proved require needs.get(feature) == limit
  claim result == any build: Build {
    laptops.has(build.laptop) and build.meets(needs) and build.amount(feature) != limit
  }

  stricter = if feature.is_less_better { limit - 1 } else { limit + 1 }
  anything_fits(laptops, including(copy needs, feature, stricter))
}

// Returns a few compromises that leave the `firm` features alone. It prefers those that touch the
// fewest needs, and among them the gentlest.
pub fn offers(laptops: [Laptop], needs: Needs, firm: [Feature]) -> List<Compromise> {
  claim result.size <= 4
  claim every offer in result { anything_fits(laptops, relax(needs, offer)) }
  claim every offer in result { spares(offer, firm) }
  claim every offer in result { is_fair(offer, laptops, needs) }

  // There's always a way out, unless no laptop can meet the firm needs.
  claim result.is_empty()
    == not any build: Build { laptops.has(build.laptop) and meets_firm(build, needs, firm) }

  var shown = with_alternatives_first(fair_compromises(laptops, needs, firm))
  shown.truncate(max_offers)
  shown
}

pub spec fn meets_firm(build: Build, needs: Needs, firm: [Feature]) -> Bool {
  every feature, limit in needs {
    if firm.has(feature) { feature.is_met(build.amount(feature), limit) }
  }
}

pub spec fn spares(compromise: Compromise, firm: [Feature]) -> Bool {
  every feature in firm { not compromise.has(feature) }
}

fn fair_compromises(laptops: [Laptop], needs: Needs, firm: [Feature]) -> List<Compromise> {
  claim every offer in result {
    anything_fits(laptops, relax(needs, offer)) and spares(offer, firm)
  }

  claim every offer in result { is_fair(offer, laptops, needs) }
  claim result.is_empty()
    == not any build: Build { laptops.has(build.laptop) and meets_firm(build, needs, firm) }

  allowed = candidates(laptops, needs, firm)
  ranked = rank(allowed)
  prove every offer in ranked { is_fair(offer, laptops, needs) } by {
    gentlest_is_fair(offer, allowed, laptops, needs, firm)
  }

  ranked
}

// Leaves out a compromise if a gentler one gives way on the same needs, or on only some of them.
fn rank(compromises: [Compromise]) -> List<Compromise> {
  claim are_among(result, compromises)
  claim result.is_empty() == compromises.is_empty()
  claim every chosen in result { is_gentlest(chosen, compromises) }

  var kept = List<Compromise>()
  ordered = gentlest_first(compromises)
  for at, candidate in ordered {
    invariant every done in ordered[..at] {
      any chosen in kept { touches_no_more(chosen, done) }
    }

    invariant every chosen in kept { is_gentlest(chosen, ordered) }

    if kept.any(gentler => gentler.all((feature, _) => candidate.has(feature))) { continue }
    prove every done in ordered[..at] { not touches_no_more(done, candidate) }
    prove every place, other in ordered { not is_gentler(other, candidate) } by { cases place < at }
    prove is_gentlest(candidate, ordered)
    kept.push(candidate)
  }

  kept.sorted_by(it => it.size)
}

fn gentlest_first(compromises: [Compromise]) -> List<Compromise> {
  claim are_among(result, compromises) and are_among(compromises, result)
  claim every later in 0..result.size {
    every earlier in 0..=later { not is_gentler(result[later], result[earlier]) }
  } by {
    gentler_hurts_less(result[later], result[earlier])
  }

  compromises.sorted_by(pain)
}

spec fn are_among(chosen: [Compromise], all: [Compromise]) -> Bool {
  every compromise in chosen {
    any other in all { identical(compromise, other) }
  }
}

// The best few compromises may all ask for the same sacrifice, which leaves no real choice. So the
// very best is followed by those that spare each need that it gives up, starting with the sorest.
fn with_alternatives_first(ranked: [Compromise]) -> List<Compromise> {
  claim are_among(result, ranked)
  claim result.is_empty() == ranked.is_empty()

  best = ranked.first() else return []
  var leading: List<Compromise> = [best]
  for feature in best.keys().sorted_by(it => -hurt(it, best[it])) {
    if leading.any(it => not it.has(feature)) { continue }
    leading.push(ranked.first_where(it => not it.has(feature)) else continue)
  }

  leading + ranked.filter(it => not leading.has(it))
}

// Each build on sale suggests a compromise, which is to accept it as it is.
fn candidates(laptops: [Laptop], needs: Needs, firm: [Feature]) -> List<Compromise> {
  claim every candidate in result {
    anything_fits(laptops, relax(needs, candidate)) and spares(candidate, firm)
  }

  claim every candidate in result { is_candidate(candidate, laptops, needs, firm) }
  claim has_every_candidate(result, laptops, needs, firm)

  all = on_sale(laptops).map(build => settle_for(build, needs))
  prove has_every_candidate(all, laptops, needs, firm)
  prove every candidate in all {
    every build: Build {
      if accepts_as_is(candidate, build, needs) {
        spares(candidate, firm) == meets_firm(build, needs, firm)
      }
    }
  }

  all.filter(offer => firm.all(it => not offer.has(it)))
}

// The compromise gives way on just the needs that the build misses, and just as far.
spec fn accepts_as_is(compromise: Compromise, build: Build, needs: Needs) -> Bool {
  every feature: Feature {
    if needs.get(feature) is some(wished) and not feature.is_met(build.amount(feature), wished) {
      compromise.get(feature) == Concession { wished, accepted: build.amount(feature) }
    } else {
      not compromise.has(feature)
    }
  }
}

fn settle_for(build: Build, needs: Needs) -> Compromise {
  claim tailor(build.laptop, relax(needs, result)).meets(relax(needs, result))
  claim accepts_as_is(result, build, needs)

  compromise = shortfalls(build, needs)
  relaxed = relax(needs, compromise)
  proof tailoring_is_best(build, relaxed)
  compromise
}

// Returns what the buyer would have to accept in order to take this build.
pub fn shortfalls(build: Build, needs: Needs) -> Compromise {
  claim build.meets(relax(needs, result))
  claim accepts_as_is(result, build, needs)

  var missed = Compromise()
  for feature, wished in needs {
    invariant every done: Feature {
      if not _rest.has(done)
          and needs.get(done) is some(limit)
          and not done.is_met(build.amount(done), limit) {
        missed.get(done) == Concession { wished: limit, accepted: build.amount(done) }
      } else {
        not missed.has(done)
      }
    }

    accepted = build.amount(feature)
    if not feature.is_met(accepted, wished) { missed[feature] = Concession { wished, accepted } }
  }

  missed
}

// A rough measure of how much is given up. It only decides which compromises are worth showing.
fn pain(compromise: Compromise) -> Int {
  claim result == exact_pain(compromise)

  Feature.all.sum(feature => if compromise.get(feature) is some(given) {
    hurt(feature, given)
  } else {
    0
  })
}

// The divisor is capped so that rounding never makes a larger concession look as gentle as a
// smaller one.
fn hurt(feature: Feature, given: Concession) -> Int {
  claim result == exact_hurt(feature, given)

  scale = 10_000 * importance(feature)
  scale * (given.wished - given.accepted).abs() / given.wished.clamp(1, scale)
}

// A tenth off the screen is felt more than a tenth off the storage, which a drive can make up for.
table importance(feature: Feature) -> Int {
  :screen                                  => 20
  :processor or :graphics                  => 12
  :memory or :battery or :weight or :price => 10
  :storage or :pen                         => 5
  :color                                   => 3
}

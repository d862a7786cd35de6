// What it means to give way on a wish: which answers that lets down, and how it relaxes the needs.
import json { Json }
import ./answers { Answers, has_no_repeats }
import ./builds { Build }
import ./features { Feature, Needs, is_no_stricter }
import ./habits { Habit }
import ./wishes { is_enough, needed_alone, needed_together, room_for }

// The buyer wished for one figure, and would accept another.
pub data Concession { wished: Int, accepted: Int }
pub Concession is Json

pub type Compromise = Map<Feature, Concession>

pub fn Concession.loosens(self, feature: Feature) -> Bool { not feature.is_met(@accepted, @wished) }

pub fn Concession.lets_down(self, feature: Feature, habit: Habit) -> Bool {
  falls_short(@accepted, habit, feature)
}

// Returns them in the order of the questions.
pub fn Concession.answers_let_down(self, feature: Feature, answers: Answers) -> List<Habit> {
  claim has_no_repeats(result)
  claim every habit: Habit {
    result.has(habit)
      == (answers.habits.has(habit)
        and habit.demand(feature) > 0
        and not is_enough(@accepted, habit, feature))
  }

  answers.chosen().filter(it => @lets_down(feature, it))
}

// Returns the gigabytes that the programs that are open together take, if each fits in this much
// memory by itself, but they don't fit together.
pub fn crowded_gigabytes(answers: Answers, memory: Int) -> Int? {
  spec programs = answers.open_together()
  claim if result is some(total) { total == room_for(programs, :memory) }
  claim (result is none)
    == (room_for(programs, :memory) <= memory or any program in programs {
      program.demand(:memory) > 0 and not is_enough(memory, program, :memory)
    })

  open = answers.open_together()
  total = needed_together(open, :memory)
  if total <= memory or open.any(it => falls_short(memory, it, :memory)) { none } else { total }
}

// The habit, by itself, needs more than this amount (or less, for weight).
fn falls_short(amount: Int, habit: Habit, feature: Feature) -> Bool {
  habit.demand(feature) > 0 and not feature.is_met(amount, needed_alone(habit, feature))
}

// A concession is about one particular limit, so it doesn't apply once that limit has changed. Nor
// does one that would tighten the limit, as a saved one might.
pub fn relaxed_limit(feature: Feature, limit: Int, compromise: Compromise) -> Int {
  claim feature.is_met(limit, result)

  given = compromise.get(feature) else return limit
  if given.wished == limit and given.loosens(feature) { given.accepted } else { limit }
}

pub fn relax(needs: Needs, compromise: Compromise) -> Needs {
  claim every feature: Feature {
    result.get(feature)
      == needs.get(feature).map(limit => relaxed_limit(feature, limit, compromise))
  }

  claim is_no_stricter(result, needs)

  var relaxed = Needs()
  for feature, limit in needs { relaxed[feature] = relaxed_limit(feature, limit, compromise) }

  relaxed
}

// Returns what the buyer would have to accept in order to take this build.
pub fn shortfalls(build: Build, needs: Needs) -> Compromise {
  claim build.meets(relax(needs, result))
  claim accepts_as_is(result, build, needs)

  var missed = Compromise()
  for feature, wished in needs {
    invariant every done: Feature {
      if not _rest.has(done)
          and needs.get(done) is some(limit)
          and not done.is_met(build.amount(done), limit) {
        missed.get(done) == Concession { wished: limit, accepted: build.amount(done) }
      } else {
        not missed.has(done)
      }
    }

    accepted = build.amount(feature)
    if not feature.is_met(accepted, wished) { missed[feature] = Concession { wished, accepted } }
  }

  missed
}

// The compromise gives way on just the needs that the build misses, and just as far.
pub spec fn accepts_as_is(compromise: Compromise, build: Build, needs: Needs) -> Bool {
  every feature: Feature {
    if needs.get(feature) is some(wished) and not feature.is_met(build.amount(feature), wished) {
      compromise.get(feature) == Concession { wished, accepted: build.amount(feature) }
    } else {
      not compromise.has(feature)
    }
  }
}

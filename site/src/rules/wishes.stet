// Turns answers into hardware needs, and remembers which answers lie behind each.
import ./answers { Answers, has_no_repeats }
import ./features { Feature, Needs }
import ./habits { Habit, system_share }

// `reasons` are the answers that decide the limit. The budget has none, since it's given outright.
pub data Wish { limit: Int, reasons: List<Habit> }

pub fn needs_from(answers: Answers) -> Needs {
  claim every feature: Feature { result.get(feature) == wish_for(answers, feature)?.limit }

  var needs = Needs()
  for at, feature in Feature.all {
    invariant every other: Feature {
      needs.get(other) == if Int(other) < at { wish_for(answers, other)?.limit } else { none }
    }

    if wish_for(answers, feature) is some(wish) { needs[feature] = wish.limit }
  }

  needs
}

pub fn wish_for(answers: Answers, feature: Feature) -> Wish? {
  // No need is made up: apart from the budget, each comes from answers that were really given.
  claim if feature != :price and result is some(wish) {
    not wish.reasons.is_empty()
      and every habit in wish.reasons { answers.habits.has(habit) and habit.demand(feature) > 0 }
  }

  // No answer is forgotten: a laptop that just meets the limit is enough for each of them.
  claim every habit in answers.habits {
    if feature != :price and habit.demand(feature) > 0 {
      result is some(wish) and is_enough(wish.limit, habit, feature)
    }
  }

  // Everything has to be stored at once, and programs that are open together share the memory.
  claim if feature == :storage and result is some(wish) {
    wish.limit >= room_for(answers.chosen(), feature)
  }

  claim if feature == :memory and result is some(wish) {
    wish.limit >= room_for(answers.open_together(), feature)
  }

  // No need is padded: each of its reasons accounts for all of it, by itself or as part of a sum.
  // And every answer that does so is a reason.
  claim if feature != :price and result is some(wish) {
    every habit: Habit {
      wish.reasons.has(habit)
        == ((answers.habits.has(habit) and needs_just(wish.limit, habit, feature))
          or (feature == :storage and helps_fill(wish.limit, habit, answers.chosen(), feature))
          or (feature == :memory
            and helps_fill(wish.limit, habit, answers.open_together(), feature)))
    }
  }

  // An answer that by itself needs all that's wished for is always named for it.
  claim every habit in answers.habits {
    if feature != :price and result is some(wish) and needs_just(wish.limit, habit, feature) {
      wish.reasons.has(habit)
    }
  }

  claim if result is some(wish) { has_no_repeats(wish.reasons) }
  claim if feature == :price { result?.limit == answers.budget.map(it => Int(it)) }

  if feature == :price { return Wish { limit: try answers.budget, reasons: [] } }
  asking = answers.chosen().filter(it => it.demand(feature) > 0)
  alone = try most_demanding(asking, feature)
  prove alone.limit > system_share(feature)  // So an empty sum never wins below.
  sharing = match feature {
    :storage => answers.chosen()
    :memory => answers.open_together()
    else => return alone
  }

  together = added_up(sharing, feature)
  if together.limit > alone.limit { return together }
  if together.limit < alone.limit { return alone }

  // In a tie, both sides set the need.
  reasons = merged(together.reasons, alone.reasons)
  prove reasons.has(alone.reasons[0])
  Wish { limit: alone.limit, reasons }
}

// Returns the habits that are in either list, in the order of the questions.
fn merged(first: [Habit], second: [Habit]) -> List<Habit> {
  claim every habit: Habit { result.has(habit) == (first.has(habit) or second.has(habit)) }
  claim has_no_repeats(result)

  Habit.all.filter(it => first.has(it) or second.has(it))
}

pub spec fn is_enough(amount: Int, habit: Habit, feature: Feature) -> Bool {
  feature.is_met(amount, Int(habit.demand(feature)) + system_share(feature))
}

spec fn needs_just(amount: Int, habit: Habit, feature: Feature) -> Bool {
  habit.demand(feature) > 0 and amount == Int(habit.demand(feature)) + system_share(feature)
}

// The habit is one of those that together take just this much.
spec fn helps_fill(amount: Int, habit: Habit, sharing: [Habit], feature: Feature) -> Bool {
  sharing.has(habit) and habit.demand(feature) > 0 and amount == room_for(sharing, feature)
}

pub spec fn room_for(habits: [Habit], feature: Feature) -> Int {
  system_share(feature) + habits.sum(it => Int(it.demand(feature)))
}

// The reasons are the habits that would each need exactly this much by themselves.
spec fn is_set_by_each(wish: Wish, habits: [Habit], feature: Feature) -> Bool {
  every habit: Habit {
    wish.reasons.has(habit) == (habits.has(habit) and needs_just(wish.limit, habit, feature))
  }
}

// The limit is just what the habits take together, and each that takes any of it is a reason.
spec fn is_the_sum(wish: Wish, habits: [Habit], feature: Feature) -> Bool {
  wish.limit == room_for(habits, feature) and every habit: Habit {
    wish.reasons.has(habit) == (habits.has(habit) and habit.demand(feature) > 0)
  }
}

fn most_demanding(habits: [Habit], feature: Feature) -> Wish? {
  claim (result is none) == habits.is_empty()
  claim if result is some(wish) and has_no_repeats(habits) { has_no_repeats(wish.reasons) }
  claim if result is some(wish) {
    not wish.reasons.is_empty()
      and wish.reasons.all(it => habits.has(it))
      and habits.all(it => is_enough(wish.limit, it, feature))
  }

  claim if result is some(wish) and habits.all(it => it.demand(feature) > 0) {
    is_set_by_each(wish, habits, feature)
  }

  amounts = habits.map(it => it.demand(feature))
  strictest = try if feature.is_less_better { amounts.min() } else { amounts.max() }
  Wish {
    limit: Int(strictest) + system_share(feature),
    reasons: habits.filter(it => it.demand(feature) == strictest),
  }
}

pub fn added_up(habits: [Habit], feature: Feature) -> Wish {
  claim every habit in result.reasons { habits.has(habit) and habit.demand(feature) > 0 }
  claim if result.reasons.is_empty() { result.limit == system_share(feature) }
  claim is_the_sum(result, habits, feature)
  claim if has_no_repeats(habits) { has_no_repeats(result.reasons) }

  Wish {
    limit: habits.sum(it => Int(it.demand(feature))) + system_share(feature),
    reasons: habits.filter(it => it.demand(feature) > 0),
  }
}

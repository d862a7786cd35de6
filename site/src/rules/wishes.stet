// Turns answers into hardware needs, and remembers which answers lie behind each.
import ./answers { Answers, has_no_repeats }
import ./features { Feature, Needs }
import ./habits { Habit, system_share }

// `reasons` are the answers that decide the limit. The budget has none, since it's given outright.
pub data Wish { limit: Int, reasons: List<Habit> }

pub fn needs_from(answers: Answers) -> Needs {
  claim every feature: Feature { result.get(feature) == wish_for(answers, feature)?.limit }

  var needs = Needs()
  for at, feature in Feature.all {
    invariant every other: Feature {
      needs.get(other) == if Int(other) < at { wish_for(answers, other)?.limit } else { none }
    }

    if wish_for(answers, feature) is some(wish) { needs[feature] = wish.limit }
  }

  needs
}

// A wish is the most that any answer needs by itself, or what the answers that share the feature
// need together, if that's more. Its reasons are all the answers that need that much, either way.
pub fn wish_for(answers: Answers, feature: Feature) -> Wish? {
  // No need is made up: apart from the budget, each comes from answers that were really given.
  claim if feature != :price and result is some(wish) {
    not wish.reasons.is_empty()
      and every habit in wish.reasons { answers.habits.has(habit) and habit.demand(feature) > 0 }
  }

  // No answer is forgotten: a laptop that just meets the limit is enough for each of them.
  claim every habit in answers.habits {
    if feature != :price and habit.demand(feature) > 0 {
      result is some(wish) and is_enough(wish.limit, habit, feature)
    }
  }

  // Everything has to be stored at once, and programs that are open together share the memory.
  claim if feature == :storage and result is some(wish) {
    wish.limit >= room_for(answers.chosen(), feature)
  }

  claim if feature == :memory and result is some(wish) {
    wish.limit >= room_for(answers.open_together(), feature)
  }

  // No need is padded: each of its reasons accounts for all of it, by itself or as part of a sum.
  // And every answer that does so is a reason, so a tie leaves nobody out.
  claim if feature != :price and result is some(wish) {
    every habit: Habit {
      wish.reasons.has(habit)
        == ((answers.habits.has(habit) and needs_just(wish.limit, habit, feature))
          or (feature == :storage and helps_fill(wish.limit, habit, answers.chosen(), feature))
          or (feature == :memory
            and helps_fill(wish.limit, habit, answers.open_together(), feature)))
    }
  }

  claim if result is some(wish) { has_no_repeats(wish.reasons) }
  claim if feature == :price { result?.limit == answers.budget.map(it => Int(it)) }

  if feature == :price { return Wish { limit: try answers.budget, reasons: [] } }
  asking = answers.chosen().filter(it => it.demand(feature) > 0)
  sharing = sharing_of(feature, answers)
  limit = max(try strictest_alone(asking, feature), needed_together(sharing, feature))
  reasons = those_needing(limit, asking, sharing, feature)
  prove every habit in answers.habits { habit.demand(feature) == 0 or asking.has(habit) }
  prove every habit in sharing { habit.demand(feature) == 0 or asking.has(habit) }
  prove any habit in asking {
    needs_just(limit, habit, feature) or helps_fill(limit, habit, sharing, feature)
  }

  prove not reasons.is_empty()
  prove has_no_repeats(asking)
  Wish { limit, reasons }
}

// Returns the habits that need just this much, by themselves or with the others that are sharing.
fn those_needing(amount: Int, habits: [Habit], sharing: [Habit], feature: Feature) -> List<Habit> {
  proved require every habit in habits { habit.demand(feature) > 0 }
  claim every habit: Habit {
    result.has(habit)
      == (habits.has(habit)
        and (needs_just(amount, habit, feature) or helps_fill(amount, habit, sharing, feature)))
  }

  claim if has_no_repeats(habits) { has_no_repeats(result) }

  is_filled = needed_together(sharing, feature) == amount
  habits.filter(it => needed_alone(it, feature) == amount or (is_filled and sharing.has(it)))
}

// Returns the answers whose demands on this feature add up.
fn sharing_of(feature: Feature, answers: Answers) -> List<Habit> {
  match feature {
    :storage => answers.chosen()
    :memory => answers.open_together()
    else => []
  }
}

fn strictest_alone(habits: [Habit], feature: Feature) -> Int? {
  claim (result is none) == habits.is_empty()
  claim if result is some(amount) {
    habits.any(it => needed_alone(it, feature) == amount)
      and habits.all(it => is_enough(amount, it, feature))
  }

  amounts = habits.map(it => needed_alone(it, feature))
  if feature.is_less_better { amounts.min() } else { amounts.max() }
}

// This and the next both count what the system takes.
pub fn needed_alone(habit: Habit, feature: Feature) -> Int {
  Int(habit.demand(feature)) + system_share(feature)
}

pub fn needed_together(habits: [Habit], feature: Feature) -> Int {
  claim result == room_for(habits, feature)
  claim result == system_share(feature) or habits.any(it => it.demand(feature) > 0)

  habits.sum(it => Int(it.demand(feature))) + system_share(feature)
}

pub spec fn is_enough(amount: Int, habit: Habit, feature: Feature) -> Bool {
  feature.is_met(amount, Int(habit.demand(feature)) + system_share(feature))
}

// The habit, by itself, takes just this much.
spec fn needs_just(amount: Int, habit: Habit, feature: Feature) -> Bool {
  habit.demand(feature) > 0 and amount == Int(habit.demand(feature)) + system_share(feature)
}

// The habit is one of those that together take just this much.
spec fn helps_fill(amount: Int, habit: Habit, sharing: [Habit], feature: Feature) -> Bool {
  sharing.has(habit) and habit.demand(feature) > 0 and amount == room_for(sharing, feature)
}

pub spec fn room_for(habits: [Habit], feature: Feature) -> Int {
  system_share(feature) + habits.sum(it => Int(it.demand(feature)))
}

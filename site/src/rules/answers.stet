// What the buyer has said so far.
import json { Json }
import ./habits { Habit }

pub data Answers {
  habits: List<Habit> = [],
  // These programs get the laptop to themselves. The others are all open at once.
  run_alone: List<Habit> = [],
  budget: u16? = none,
}

pub Answers is Json

pub fn Answers.choose(edit self, habit: Habit) {
  claim every other: Habit {
    @habits.has(other)
      == (other == habit or (old @habits.has(other) and not habit.rules_out(other)))
  }

  // An answer to one question never costs the buyer their answer to another.
  claim every other in old @habits {
    if other.topic != habit.topic or habit.topic.allows_several { @habits.has(other) }
  }

  claim every other in @habits {
    if other.topic == habit.topic and not habit.topic.allows_several { other == habit }
  }

  claim self == Answers { ..old self, habits: @habits }

  @habits = @habits.filter(it => it != habit and not habit.rules_out(it)) + [habit]
}

// Saved answers haven't been through `choose`, so one may rule out another. The later one stays.
pub fn Answers.drop_superseded(edit self) {
  claim every habit: Habit {
    @habits.has(habit)
      == if habit.topic.allows_several {
        old @habits.has(habit)
      } else {
        (old @habits).last_where(it => it.topic == habit.topic) == habit
      }
  }

  claim self == Answers { ..old self, habits: @habits }

  @habits = @habits.filter(habit => {
    habit.topic.allows_several or @habits.last_where(it => it.topic == habit.topic) == habit
  })
}

pub fn Answers.drop(edit self, habit: Habit) {
  claim every other: Habit {
    @habits.has(other) == (other != habit and old @habits.has(other))
  }

  claim every other: Habit {
    @run_alone.has(other) == (other != habit and old @run_alone.has(other))
  }

  claim @budget == old @budget

  @habits = @habits.filter(it => it != habit)
  @set_run_alone(habit, false)
}

pub fn Answers.set_run_alone(edit self, program: Habit, is_alone: Bool) {
  claim every other: Habit {
    @run_alone.has(other) == if other == program { is_alone } else { old @run_alone.has(other) }
  }

  claim self == Answers { ..old self, run_alone: @run_alone }

  @run_alone.retain(it => it != program)
  if is_alone { @run_alone.push(program) }
}

// Returns the chosen habits in the order of the questions, whatever order they were chosen in.
pub fn Answers.chosen(self) -> List<Habit> {
  claim every habit: Habit { result.has(habit) == @habits.has(habit) }
  claim has_no_repeats(result)

  Habit.all.filter(it => @habits.has(it))
}

pub fn Answers.programs(self) -> List<Habit> { @chosen().filter(it => it.topic == :programs) }

pub fn Answers.open_together(self) -> List<Habit> {
  claim every habit: Habit {
    result.has(habit)
      == (@habits.has(habit) and habit.topic == :programs and not @run_alone.has(habit))
  }

  claim has_no_repeats(result)

  @programs().filter(it => not @run_alone.has(it))
}

// A habit that was listed twice would be paid for twice.
pub spec fn has_no_repeats(habits: [Habit]) -> Bool {
  every later in 0..habits.size {
    every earlier in 0..later { habits[earlier] != habits[later] }
  }
}

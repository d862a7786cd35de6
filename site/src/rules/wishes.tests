expect needs_from(Answers {}).is_empty()
expect needs_from(Answers { habits: [:no_games, :cloud_photos, :desk, :plugged_in] }).is_empty()

test "programs that are open together add up, and one that runs alone doesn't" {
  var answers = Answers { habits: [:video_editing, :tabs, :coding] }
  expect wish_for(answers, :memory)
    == Wish { limit: 4 + 4 + 6 + 12, reasons: [:tabs, :coding, :video_editing] }
  answers.set_run_alone(:video_editing, true)
  expect wish_for(answers, :memory) == Wish { limit: 4 + 12, reasons: [:video_editing] }
}

test "a game has the memory to itself, but shares the storage" {
  answers = Answers { habits: [:coding, :online_games, :many_photos], run_alone: [:coding] }
  expect wish_for(answers, :memory) == Wish { limit: 4 + 8, reasons: [:online_games] }
  expect wish_for(answers, :storage)?.limit == 60 + 60 + 150 + 400
}

test "the most demanding habits set the processor, and share the blame if they tie" {
  answers = Answers { habits: [:coding, :data, :big_games] }
  expect wish_for(answers, :processor) == Wish { limit: 3, reasons: [:data, :big_games] }
}

test "a second answer to a question replaces the first, unless the question takes several" {
  var answers = Answers {}
  for habit in [Habit.flights, :tabs, :outings, :calls, :tabs] { answers.choose(habit) }
  expect answers.chosen() == [:tabs, :calls, :outings]
  expect needs_from(answers).get(:weight) == 46
}

test "a program that's dropped and chosen again is open with the others" {
  var answers = Answers { habits: [:tabs, :data], run_alone: [:data] }
  answers.drop(:data)
  answers.choose(:data)
  expect answers.open_together() == [:tabs, :data]
}

test "each demand is for a different feature, and none is for nothing" {
  asked = habits.demands(each(Habit.all))
  expect Set.of(asked.map(it => it.0)).size == asked.size
  expect asked.all(it => it.1 > 0 and it.0 != :price)
}

// The claims take `Habit.demand` on trust, so this reads the table itself.
test "a habit by itself needs what its row says, and the system's share" {
  habit = each(Habit.all)
  var expected = Map.of(habits.demands(habit), it => (it.0, Int(it.1)))
  if edit expected.get(:memory) is some(memory) { memory += 4 }
  if edit expected.get(:storage) is some(storage) { storage += 60 }
  expect needs_from(Answers { habits: [habit] }) == expected
}

test "a habit that was saved twice is only counted once" {
  expect needs_from(Answers { habits: [:data, :data] }) == needs_from(Answers { habits: [:data] })
}

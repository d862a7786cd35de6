import ./samples { needs_of }
import ./wishes { needs_from }

test "a concession doesn't carry over to a different limit" {
  compromise = Map.of([Feature.price], it => (it, Concession { wished: 500, accepted: 900 }))
  expect relax(needs_of([(:price, 500)]), compromise).get(:price) == 900
  expect relax(needs_of([(:price, 400)]), compromise).get(:price) == 400
}

test "a concession lets a habit down as soon as it misses what the habit needs by itself" {
  habit = each(Habit.all)
  alone = needs_from(Answers { habits: [habit] })
  for feature in Feature.all {
    wished = alone.get(feature) else 1
    short = if feature.is_less_better { wished + 1 } else { wished - 1 }
    expect not Concession { wished, accepted: wished }.lets_down(feature, habit)
    expect Concession { wished, accepted: short }.lets_down(feature, habit) == alone.has(feature)
  }
}

test "programs are crowded only if each fits by itself, and they don't fit together" {
  // With the system, these take 8 GB and 10 GB alone, and 14 GB together.
  answers = Answers { habits: [:tabs, :coding] }
  expect [9, 10, 13, 14].map(it => crowded_gigabytes(answers, it)) == [none, 14, 14, none]
}

import ./builds { tailor }
import ./samples { named }
import ./wishes { needs_from }

expect split(100, [1, 1, 1]) == [33, 33, 34]
expect split(1, [5, 5]) == [0, 1]

test "each upgrade is split among its answers, by how much they ask for" {
  answers = Answers { habits: [:tabs, :data, :many_photos, :full_day] }
  lines = itemize(tailor(named("Oakum Tinker 14"), needs_from(answers)), answers)
  expect lines.map(line => line.shares.map(it => "{it.habit.name} {it.dollars}").join(", "))
    == ["data 220", "tabs 32, data 98", "data 18, many_photos 72", "full_day 80"]
}

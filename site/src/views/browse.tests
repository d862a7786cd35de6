import test_tabs { css }
import ../rules/answers { Answers }
import ../rules/habits { Habit }
import ../visits { agree, open_with, verdict_on }

with test_tabs

test "the catalog says what each laptop has, and why it does or doesn't fit" {
  tab = open_with("results", Answers { habits: [:commute, :full_day], budget: 1000 })
  tab.click("Catalog")
  expect tab.count(css(".verdict")) == 20
  expect tab.texts(css(".fits")) == ["Fits at $849", "Fits at $979"]
  expect tab.texts(css("td strong"))[..2] == ["Aloft Wren 13", "Oakum Tinker 14"]

  // The Campus is third by price. It's light enough until it gets the larger battery.
  tab.click(css("th button", text: "From"))
  expect tab.texts(css("tbody tr:nth-child(3) td")) == [
    "Penny Campus 14",
    "Misses on weight (3.6 lb with upgrades)",
    "Capable",
    "Built-in",
    "8 GB to 16 GB",
    "256 GB to 1 TB",
    "9 hours to 12 hours",
    "14-inch",
    "3.3 lb",
    "$549",
  ]
}

test "a laptop that a compromise brought back fits" {
  tab = open_with("results", Answers { habits: [:flights, :sketching] })
  agree(tab, "Carry 3.0 lb")
  tab.click("See how the rest of the catalog compares")
  expect tab.texts(css(".fits")) == ["Fits at $1,049"]
  expect tab.texts(css("tbody tr:first-child td")).has("14-inch optional true color with a pen")
}

fn verdict_for_student(name: Str, budget: u16) -> Text {
  tab = open_with("catalog", Answers {
    habits: [:tabs, :office, :calls, :some_photos, :commute, :full_day],
    budget,
  })

  verdict_on(tab, name)
}

test "a miss gives its figure only if the laptop is within the limit as it comes" {
  (name, budget, verdict) = each(
    ("Penny Campus 14", 1200, "Misses on weight (3.6 lb with upgrades)"),
    ("Oakum Ledger 15", 1200, "Misses on weight"),
    ("Oakum Tinker 14", 900, "Misses on budget ($979 with upgrades)"),
    ("Oakum Tinker 14", 899, "Misses on budget ($979 with upgrades)"),
    ("Oakum Tinker 14", 898, "Misses on budget"),
    (
      "Penny Campus 14",
      600,
      "Misses on weight (3.6 lb with upgrades) and budget ($679 with upgrades)",
    ),
  )

  expect verdict_for_student(name, u16(budget)) == verdict
}

test "weight and price are in sight at any width, even beside the longest verdicts" {
  set_time_limit(120s)
  var greedy = Answers { budget: 2100 }
  for habit in Habit.all { greedy.choose(habit) }
  tab = open_with("catalog", greedy)
  for width in [360, 768, 769, 820, 1024, 1152] {
    tab.resize(width, 1000)
    expect not tab.overflows_horizontally(css(".laptops"))
    expect not tab.overflows_horizontally(css("html"))
    expect tab.is_visible("7.8 lb") and tab.is_visible("$2,599")
  }
}

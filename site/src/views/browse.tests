import test_tabs { css }
import ../rules/answers { Answers }
import ./visits { open_with }

with test_tabs

test "the catalog says what each laptop has, and why it does or doesn't fit" {
  tab = open_with("results", Answers { habits: [:commute, :full_day], budget: 1000 })
  tab.click("Catalog")
  expect tab.count(css(".verdict")) == 20
  expect tab.texts(css(".fits")) == ["Fits at $849", "Fits at $979"]
  expect tab.texts(css("td strong"))[..2] == ["Aloft Wren 13", "Oakum Tinker 14"]

  // The Campus is third by price. It's light enough until it gets the larger battery.
  tab.click(css("th button", text: "From"))
  expect tab.texts(css("tbody tr:nth-child(3) td")) == [
    "Penny Campus 14", "Misses on weight", "Capable", "Built-in", "8 GB to 16 GB", "256 GB to 1 TB",
    "9 hours to 12 hours", "14-inch", "3.3 lb", "$549",
  ]
}

test "a laptop that a compromise brought back fits" {
  tab = open_with("results", Answers { habits: [:flights, :sketching] })
  tab.click("I can live with this: Carry 3.0 lb")
  tab.click("See how the rest of the catalog compares")
  expect tab.texts(css(".fits")) == ["Fits at $1,049"]
  expect tab.texts(css("tbody tr:first-child td")).has("14-inch optional true color with a pen")
}

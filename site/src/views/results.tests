import test_tabs { css, open_tab }
import ../rules/answers { Answers }
import ../visits { open_with }

with test_tabs

// This buyer needs 19 GB of memory, 550 GB of storage and 11 hours, at 3.5 lb or less.
const busy_commuter = Answers {
  habits: [:tabs, :photo_editing, :coding, :many_photos, :commute, :full_day],
  budget: 1800,
}

test "the recommendations have their names, merits and prices" {
  tab = open_with("results", busy_commuter)
  expect tab.texts(css("h1")) == ["Three laptops for you"]
  expect tab.has_text(css("hgroup"), "3 laptops meet all your needs.")
  expect tab.texts(css("article h2")) == ["Oakum Tinker 14", "Aloft Tern 14", "Aloft Heron 16"]
  expect tab.texts(css(".merits .badge"))
    == ["Lowest price", "Lightest", "Longest battery", "Also fits"]
  expect tab.texts(css(".price")) == ["$1,199", "$1,479", "$1,749"]
}

test "a card has the upgraded parts, and traces each of their dollars to an answer" {
  tab = open_with("results", busy_commuter)
  expect tab.texts(css("article:first-child dd"))
    == ["Capable", "Built-in", "32 GB", "1 TB", "13 hours", "14-inch", "No", "No", "3.5 lb"]
  expect tab.texts(css("article:first-child .entry, article:first-child li")) == [
    "Base model $899",
    "32 GB of memory +$130",
    "$35 for dozens of tabs",
    "$45 for photo editing",
    "$50 for programming",
    "1 TB of storage +$90",
    "$5 for photo editing",
    "$10 for programming",
    "$75 for the family archive",
    "13 hours of battery +$80",
    "$80 for a day unplugged",
    "Total $1,199",
  ]
}

test "skipping every question leads to laptops with no upgrades, and a nudge to answer some" {
  tab = open_tab("/")
  for _ in 0..6 { tab.click("Skip") }
  tab.click("Find my laptop")
  expect tab.has_text(css("hgroup"), "You haven't asked for anything yet")
  expect tab.texts(css(".price")) == ["$329", "$849", "$1,149"]
  expect tab.count(css(".receipt p", text: "It needs no upgrades.")) == 3
}

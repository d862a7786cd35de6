import test_tabs { css, open_tab }
import ../rules/answers { Answers }
import ../visits { agree, open_with }

with test_tabs

// Email adds a wish for memory, which has no part in the clash.
const emailing_commuter = Answers { habits: [:web, :commute, :large_text], budget: 1000 }

test "the clash names just the wishes at fault, and each offer says what it costs and brings" {
  tab = open_with("results", emailing_commuter)
  expect tab.texts(css(".clash h2")) == ["You can have any 2 of these, but not all 3."]
  expect tab.texts(css(".clash strong")) == ["16-inch screen", "3.5 lb or less", "$1,000 or less"]
  expect tab.texts(css(".offer h3")) == [
    "Work on a 14-inch screen",
    "Spend $1,349",
    "Carry 5.4 lb",
    "Work on a 15-inch screen",
    "Carry 3.8 lb",
  ]
  expect tab.texts(css(".terms p"))[1..3] == [
    "That's $349 over your $1,000 budget.",
    "That's 1.9 lb more than the 3.5 lb that you wanted.",
  ]
  expect tab.texts(css(".returning")) == [
    "Penny Campus 14 $549",
    "Oakum Tinker 14 $899",
    "Aloft Heron 16 $1,349",
    "Oakum Hearth 17 $649",
    "Oakum Ledger 15 $729",
  ]
}

test "each offer leads to the laptops that it promised, and can be taken back" {
  tab = open_with("results", emailing_commuter)
  for place in 1..=4 {
    promised = tab.texts(css(".offer:nth-child({place}) .returning b"))
    terms = tab.texts(css(".offer:nth-child({place}) h3"))
    tab.click(css(".offer:nth-child({place}) button"))
    expect not promised.is_empty() and tab.texts(css(".price")) == promised
    expect tab.texts(css(".agreement h3")) == terms
    expect tab.count(css("article:first-child .conceded")) == terms.size
    tab.click("Choose differently")
  }
}

test "offers leave firm wishes alone, and a buyer who's firm on a whole clash is told" {
  tab = open_with("results", emailing_commuter)
  tab.click("16-inch screen")
  tab.click("$1,000 or less")
  expect tab.texts(css(".offer h3")) == ["Carry 5.4 lb"]
  tab.click("3.5 lb or less")
  expect tab.count(css(".offer")) == 0 and tab.has_text(css(".stuck"), "has to give")
  tab.click("$1,000 or less")
  expect tab.texts(css(".offer h3")) == ["Spend $1,349"]
}

test "two tabs work on one search" {
  first = open_with("results", emailing_commuter)
  second = open_tab("/?step=travel")
  agree(first, "Spend $1,349")
  expect second.texts(css(".tally")) == ["1 of 20 laptops fit, from $1,349"]
  second.click("Desk to sofa")
  expect first.texts(css(".price")) == ["$649"] and first.count(css(".agreement")) == 0
}

test "a budget of nothing is a clash by itself" {
  tab = open_with("results", Answers { budget: 0 })
  expect tab.texts(css(".clash h2")) == ["No laptop in the catalog manages this."]
  expect tab.texts(css(".offer h3")) == ["Spend $329"]
}

test "clashes after the third are only counted" {
  // The four are the budget by itself, graphics with weight, battery with pen, and pen with weight.
  tab = open_with("results", Answers {
    habits: [:online_games, :flights, :long_haul, :sketching],
    budget: 300,
  })

  expect tab.count(css(".clash")) == 3
  expect tab.has_text(css(".others"), "We found 1 more clash.")
}

test "a buyer who won't budge on the budget, and chooses differently, isn't asked to spend more" {
  tab = open_with("results", emailing_commuter)
  tab.click("$1,000 or less")
  agree(tab, "Carry 5.4 lb")
  tab.click("Choose differently")
  expect tab.is_checked("$1,000 or less")
    and not tab.is_visible("I can live with this: Spend $1,349")
}

// Whole visits, each from a fresh search and by the page's own controls.
import test_tabs { BrowserTab, css, open_tab }
import ./visits { agree, answer, go_to, move_budget, recommended, shop_as, verdict_on }

with test_tabs

// Each answer is given with its step. It ends at the results.
fn open_and_choose(answers: [(Str, Str)]) -> BrowserTab {
  tab = open_tab("/")
  for (step, label) in answers { answer(tab, step, label) }
  tab
}

test "the example in README.md runs as it's shown" {
  tab = open_and_choose([
    ("Programs", "Dozens of tabs"),
    ("Programs", "Programming"),
    ("Travel", "In my bag every day"),
    ("Battery", "A full working day"),
  ])

  expect recommended(tab)
    == ["Oakum Tinker 14", "$979", "Aloft Wren 13", "$999", "Aloft Tern 14", "$1,149"]
  expect tab.texts(css("article:nth-child(2) :is(.entry, li)")) == [
    "Base model $849",
    "16 GB of memory +$150",
    "$60 for dozens of tabs",
    "$90 for programming",
    "Total $999",
  ]

  move_budget(tab, 800, stay: true)
  tab.click("Find my laptop")
  expect tab.texts(css(".clash strong"))
    == ["11 hours of battery", "3.5 lb or less", "$800 or less"]
  expect tab.texts(css(".offer h3")) == ["Carry 3.6 lb", "Plug in after 9 hours", "Spend $979"]
  agree(tab, "Carry 3.6 lb")
  expect recommended(tab) == ["Penny Campus 14", "$679"]
}

test "a traveler who sketches does without a pen" {
  tab = open_and_choose([("Travel", "Around the world"), ("Screen", "Sketches and handwriting")])
  expect tab.texts(css(".clash h2")) == ["You can have either of these, but not both."]
  expect tab.texts(css(".offer h3")) == ["Carry 3.0 lb", "Do without a pen"]
  expect tab.texts(css(".offer:last-child .terms p"))
    == ["You'd sketch on paper, or on a separate tablet."]
  agree(tab, "Do without a pen")
  expect recommended(tab)
    == ["Penny Sprout 12", "$329", "Aloft Wren 13", "$849", "Aloft Tern 14", "$1,149"]
  expect tab.texts(css(".needs li:has(.conceded) :is(strong, small)"))
    == ["No pen", "a compromise, in place of “Pen and touch”"]
}

test "a buyer who prints their work spends more, on the only match" {
  tab = open_and_choose([("Screen", "Work that gets printed")])
  move_budget(tab, 900)
  agree(tab, "Spend $979")
  expect tab.texts(css("h1")) == ["Here's your laptop"]
  expect tab.has_text(css("hgroup p"), "Just one laptop meets your needs, with this compromise.")
  expect recommended(tab) == ["Aloft Wren 13", "$979"]
  expect tab.texts(css(".badge")) == ["The only match", "Over budget, as agreed"]
}

test "a tick follows the budget as it moves, so the buyer does without true color" {
  tab = open_and_choose([("Screen", "Work that gets printed")])
  move_budget(tab, 900)
  tab.click("$900 or less")
  move_budget(tab, 950)
  expect tab.is_checked("$950 or less")
  expect tab.texts(css(".offer .terms :is(h3, p)"))
    == ["Do without true color", "You'd check your prints on another screen."]
  agree(tab, "Do without true color")
  expect tab.texts(css(".need :is(strong, small)")) == [
    "Ordinary colors",
    "a compromise, in place of “True-color screen”",
    "$950 or less",
    "your budget",
  ]
}

test "of two large laptops that last as long, the cheaper has every badge" {
  tab = open_and_choose([("Screen", "Everything nice and large")])
  move_budget(tab, 1300)
  expect tab.texts(css("h1")) == ["Two laptops for you"]
  expect recommended(tab) == ["Oakum Hearth 17", "$649", "Cinder Blaze 16", "$1,249"]
  expect tab.texts(css("article:first-child .badge"))
    == ["Lowest price", "Lightest", "Longest battery"]
  expect tab.texts(css("article:last-child .badge")) == ["Also fits"]
  expect tab.count(css("article dd", text: "6 hours")) == 2
  expect tab.texts(css(".saving, .bargain h3, .cheapest"))
    == ["Save $250", "Work on a 15-inch screen", "Penny Sprout 15 $399"]
}

test "the catalog's verdicts go by the budget that the student has agreed to" {
  tab = shop_as("A student")
  move_budget(tab, 800)
  go_to(tab, "Catalog")
  expect verdict_on(tab, "Oakum Tinker 14") == "Misses on budget"
  expect verdict_on(tab, "Aloft Wren 13") == "Misses on budget"
  go_to(tab, "Results")
  agree(tab, "Spend $979")
  go_to(tab, "Catalog")
  expect tab.texts(css("td strong, .verdict"))[..2] == ["Oakum Tinker 14", "Fits at $979"]
  expect verdict_on(tab, "Aloft Wren 13") == "Misses on budget ($999 with upgrades)"
}

test "a programmer on $550 is told both ways in which 8 GB is too little" {
  tab = open_and_choose([
    ("Programs", "Dozens of tabs"),
    ("Programs", "Video calls"),
    ("Programs", "Programming"),
  ])

  move_budget(tab, 550)
  answer(tab, "At once", "Programming")
  expect tab.texts(css(".offer:nth-child(2) :is(h3, .terms p, .returning)")) == [
    "Get by with 8 GB of memory",
    "That's 2 GB short of 10 GB. It's too little for programming, even with nothing else open. Your programs take 9 GB together, so it will slow down when you're busiest.",
    "Penny Campus 14 $549",
  ]
}

test "a game that ties with the open programs is named under them once it needs more" {
  tab = open_and_choose([
    ("Programs", "Email and the web"),
    ("Programs", "Video calls"),
    ("Programs", "Programming"),
    ("Games", "Online with friends"),
  ])

  go_to(tab, "At once")
  expect tab.texts(css("figcaption"))[0].ends_with("Together, these take 12 GB of memory.")
  tab.click("Video calls")
  expect tab.texts(css("figcaption"))[0]
    .ends_with("Together, these take 11 GB of memory. You still need 12 GB for online games.")
}

test "Start over and Undo work from an unknown address, and the title follows" {
  tab = shop_as("A student")
  expect tab.title() == "Results · Find Me a Laptop"
  tab.visit("/nowhere")
  expect tab.title() == "Not found · Find Me a Laptop"
  tab.click("Start over")
  expect tab.address() == "/" and tab.title() == "Programs · Find Me a Laptop"
  expect tab.texts(css(".tally")) == ["20 of 20 laptops fit, from $329"]
  tab.click("Undo")
  expect tab.texts(css(".tally")) == ["3 of 20 laptops fit, from $979"]
}

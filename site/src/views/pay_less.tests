import test_tabs { BrowserTab, css, open_tab }
import ../rules/answers { Answers }
import ../rules/habits { Habit }
import ../saves { Save, open_saved, save_elsewhere, student }
import ../visits {
  agree, answer, answers_changed, move_budget, no_longer_suits, open_with, recommended, shop_as,
}

with test_tabs

const heading = "Could you pay less?"

const student_bargains: List<Text> = [
  "Save $350, Plug in after 9 hours, Penny Campus 14 $629",
  "Save $300, Carry 3.6 lb, Penny Campus 14 $679",
  "Save $130, Get by with 8 GB of memory, Aloft Wren 13 $849",
]

fn offered(tab: BrowserTab) -> List<Text> {
  tab.texts(css(".saving, .bargain h3, .cheapest")).chunks(3).map(it => it.join(", "))
}

fn offered_for(habits: List<Habit>) -> List<Text> {
  offered(open_with("results", Answers { habits }))
}

test "the student's bargains follow the same recommendations as ever" {
  tab = shop_as("A student")
  expect tab.texts(css(".price, .pay-less h2")) == ["$979", "$999", "$1,149", heading]
  expect offered(tab) == student_bargains
  expect tab.texts(css(".bargain .terms p")) == [
    "You wanted 11 hours, so pack the charger.",
    "That's 0.1 lb more than the 3.5 lb that you wanted.",
    "That's 2 GB short of 10 GB, so it will slow down when you're busiest.",
  ]
}

test "a tick hides its bargain, but the heading and the ticks stay" {
  tab = shop_as("A student")
  ticks: List<Text> = ["10 GB of memory", "11 hours of battery", "3.5 lb or less"]
  tab.click("11 hours of battery")
  expect offered(tab) == student_bargains[1..]
  tab.click("10 GB of memory")
  tab.click("3.5 lb or less")
  if each(false, true) { tab.reload() }
  expect offered(tab).is_empty() and tab.is_visible(heading)
  expect tab.texts(css(".pill")) == ticks and ticks.all(it => tab.is_checked(it))
  for tick in ticks { tab.click(tick) }
  expect offered(tab) == student_bargains
}

test "less memory isn't offered if it's too little for an answer" {
  heavier = "Save $370, Carry 3.3 lb, Penny Campus 14 $629"
  expect offered_for([:tabs, :office, :calls, :flights])
    == ["Save $670, Get by with 8 GB of memory, Penny Sprout 12 $329", heavier]
  expect offered_for([:coding, :flights]) == [heavier]
}

test "a saving of just $100 is offered" {
  expect offered_for([:small_games, :large_text])
    == ["Save $100, Work on a 14-inch screen, Penny Campus 14 $549"]
}

test "equal savings go in the order of their wishes" {
  expect offered_for([:web, :video_editing, :full_day, :large_text]) == [
    "Save $140, Get by with 16 GB of memory, Gesso Easel 16 $1,959",
    "Save $140, Work on a 14-inch screen, Gesso Studio 14 $1,959",
  ]
}

test "there's no section if there's no bargain, or if nothing fits" {
  tab = shop_as(each("A photographer", "A filmmaker who wants it all"))
  expect not tab.is_visible(heading) and tab.count(css(".pay-less")) == 0
}

test "an agreed bargain is priced and marked as any compromise is, and says what it saves" {
  tab = shop_as("A student")
  agree(tab, "Carry 3.6 lb")
  if each(false, true) { tab.reload() }
  expect recommended(tab)
    == ["Penny Campus 14", "$679", "Aloft Wren 13", "$999", "Aloft Tern 14", "$1,149"]
  expect tab.texts(css("article:first-child .entry"))
    == ["Base model $549", "16 GB of memory +$80", "12 hours of battery +$50", "Total $679"]
  expect tab.texts(css(".specs div:has(.conceded) dd")) == ["3.6 lb", "A compromise"]
  expect tab.texts(css(".agreement h3, .saved"))
    == ["Carry 3.6 lb", "This saves $300. Without it, the lowest price is $979."]
  expect not tab.is_visible(heading)
  tab.click("Choose differently")
  expect offered(tab) == student_bargains
}

test "the bargains fit a phone, and agreeing to one brings the buyer back up to the result" {
  tab = shop_as("A student")
  tab.resize(320, 740)
  expect offered(tab) == student_bargains and not tab.overflows_horizontally(css("html"))
  agree(tab, "Carry 3.6 lb")
  expect tab.is_focused(css("h1")) and tab.bounding_box(css("h1")).y > 0.0
  expect not tab.overflows_horizontally(css("html"))
}

const carrying_more: List<Text> = [
  "Carry 3.6 lb",
  "This saves $300. Without it, the lowest price is $979.",
]

fn agreement(tab: BrowserTab) -> List<Text> { tab.texts(css(".agreement h3, .saved")) }

test "a bargain outlasts a lower budget, until no laptop fits with it" {
  tab = shop_as("A student")
  agree(tab, "Carry 3.6 lb")
  move_budget(tab, 700)
  tab.reload()
  expect agreement(tab) == carrying_more and tab.texts(css("article h2")) == ["Penny Campus 14"]
  move_budget(tab, 1200)
  expect agreement(tab) == carrying_more
  move_budget(tab, 650)
  expect agreement(tab).is_empty() and tab.is_visible(answers_changed)
}

test "a bargain stays when its saving drops under $100" {
  tab = shop_as("A student")
  agree(tab, "Plug in after 9 hours")
  answer(tab, "Travel", "Out now and then")
  expect agreement(tab)
    == ["Plug in after 9 hours", "This saves $50. Without it, the lowest price is $679."]
}

test "a bargain is set aside when a gentler figure would get the same price" {
  tab = shop_as("A student")
  agree(tab, "Plug in after 9 hours")
  answer(tab, "Programs", "Dozens of tabs")
  expect agreement(tab).is_empty() and tab.is_visible(answers_changed)
  expect offered(tab)[0] == "Save $520, Plug in after 10 hours, Penny Sprout 12 $329"
}

test "a bargain that lets down a new answer is set aside, and offered again" {
  tab = open_with("results", Answers { habits: [:large_text, :sketching] })
  smaller = "Save $1,270, Work on a 13-inch screen, Penny Flip 13 $579"
  expect offered(tab) == [smaller]
  agree(tab, "Work on a 13-inch screen")
  answer(tab, "Screen", "Two windows side by side")
  expect offered(tab) == [smaller] and tab.is_visible(answers_changed)
}

test "a bargain is set aside when nothing would fit without it at any price" {
  tab = open_with("results", Answers { habits: [:large_text, :sketching] })
  agree(tab, "Work on a 13-inch screen")
  answer(tab, "Travel", "In my bag every day")
  expect tab.texts(css("h1")) == ["No laptop does all of that"] and tab.is_visible(answers_changed)
}

test "a compromise that was agreed because nothing fitted doesn't turn into a bargain" {
  tab = shop_as("A student")
  if each(false, true) {
    agree(tab, "Carry 3.6 lb")
    tab.click("Choose differently")
  }

  move_budget(tab, 700)
  agree(tab, "Carry 3.6 lb")
  expect agreement(tab) == ["Carry 3.6 lb"]
  move_budget(tab, 1200)
  expect offered(tab) == student_bargains and tab.is_visible(answers_changed)
}

test "the ticks are the same ones as when nothing fits" {
  tab = shop_as("A student")
  tab.click("11 hours of battery")
  move_budget(tab, 700)
  expect tab.is_checked("11 hours of battery")
  tab.click("3.5 lb or less")
  move_budget(tab, 1200)
  expect offered(tab) == student_bargains[2..]
}

test "two tabs share a bargain" {
  first = shop_as("A student")
  second = open_tab("/?step=results")
  agree(first, "Carry 3.6 lb")
  expect agreement(second) == carrying_more and offered(second).is_empty()
  second.click("Choose differently")
  expect offered(first) == student_bargains
}

test "an offer is a bargain only if its card was, even in a tab that missed a change of budget" {
  tab = shop_as("A student")
  save_elsewhere(tab, Save { ..student, budget: 700 }, is_heard: false)
  agree(tab, "Carry 3.6 lb")
  expect agreement(tab) == carrying_more
  tab.click("Choose differently")
  save_elsewhere(tab, student, is_heard: false)
  agree(tab, "Carry 3.6 lb")
  expect offered(tab) == student_bargains and tab.is_visible(no_longer_suits)
}

test "a saved compromise is a bargain only if it's marked as one" {
  marked = Save { ..student, agreed: [("weight", 35, 36)], bargain_on: "weight" }
  tab = open_saved(:other_tab, marked)
  expect agreement(tab) == carrying_more and not tab.is_visible(no_longer_suits)
  save_elsewhere(tab, Save { ..marked, bargain_on: none })
  expect offered(tab) == student_bargains and tab.is_visible(no_longer_suits)
}

test "a saved bargain that's malformed is set aside, and the answers are kept" {
  save = each(
    Save { ..student, bargain_on: "battery", agreed: [("battery", 11, 9), ("memory", 10, 8)] },
    Save { ..student, bargain_on: "battery", agreed: [("weight", 35, 36)] },
    Save { ..student, bargain_on: "weight", agreed: [("weight", 35, Int.max_value())] },
    Save { ..student, bargain_on: "weight", agreed: [("weight", Int.max_value(), 36)] },
    Save { ..student, bargain_on: "battery", agreed: [("battery", 11, Int.min_value())] },
  )

  tab = open_saved(:last_visit, save)
  expect offered(tab) == student_bargains and tab.is_visible(no_longer_suits)
}

// Each of these would save money, at the gentlest figure for its price.
test "a saved bargain is set aside if its wish may not give, or not that far" {
  save = each(
    Save { habits: ["small_games"], bargain_on: "processor", agreed: [("processor", 2, 1)] },
    Save { habits: ["long_haul"], bargain_on: "battery", agreed: [("battery", 15, 10)] },
    Save { habits: ["coding", "flights"], bargain_on: "memory", agreed: [("memory", 10, 8)] },
  )

  tab = open_saved(:other_tab, save)
  expect agreement(tab).is_empty() and tab.is_visible(no_longer_suits)
}

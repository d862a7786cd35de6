import test_tabs { BrowserTab, css, open_tab }
import ../rules/answers { Answers }
import ../rules/habits { Habit }
import ./visits { open_with }

with test_tabs

const heading = "Could you pay less?"
const carry_more = "I can live with this: Carry 3.6 lb"

const student_bargains: List<Text> = [
  "Save $350, Plug in after 9 hours, Penny Campus 14 $629",
  "Save $300, Carry 3.6 lb, Penny Campus 14 $679",
  "Save $130, Get by with 8 GB of memory, Aloft Wren 13 $849",
]

fn shop_as(example: Str) -> BrowserTab {
  tab = open_tab("/")
  tab.click(example)
  tab
}

fn offered(tab: BrowserTab) -> List<Text> {
  tab.texts(css(".saving, .bargain h3, .cheapest")).chunks(3).map(it => it.join(", "))
}

fn offered_for(habits: List<Habit>) -> List<Text> {
  offered(open_with("results", Answers { habits }))
}

test "the student's bargains follow the same recommendations as ever" {
  tab = shop_as("A student")
  expect tab.texts(css(".price, .pay-less h2")) == ["$979", "$999", "$1,149", heading]
  expect offered(tab) == student_bargains
  expect tab.texts(css(".bargain .terms p")) == [
    "You wanted 11 hours, so pack the charger.",
    "That's 0.1 lb more than the 3.5 lb that you wanted.",
    "That's 2 GB short of 10 GB, so it will slow down when you're busiest.",
  ]
}

test "a tick hides its bargain, but the heading and the ticks stay" {
  tab = shop_as("A student")
  ticks: List<Text> = ["10 GB of memory", "11 hours of battery", "3.5 lb or less"]
  tab.click("11 hours of battery")
  expect offered(tab) == student_bargains[1..]
  tab.click("10 GB of memory")
  tab.click("3.5 lb or less")
  if each(false, true) { tab.reload() }
  expect offered(tab).is_empty() and tab.is_visible(heading)
  expect tab.texts(css(".pill")) == ticks and ticks.all(it => tab.is_checked(it))
  for tick in ticks { tab.click(tick) }
  expect offered(tab) == student_bargains
}

test "less memory isn't offered if it's too little for an answer" {
  heavier = "Save $370, Carry 3.3 lb, Penny Campus 14 $629"
  expect offered_for([:tabs, :office, :calls, :flights])
    == ["Save $670, Get by with 8 GB of memory, Penny Sprout 12 $329", heavier]
  expect offered_for([:coding, :flights]) == [heavier]
}

test "a saving of just $100 is offered" {
  expect offered_for([:small_games, :large_text])
    == ["Save $100, Work on a 14-inch screen, Penny Campus 14 $549"]
}

test "equal savings go in the order of their wishes" {
  expect offered_for([:web, :video_editing, :full_day, :large_text]) == [
    "Save $140, Get by with 16 GB of memory, Gesso Easel 16 $1,959",
    "Save $140, Work on a 14-inch screen, Gesso Studio 14 $1,959",
  ]
}

test "there's no section if there's no bargain, or if nothing fits" {
  tab = shop_as(each("A photographer", "A filmmaker who wants it all"))
  expect not tab.is_visible(heading) and tab.count(css(".pay-less")) == 0
}

test "an agreed bargain is priced and marked as any compromise is, and says what it saves" {
  tab = shop_as("A student")
  tab.click(carry_more)
  if each(false, true) { tab.reload() }
  expect tab.texts(css("article h2, .price"))
    == ["Penny Campus 14", "$679", "Aloft Wren 13", "$999", "Aloft Tern 14", "$1,149"]
  expect tab.texts(css("article:first-child .entry"))
    == ["Base model $549", "16 GB of memory +$80", "12 hours of battery +$50", "Total $679"]
  expect tab.texts(css(".specs div:has(.conceded) dd")) == ["3.6 lb", "A compromise"]
  expect tab.texts(css(".agreement h3, .saved"))
    == ["Carry 3.6 lb", "This saves $300. Without it, the lowest price is $979."]
  expect not tab.is_visible(heading)
  tab.click("Choose differently")
  expect offered(tab) == student_bargains
}

test "the bargains fit a phone, and agreeing to one brings the buyer back up to the result" {
  tab = shop_as("A student")
  tab.resize(320, 740)
  expect offered(tab) == student_bargains and not tab.overflows_horizontally(css("html"))
  tab.click(carry_more)
  expect tab.is_focused(css("h1")) and tab.bounding_box(css("h1")).y > 0.0
  expect not tab.overflows_horizontally(css("html"))
}

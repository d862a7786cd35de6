import test_tabs { BrowserTab, css }
import ../rules/answers { Answers }
import ../rules/habits { Habit }
import ../visits { agree, open_with, shop_as }

with test_tabs

fn receipt(tab: BrowserTab, laptop: Str) -> List<Text> {
  tab.texts(css("article[aria-label='{laptop}'] .receipt p, article[aria-label='{laptop}'] li"))
}

test "shares are rounded to the nearest $5, and prices aren't" {
  tab = shop_as("A photographer")
  expect receipt(tab, "Aloft Falcon 13") == [
    "Base model $1,499",
    "2 TB of storage +$490",
    "$10 for photo editing",
    "$480 for your photo library",
    "Total $1,989",
  ]

  expect receipt(tab, "Oakum Tinker 14") == [
    "Base model $899",
    "2 TB of storage +$220",
    "$5 for photo editing",
    "$215 for your photo library",
    "True-color screen +$140",
    "$140 for work that gets printed",
    "Total $1,259",
  ]
}

test "an answer whose share comes to $0 is left off that upgrade, and nowhere else" {
  tab = open_with("results", Answers { habits: [:office, :video_editing, :many_photos] })
  expect receipt(tab, "Cinder Spark 15") == [
    "Base model $849",
    "Fast processor +$130",
    "$130 for video editing",
    "32 GB of memory +$170",
    "$15 for office work",
    "$155 for video editing",
    "1 TB of storage +$80",
    "$40 for video editing",
    "$40 for the family archive",
    "Total $1,229",
  ]

  expect tab.texts(css(".need strong, .need small")).chunks(2).any(it => {
    it.join(" ") == "870 GB of storage for office work, video editing, and the family archive"
  })
}

test "the same answer can have a share of a dearer upgrade, and none of a cheaper one" {
  tab = open_with("results", Answers { habits: [:office, :many_photos] })
  expect receipt(tab, "Penny Sprout 15")
    == ["Base model $399", "512 GB of storage +$50", "$50 for the family archive", "Total $449"]
  expect receipt(tab, "Aloft Wren 13") == [
    "Base model $849",
    "512 GB of storage +$120",
    "$5 for office work",
    "$115 for the family archive",
    "Total $969",
  ]
}

test "a part that's halfway goes up" {
  tab = open_with("results", Answers { habits: [:office, :calls, :coding, :outings], budget: 800 })
  expect receipt(tab, "Penny Flip 13") == [
    "Base model $579",
    "Capable processor +$100",
    "$100 for programming",
    "16 GB of memory +$90",
    "$10 for office work",
    "$10 for video calls",
    "$70 for programming",
    "Total $769",
  ]
}

test "a bargain's shares are rounded, and its saving isn't" {
  tab = open_with("results", Answers { habits: [:tabs, :coding, :commute, :full_day] })
  agree(tab, "Carry 3.6 lb")
  if each(false, true) { tab.reload() }
  expect tab.is_visible("This saves $300. Without it, the lowest price is $979.")
  expect receipt(tab, "Penny Campus 14") == [
    "Base model $549",
    "16 GB of memory +$80",
    "$30 for dozens of tabs",
    "$50 for programming",
    "12 hours of battery +$50",
    "$50 for a day unplugged",
    "Total $679",
  ]
}

test "shares that are already round figures stay as they are" {
  tab = shop_as("A student")
  expect receipt(tab, "Aloft Wren 13") == [
    "Base model $849",
    "16 GB of memory +$150",
    "$100 for dozens of tabs",
    "$25 for office work",
    "$25 for video calls",
    "Total $999",
  ]

  expect receipt(tab, "Aloft Tern 14")
    == ["Base model $1,149", "It needs no upgrades.", "Total $1,149"]
}

// The exact parts are $53.33, $13.33 and $13.33, whose nearest figures come to $85.
test "shares add up to their upgrade's price, even if the nearest figures don't" {
  tab = shop_as("A student")
  agree(tab, "Carry 3.6 lb")
  expect receipt(tab, "Penny Campus 14")[1..5] == [
    "16 GB of memory +$80",
    "$50 for dozens of tabs",
    "$15 for office work",
    "$15 for video calls",
  ]
}

test "an answer that's left off is still named when its need has been relaxed" {
  habits: List<Habit> = [:office, :coding, :video_editing, :data, :many_photos]
  tab = open_with("results", Answers { habits, run_alone: [:office] })
  agree(tab, "Get by with 1 TB of storage")
  expect receipt(tab, "Gesso Easel 16")[5..] == [
    "1 TB of storage +$150",
    "$10 for programming",
    "$65 for video editing",
    "$15 for crunching data",
    "$60 for the family archive",
    "Total $2,599",
  ]

  expect tab.texts(css(".needs li:last-child small")) == [
    "a compromise, in place of “1,030 GB of storage”",
    "for office work, programming, video editing, crunching data, and the family archive",
  ]
}

test "a relaxed need doesn't name its answers if the receipts leave none of them off" {
  habits: List<Habit> = [:office, :coding, :video_editing, :data, :many_photos]
  tab = open_with("results", Answers { habits, run_alone: [:office] })
  agree(tab, "Get by with 32 GB of memory")
  expect tab.texts(css(".needs li:has(.conceded) small"))
    == ["a compromise, in place of “34 GB of memory”"]
}

fn memory_need(tab: BrowserTab) -> List<Text> { tab.texts(css(".need", showing: "of memory")) }

test "two programs that each need all the memory share its upgrade, whichever runs alone" {
  tab = open_with("together", Answers { habits: [:data, :video_editing] })
  unticked: List<Text> =
    each(["Video editing"], ["Crunching data"], ["Video editing", "Crunching data"])
  for program in unticked { tab.click(program) }
  tab.click("Results")
  expect receipt(tab, "Cinder Spark 15")[4..7]
    == ["16 GB of memory +$60", "$30 for video editing", "$30 for crunching data"]
  expect receipt(tab, "Cinder Spark 15").last() == "Total $1,119"
  expect memory_need(tab) == ["16 GB of memory for video editing and crunching data"]
}

test "a game that needs as much memory as the open programs shares its upgrade with them" {
  tab = open_with("results", Answers { habits: [:online_games, :coding, :calls, :web] })
  expect receipt(tab, "Cinder Spark 15") == [
    "Base model $849",
    "16 GB of memory +$60",
    "$5 for email",
    "$5 for video calls",
    "$20 for programming",
    "$30 for online games",
    "Total $909",
  ]

  expect memory_need(tab)
    == ["12 GB of memory for email, video calls, programming, and online games"]
}

test "a game that needs a gigabyte more than the open programs has the upgrade to itself" {
  tab = open_with("results", Answers { habits: [:calls, :coding, :online_games] })
  expect receipt(tab, "Cinder Spark 15")[1..]
    == ["16 GB of memory +$60", "$60 for online games", "Total $909"]
}

test "a game that needs a gigabyte less than the open programs has no share" {
  tab = open_with("results", Answers { habits: [:web, :office, :calls, :coding, :online_games] })
  expect receipt(tab, "Cinder Spark 15")[1..] == [
    "16 GB of memory +$60",
    "$10 for email",
    "$5 for office work",
    "$5 for video calls",
    "$40 for programming",
    "Total $909",
  ]
}

import test_tabs { BrowserTab, css }
import ../rules/answers { Answers }
import ../rules/catalog { catalog }
import ../rules/features { Feature }
import ../rules/habits { Habit }
import ../rules/search { Search }
import ../rules/wishes { needs_from }
import ../saves { Save, open_saved }
import ../visits { agree, answer, go_to, open_with, recommended }
import ../wording { listed }

with test_tabs

fn open_firm_on_350(habits: List<Habit>) -> BrowserTab {
  tab = open_with("results", Answers { habits, budget: 350 })
  tab.click("$350 or less")
  tab
}

test "an offer names the answers that it lets down, in the order of the questions" {
  tab = open_firm_on_350([:modeling, :big_games, :video_editing])
  all_three = "video editing, 3D design, and blockbuster games"
  said: List<Text> = [
    "A top-tier one would finish your heavy jobs sooner. It falls short for {all_three}.",
    "You'd turn down settings that high-end graphics could handle. It falls short for {all_three}.",
    "That's 24 GB short of 32 GB. It's too little for {all_three}, even with nothing else open.",
    "The other 932 GB would go on an external drive, or in the cloud.",
  ]

  expect tab.texts(css(".returning")) == ["Penny Sprout 12 $329"]
  expect tab.texts(css(".offer .terms p")) == said
  tab.click(css(".offer button"))
  expect tab.texts(css(".agreement .terms p")) == said
}

test "memory that's just enough for a program by itself doesn't let it down" {
  tab = open_with("results", Answers { habits: [:tabs, :coding], budget: 550 })
  expect tab.is_visible(
    "That's 6 GB short of 14 GB. It's too little for programming, even with nothing else open."
  )
}

test "a buyer's only answer is named by each concession that lets it down" {
  tab = open_with("results", Answers { habits: [:coding], budget: 300 })
  said = tab.texts(css(".terms p"))
  expect said.any(it => it.ends_with("sooner. It falls short for programming."))
  expect said.any(it => it.contains("short of 10 GB. It's too little for programming,"))
}

test "memory that lets no answer down only slows the busiest hour" {
  tab = open_firm_on_350([:tabs, :calls])
  expect tab.texts(css(".terms p"))
    == ["That's 1 GB short of 9 GB, so it will slow down when you're busiest."]
}

test "a processor that's enough for a later answer doesn't name it" {
  said = "A top-tier one would finish your heavy jobs sooner. It falls short for 3D design."
  tab = open_with("results", Answers { habits: [:modeling], budget: 1100 })
  expect tab.is_visible(said)
  agree(tab, "Settle for a capable processor")
  go_to(tab, "Programs")
  tab.click("Programming")
  tab.back()
  expect tab.texts(css(".agreement .terms p")) == [said]
}

test "a search that was saved earlier keeps its compromise, which names today's answers" {
  tab = open_saved(:last_visit, Save {
    habits: ["tabs", "video_editing", "some_photos", "commute", "full_day", "online_games"],
    budget: 1600,
    agreed: [("graphics", 2, 1)],
  })

  expect recommended(tab) == ["Oakum Tinker 14", "$1,419"]

  said = "You'd turn down settings that dedicated graphics could handle. It falls short for"
  expect tab.texts(css(".agreement .terms p")) == ["{said} video editing and online games."]
  tab.click("Choose differently")
  expect tab.texts(css(".offer .terms p")).has("{said} video editing and online games.")
  agree(tab, "Settle for built-in graphics")
  go_to(tab, "Games")
  tab.click("Not on this laptop")
  tab.back()
  expect tab.texts(css(".agreement .terms p")) == ["{said} video editing."]
}

type TightBudget = u16 where 300 <= it <= 1500

fn needs_more_alone(habit: Habit, feature: Feature, accepted: Int) -> Bool {
  needs_from(Answers { habits: [habit] }).get(feature) is some(needed) and needed > accepted
}

fn expect_named(said: [Text], shown: [Compromise], answers: Answers) {
  concessions = shown.flat_map(it => it.map((feature, given) => (feature, given.accepted)))
  expect said.size == concessions.size
  for at, (feature, accepted) in concessions {
    named = Habit.all.filter(it => said[at].contains(it.phrase))
    if feature is :processor | :graphics | :memory {
      expect named == answers.chosen().filter(it => needs_more_alone(it, feature, accepted))
      expect said[at].contains(listed(named.map(it => Text(it.phrase))))
    } else {
      expect named.is_empty()
    }
  }
}

test "a processor, graphics or memory concession names just the answers that it lets down" (
  habits: List<Habit>,
  budget: TightBudget,
) {
  set_time_limit(120s)
  var answers = Answers { budget }
  for habit in habits { answers.choose(habit) }
  offered = Search(answers).compromises(catalog)
  tab = open_with("results", answers)
  expect_named(tab.texts(css(".offer .terms p")), offered, answers)
  agreed = offered.first() else return
  tab.click(css(".offer:first-child button"))
  expect_named(tab.texts(css(".agreement .terms p")), [agreed], answers)
}

test "a memory compromise that lets down only a game says when the programs outgrow it too" {
  tab = open_with("results", Answers { habits: [:online_games], budget: 850 })
  agree(tab, "Get by with 8 GB of memory")
  for_games =
    "That's 4 GB short of 12 GB. It's too little for online games, even with nothing else open."
  for_both =
    "{for_games} Your programs take 10 GB together, so it will slow down when you're busiest."

  // The tabs and the system take just 8 GB.
  answer(tab, "Programs", "Dozens of tabs")
  expect tab.texts(css(".agreement .terms p")) == [for_games]
  answer(tab, "Programs", "Video calls")
  answer(tab, "Programs", "Docs and spreadsheets")
  expect recommended(tab) == ["Cinder Spark 15", "$849"]
  expect tab.texts(css(".agreement .terms p")) == [for_both]

  is_agreed = each(true, false)
  if not is_agreed { tab.click("Choose differently") }
  said = css(if is_agreed { ".agreement .terms p" } else { ".offer .terms p" }, showing: "12 GB")
  expect tab.texts(said) == [for_both]
  answer(tab, "At once", "Dozens of tabs")
  expect tab.texts(said) == [for_games]
}

test "memory that lets down one of the open programs says no more about them" {
  tab = open_with("results", Answers { habits: [:tabs, :coding, :online_games], budget: 850 })
  expect tab.is_visible(
    "That's 6 GB short of 14 GB. It's too little for programming and online games, even with nothing else open."
  )
}

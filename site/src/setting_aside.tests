// When a change of answers sets aside a compromise that was agreed because nothing fitted. A
// bargain's rules are tested in views/pay_less.tests, and a saved compromise's in state.tests.
import test_tabs { BrowserTab, css }
import ./rules/answers { Answers }
import ./visits {
  agree, answer, answers_changed, move_budget, open_with, recommended, shop_as, slider,
}

with test_tabs

fn filmmaker_with_built_in_graphics() -> BrowserTab {
  tab = shop_as("A filmmaker who wants it all")
  agree(tab, "Settle for built-in graphics")
  tab
}

fn designer_with_a_capable_processor() -> BrowserTab {
  tab = open_with("results", Answers { habits: [:modeling], budget: 1100 })
  agree(tab, "Settle for a capable processor")
  tab
}

test "a compromise outlasts a reload, but not a change to the wish that it relaxed" {
  tab = open_with("results", Answers { habits: [:web, :commute, :large_text], budget: 1000 })
  agree(tab, "Spend $1,349")
  tab.reload()
  expect tab.texts(css(".need small")).last() == "a compromise, in place of “$1,000 or less”"
  move_budget(tab, 900, stay: true)
  expect tab.is_visible(answers_changed)
  tab.type(slider, "1000")
  tab.click("Find my laptop")
  expect tab.texts(css("h1")) == ["No laptop does all of that"]
}

test "a filmmaker who raises the budget isn't left to get by with too little memory" {
  tab = shop_as("A filmmaker who wants it all")
  tab.click(css(".offer:nth-child(4) button"))
  expect tab.texts(css("article h2")) == ["Cinder Dart 14"]
  expect tab.is_visible("Get by with 16 GB of memory")
  move_budget(tab, 2000, stay: true)
  expect tab.is_visible(answers_changed)
  tab.click("Find my laptop")
  expect not tab.is_visible("Get by with 16 GB of memory")
  expect tab.texts(css(".offer:first-child h3")) == ["Carry 3.7 lb"]
}

test "a compromise that lets down a new answer is set aside, until it's agreed to again" {
  tab = filmmaker_with_built_in_graphics()
  answer(tab, "Games", "Online with friends")
  expect tab.texts(css("h1")) == ["No laptop does all of that"] and tab.is_visible(answers_changed)
  agree(tab, "Settle for built-in graphics")
  expect recommended(tab) == ["Oakum Tinker 14", "$1,419"]
  tab.reload()
  expect recommended(tab) == ["Oakum Tinker 14", "$1,419"]
  answer(tab, "Games", "Not on this laptop")
  expect recommended(tab) == ["Oakum Tinker 14", "$1,329"] and not tab.is_visible(answers_changed)

  // An answer that was dropped is new again.
  answer(tab, "Games", "Online with friends")
  expect recommended(tab).is_empty() and tab.is_visible(answers_changed)
}

test "a compromise is set aside even if the answer that it lets down asks for less than the wish" {
  tab = designer_with_a_capable_processor()
  answer(tab, "Programs", "Crunching data")
  expect tab.texts(css("h1")) == ["No laptop does all of that"] and tab.is_visible(answers_changed)
}

test "a compromise outlasts a new answer that asks nothing of the part that it gave up" {
  tab = filmmaker_with_built_in_graphics()
  answer(tab, "Games", "Cozy and classic games")
  expect recommended(tab) == ["Oakum Tinker 14", "$1,419"] and not tab.is_visible(answers_changed)
}

test "a compromise outlasts a new answer that it's just enough for" {
  tab = designer_with_a_capable_processor()
  answer(tab, "Programs", "Programming")
  expect recommended(tab) == ["Cinder Spark 15", "$1,019"] and not tab.is_visible(answers_changed)
}

import json
import test_tabs { BrowserTab, css, open_blank_tab, open_tab, wait }
import ./saves {
  Save, Source, big_light_and_cheap, open_saved, save_elsewhere, saved_text, spending, student,
}
import ./visits { agree, go_to, move_budget, no_longer_suits, shop_as }

with test_tabs

test "a saved compromise that asks for more is set aside, and the answers are kept" {
  habits: List<Text> = each(["tabs"], ["tabs", "flights"])
  raised = Save { habits, has_null_budget: true, agreed: [("memory", 8, 64)] }
  tab = open_saved(each(Source.all), raised)
  expect tab.texts(css(".price")) == ["$329", "$849", "$1,149"]
  expect tab.is_visible(no_longer_suits) and tab.count(css(".agreement")) == 0
  expect saved_text(tab) == Save { habits }.text()
  tab.reload()
  expect not tab.is_visible(no_longer_suits)
}

test "a saved compromise is kept if it's just enough" {
  tab = open_saved(each(Source.all), spending(1349))
  expect tab.texts(css(".agreement h3")) == ["Spend $1,349"] and not tab.is_visible(no_longer_suits)
}

test "a saved compromise that's too little or too much gives way to fresh offers" {
  accepted = each(1348, 1350, 1000, Int.max_value(), Int.min_value())
  tab = open_saved(each(Source.all), spending(accepted))
  expect tab.is_visible(no_longer_suits)
  expect tab.count(css(".clash")) == 1 and tab.count(css(".offer")) == 4
}

test "an offer in a tab that missed a change of answers isn't applied to the new ones" {
  tab = open_saved(:last_visit, big_light_and_cheap)
  richer = Save { ..big_light_and_cheap, budget: 1400 }
  save_elsewhere(tab, richer, is_heard: false)
  agree(tab, "Carry 5.4 lb")
  expect tab.texts(css(".price")) == ["$1,349"] and tab.is_visible(no_longer_suits)
  expect saved_text(tab) == richer.text()
}

test "an offer isn't stretched over an answer that its tab missed, though the wish is the same" {
  tab = open_saved(:last_visit, Save { habits: ["modeling"], budget: 1100 })
  theirs = Save { habits: ["modeling", "data"], budget: 1100 }
  save_elsewhere(tab, theirs, is_heard: false)
  agree(tab, "Settle for a capable processor")
  expect tab.texts(css("h1")) == ["No laptop does all of that"] and tab.is_visible(no_longer_suits)
  expect saved_text(tab) == theirs.text()
}

test "an unsuitable compromise is set aside even if the browser won't save" {
  tab = open_blank_tab()
  save_elsewhere(tab, spending(2000))
  tab.set_storage_full(true)
  tab.visit("/?step=results")
  expect tab.texts(css("h1")) == ["No laptop does all of that"] and tab.is_visible(no_longer_suits)
}

test "whatever was saved, the page shows laptops, or else a clash and an offer" (search: Search) {
  set_time_limit(120s)
  tab = open_blank_tab()
  tab.store(:local, "search", json.encode(search))
  tab.visit("/?step=results")
  is_stuck = tab.count(css(".price")) == 0
  expect (tab.count(css(".clash")) > 0) == is_stuck
  if tab.count(css(".stuck")) > 0 {
    for wish in tab.texts(css(".pill")) {
      if tab.is_checked(wish) { tab.click(wish) }
    }
  }

  expect (tab.count(css(".offer")) > 0) == is_stuck
}

test "an example doesn't inherit a compromise, even one that would suit it" {
  tab = shop_as("A filmmaker who wants it all")
  agree(tab, "Settle for built-in graphics")
  tab.visit("/")
  tab.click("A filmmaker who wants it all")
  expect tab.texts(css("h1")) == ["No laptop does all of that"]
}

test "a buyer who tries an example's compromises can still get their own answers back" {
  tab = open_tab("/")
  tab.click("Programming")
  tab.click("A filmmaker who wants it all")
  agree(tab, "Settle for built-in graphics")
  expect tab.is_visible("Undo")
  tab.click("Choose differently")
  tab.click(css(".offer:nth-child(2) button"))
  tab.click("Undo")
  expect saved_text(tab) == Save { habits: ["coding"] }.text()
}

test "of two saved answers to one question, only the later is paid for" {
  tab = open_saved(each(Source.all), Save { habits: ["office", "some_photos", "many_photos"] })

  // That's 470 GB. With the snapshots too it would be 520 GB, and need the 1 TB drive.
  expect tab.texts(css("article:first-child .entry"))
    == ["Base model $399", "512 GB of storage +$50", "Total $449"]
  save_elsewhere(tab, Save { habits: ["many_photos", "some_photos"] })
  expect tab.texts(css(".need")) == ["110 GB of storage for your snapshots"]
}

test "any saved habits need just what they would if they'd been clicked in turn" (
  habits: List<Habit>,
) {
  set_time_limit(120s)
  var clicked = Answers {}
  for habit in habits { clicked.choose(habit) }
  tab = open_tab("/?step=photos")
  tab.store(:local, "search", json.encode(Search(clicked)))
  expected = tab.texts(css(".need"))
  tab.store(:local, "search", json.encode(Search(Answers { habits })))
  expect tab.texts(css(".need")) == expected
}

const replacers: List<Text> = [
  "Start over",
  "A student",
  "A photographer",
  "A filmmaker who wants it all",
]

test "however a buyer looks around, and for however long, Undo brings back their own search" {
  set_time_limit(120s)
  tab = open_saved(:last_visit, spending(1349))
  own = saved_text(tab)
  (first, second) = (each(replacers), each(replacers))
  for (button, pause) in [(first, 1s), (second, 1h), (first, 1h)] {
    go_to(tab, "Programs")
    if tab.is_enabled(button) { tab.click(button) }
    wait(pause)
  }

  tab.click("Undo")
  expect saved_text(tab) == own
}

test "an example that the buyer has changed, or chosen to keep, is their own search" {
  tab = open_tab("/")
  tab.click("3D design")
  tab.click("A student")
  tab.back()
  tab.click(each("Programming", "Dismiss"))
  own = saved_text(tab)
  tab.click("Start over")
  tab.click("Undo")
  expect saved_text(tab) == own
}

test "Undo doesn't erase answers from another tab that this one missed" {
  tab = open_tab("/")
  tab.click("3D design")
  tab.click("Start over")
  save_elsewhere(tab, Save { habits: ["coding"] }, is_heard: false)
  tab.click("Undo")
  expect tab.is_checked("Programming") and not tab.is_checked("3D design")
  expect tab.is_visible("Your search has changed in another tab, so we've left it as it is.")
}

test "Undo brings back answers from another tab that this one missed before starting over" {
  tab = open_tab("/")
  tab.click("3D design")
  save_elsewhere(tab, Save { habits: ["modeling", "coding"] }, is_heard: false)
  tab.click("Start over")
  tab.click("Undo")
  expect tab.is_checked("Programming") and tab.is_checked("3D design")
}

// Presses a control and then any Undo. Another tab saves before the press at `moment`.
fn saved_after(step: Str, control: Str, moment: Int, is_heard: Bool) -> Text? {
  tab = open_blank_tab(browser: if is_heard { "awake" } else { "asleep" })
  save_elsewhere(tab, spending(1349))
  tab.visit("/?step={step}")
  theirs = Save { habits: ["coding"] }
  for at, button in [control, "Undo"] {
    if at == moment { save_elsewhere(tab, theirs, is_heard: is_heard) }
    if tab.is_visible(button) { tab.click(button) }
  }

  saved_text(tab)
}

test "no control loses another tab's answer, whether or not this tab has heard of it" {
  (step, control) = each(
    ("programs", "Start over"),
    ("programs", "A student"),
    ("programs", "Video calls"),
    ("travel", "Desk to sofa"),
    ("results", "Choose differently"),
  )

  moment = each(0, 1)
  missed = saved_after(step, control, moment, false) else ""
  expect missed.contains("coding") and missed == saved_after(step, control, moment, true)
}

test "a search that was saved without its firm wishes, or its programs that run alone, still loads" {
  left_out: List<Text> = each(["firm"], ["run_alone"], ["firm", "run_alone"])
  bargain = Save { ..student, agreed: [("weight", 35, 36)], bargain_on: "weight" }
  (save, terms) = each((spending(1349), "Spend $1,349"), (bargain, "Carry 3.6 lb"))
  tab = open_saved(each(Source.all), Save { ..save, left_out })
  expect tab.texts(css(".agreement h3")) == [terms] and not tab.is_visible(no_longer_suits)
}

test "firm wishes go with their search, and come back with it" {
  tab = open_saved(:last_visit, big_light_and_cheap)
  tab.click("$1,000 or less")
  go_to(tab, "Programs")
  tab.click("A filmmaker who wants it all")
  expect not tab.is_checked("$1,600 or less")
  tab.click("3.5 lb or less")
  tab.click("Undo")
  expect tab.is_checked("$1,000 or less") and not tab.is_checked("3.5 lb or less")
}

// All that a buyer can do to an example without changing its answers.
type Trial = agree_or_take_back | tick | shop_again | start_over

fn try_out(tab: BrowserTab, trial: Trial) {
  go_to(tab, if trial == :shop_again { "Programs" } else { "Results" })
  control = match trial {
    :agree_or_take_back => css(".offer:first-child button, .agreement button")
    :tick => css(".pill:last-child input")
    :shop_again => css("button", text: "A filmmaker who wants it all")
    :start_over => css(".masthead button:not([disabled])")
  }

  if tab.count(control) > 0 { tab.click(control) }
}

test "however a buyer tries out an example, Undo brings back their answers, compromise and ticks" {
  set_time_limit(120s)
  tab = open_saved(:last_visit, big_light_and_cheap)
  tab.click("$1,000 or less")
  agree(tab, "Carry 5.4 lb")
  own = saved_text(tab)
  for trial in [Trial.shop_again, each(Trial.all), each(Trial.all), each(Trial.all)] {
    try_out(tab, trial)
    expect tab.is_visible("Undo")
  }

  tab.click("Undo")
  expect saved_text(tab) == own
}

test "trying out an example doesn't let Undo erase a save that this tab missed" {
  tab = open_tab("/")
  tab.click("3D design")
  try_out(tab, :shop_again)
  (has_agreed, trial) =
    each((false, Trial.tick), (false, Trial.agree_or_take_back), (true, Trial.agree_or_take_back))
  if has_agreed { try_out(tab, :agree_or_take_back) }
  save_elsewhere(tab, Save { habits: ["coding"] }, is_heard: false)
  try_out(tab, trial)
  expect not tab.is_visible("Undo") and (saved_text(tab) else "").contains("coding")
}

type Ending = new_answer | new_budget | reload | other_tab_saves

test "after an example's compromise, Undo still ends with a new answer, a reload or another's save" {
  tab = open_tab("/")
  tab.click("3D design")
  try_out(tab, :shop_again)
  try_out(tab, :agree_or_take_back)
  expect tab.is_visible("Undo")
  match each(Ending.all) {
    :new_answer => {
      go_to(tab, "Programs")
      tab.click("Video calls")
    }
    :new_budget => move_budget(tab, 1650, stay: true)
    :reload => tab.reload()
    :other_tab_saves => open_tab("/?step=results").click("Choose differently")
  }

  expect not tab.is_visible("Undo")
}

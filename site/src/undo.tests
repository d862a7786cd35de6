// Start over and the examples replace the search, and Undo brings back the buyer's own.
import test_tabs { BrowserTab, css, open_blank_tab, open_tab, wait }
import ./saves { Save, big_light_and_cheap, open_saved, save_elsewhere, saved_text, spending }
import ./visits { agree, go_to, move_budget, shop_as }

with test_tabs

// What Undo brings back.

test "starting over clears the answers, and Undo brings them back with their compromise" {
  tab = open_tab("/")
  expect tab.is_disabled("Start over")
  tab.click("A filmmaker who wants it all")
  agree(tab, "Settle for built-in graphics")
  tab.click("Start over")
  expect tab.texts(css(".tally")) == ["20 of 20 laptops fit, from $329"]
  tab.click("Undo")
  expect tab.texts(css(".tally")) == ["1 of 20 laptops fit, from $1,329"]
}

test "an example goes straight to its results, and doesn't cost the buyer their own answers" {
  tab = open_tab("/")
  tab.click("3D design")
  tab.click("A student")
  expect tab.texts(css(".price")) == ["$979", "$999", "$1,149"]
  tab.click("Undo")
  expect tab.texts(css(".price")) == ["$2,149", "$2,449", "$2,599"]
}

test "an example doesn't inherit a compromise, even one that would suit it" {
  tab = shop_as("A filmmaker who wants it all")
  agree(tab, "Settle for built-in graphics")
  tab.visit("/")
  tab.click("A filmmaker who wants it all")
  expect tab.texts(css("h1")) == ["No laptop does all of that"]
}

test "firm wishes go with their search, and come back with it" {
  tab = open_saved(:last_visit, big_light_and_cheap)
  tab.click("$1,000 or less")
  go_to(tab, "Programs")
  tab.click("A filmmaker who wants it all")
  expect not tab.is_checked("$1,600 or less")
  tab.click("3.5 lb or less")
  tab.click("Undo")
  expect tab.is_checked("$1,000 or less") and not tab.is_checked("3.5 lb or less")
}

test "Undo brings back a bargain, even after trying one of an example's" {
  tab = shop_as("A student")
  agree(tab, "Carry 3.6 lb")
  go_to(tab, "Programs")
  tab.click("A student")
  agree(tab, "Plug in after 9 hours")
  tab.click("Undo")
  expect tab.texts(css(".agreement h3, .saved"))
    == ["Carry 3.6 lb", "This saves $300. Without it, the lowest price is $979."]
}

test "an example that the buyer has changed, or chosen to keep, is their own search" {
  tab = open_tab("/")
  tab.click("3D design")
  tab.click("A student")
  tab.back()
  tab.click(each("Programming", "Dismiss"))
  own = saved_text(tab)
  tab.click("Start over")
  tab.click("Undo")
  expect saved_text(tab) == own
}

// What it outlasts.

test "a buyer who looks at a second example can still get their own answers back" {
  tab = open_tab("/")
  tab.click("3D design")
  tab.click("A student")
  tab.back()
  tab.click("A photographer")
  tab.click("Undo")
  expect tab.texts(css(".price")) == ["$2,149", "$2,449", "$2,599"]
}

test "a buyer who takes a minute over an example can still get their own answers back" {
  tab = open_tab("/")
  tab.click("3D design")
  tab.click("A student")
  wait(1m)
  expect tab.is_visible("Undo")
}

test "Undo outlasts a button that leads away from /index.html" {
  tab = open_tab("/index.html")
  tab.click("3D design")
  own = saved_text(tab)
  tab.click(each("A student", "Start over"))
  tab.click("Undo")
  expect saved_text(tab) == own
}

const replacers: List<Text> = [
  "Start over",
  "A student",
  "A photographer",
  "A filmmaker who wants it all",
]

test "however a buyer looks around, and for however long, Undo brings back their own search" {
  set_time_limit(120s)
  tab = open_saved(:last_visit, spending(1349))
  own = saved_text(tab)
  (first, second) = (each(replacers), each(replacers))
  for (button, pause) in [(first, 1s), (second, 1h), (first, 1h)] {
    go_to(tab, "Programs")
    if tab.is_enabled(button) { tab.click(button) }
    wait(pause)
  }

  tab.click("Undo")
  expect saved_text(tab) == own
}

test "a buyer who tries an example's compromises can still get their own answers back" {
  tab = open_tab("/")
  tab.click("Programming")
  tab.click("A filmmaker who wants it all")
  agree(tab, "Settle for built-in graphics")
  expect tab.is_visible("Undo")
  tab.click("Choose differently")
  tab.click(css(".offer:nth-child(2) button"))
  tab.click("Undo")
  expect saved_text(tab) == Save { habits: ["coding"] }.text()
}

// All that a buyer can do to an example without changing its answers.
type Trial = agree_or_take_back | tick | shop_again | start_over

fn try_out(tab: BrowserTab, trial: Trial) {
  go_to(tab, if trial == :shop_again { "Programs" } else { "Results" })
  control = match trial {
    :agree_or_take_back => css(".offer:first-child button, .agreement button")
    :tick => css(".pill:last-child input")
    :shop_again => css("button", text: "A filmmaker who wants it all")
    :start_over => css(".masthead button:not([disabled])")
  }

  if tab.count(control) > 0 { tab.click(control) }
}

test "however a buyer tries out an example, Undo brings back their answers, compromise and ticks" {
  set_time_limit(120s)
  tab = open_saved(:last_visit, big_light_and_cheap)
  tab.click("$1,000 or less")
  agree(tab, "Carry 5.4 lb")
  own = saved_text(tab)
  for trial in [Trial.shop_again, each(Trial.all), each(Trial.all), each(Trial.all)] {
    try_out(tab, trial)
    expect tab.is_visible("Undo")
  }

  tab.click("Undo")
  expect saved_text(tab) == own
}

// What ends it, so that it never erases a newer answer.

test "Undo is withdrawn once it would erase a new answer, from this tab or another" {
  tab = open_tab("/")
  other = if each(true, false) { open_tab("/") } else { tab }
  tab.click("Programming")
  tab.click("Start over")
  expect tab.is_visible("Undo")
  other.click("Video calls")
  expect not tab.is_visible("Undo")
}

type Ending = new_answer | new_budget | reload | other_tab_saves

test "after an example's compromise, Undo still ends with a new answer, a reload or another's save" {
  tab = open_tab("/")
  tab.click("3D design")
  try_out(tab, :shop_again)
  try_out(tab, :agree_or_take_back)
  expect tab.is_visible("Undo")
  match each(Ending.all) {
    :new_answer => {
      go_to(tab, "Programs")
      tab.click("Video calls")
    }
    :new_budget => move_budget(tab, 1650, stay: true)
    :reload => tab.reload()
    :other_tab_saves => open_tab("/?step=results").click("Choose differently")
  }

  expect not tab.is_visible("Undo")
}

test "Undo doesn't erase answers from another tab that this one missed" {
  tab = open_tab("/")
  tab.click("3D design")
  tab.click("Start over")
  save_elsewhere(tab, Save { habits: ["coding"] }, is_heard: false)
  tab.click("Undo")
  expect tab.is_checked("Programming") and not tab.is_checked("3D design")
  expect tab.is_visible("Your search has changed in another tab, so we've left it as it is.")
}

test "Undo brings back answers from another tab that this one missed before starting over" {
  tab = open_tab("/")
  tab.click("3D design")
  save_elsewhere(tab, Save { habits: ["modeling", "coding"] }, is_heard: false)
  tab.click("Start over")
  tab.click("Undo")
  expect tab.is_checked("Programming") and tab.is_checked("3D design")
}

test "trying out an example doesn't let Undo erase a save that this tab missed" {
  tab = open_tab("/")
  tab.click("3D design")
  try_out(tab, :shop_again)
  (has_agreed, trial) =
    each((false, Trial.tick), (false, Trial.agree_or_take_back), (true, Trial.agree_or_take_back))
  if has_agreed { try_out(tab, :agree_or_take_back) }
  save_elsewhere(tab, Save { habits: ["coding"] }, is_heard: false)
  try_out(tab, trial)
  expect not tab.is_visible("Undo") and (saved_text(tab) else "").contains("coding")
}

// Presses a control and then any Undo. Another tab saves before the press at `moment`.
fn saved_after(step: Str, control: Str, moment: Int, is_heard: Bool) -> Text? {
  tab = open_blank_tab(browser: if is_heard { "awake" } else { "asleep" })
  save_elsewhere(tab, spending(1349))
  tab.visit("/?step={step}")
  theirs = Save { habits: ["coding"] }
  for at, button in [control, "Undo"] {
    if at == moment { save_elsewhere(tab, theirs, is_heard: is_heard) }
    if tab.is_visible(button) { tab.click(button) }
  }

  saved_text(tab)
}

test "no control loses another tab's answer, whether or not this tab has heard of it" {
  (step, control) = each(
    ("programs", "Start over"),
    ("programs", "A student"),
    ("programs", "Video calls"),
    ("travel", "Desk to sofa"),
    ("results", "Choose differently"),
  )

  moment = each(0, 1)
  missed = saved_after(step, control, moment, false) else ""
  expect missed.contains("coding") and missed == saved_after(step, control, moment, true)
}

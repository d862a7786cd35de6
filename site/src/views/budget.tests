import test_tabs { BrowserTab, css }
import ../rules/answers { Answers }
import ../rules/builds { all_builds }
import ../rules/catalog { catalog }
import ../saves { saved_text }
import ../visits { agree, go_to, open_phone, open_with, slider }

expect catalog.flat_map(all_builds).all(it => it.price() < slider_end)

test "the chart has the prices with upgrades, and dims those that are over budget" with test_tabs {
  tab = open_with("budget", Answers { habits: [:many_photos, :sketching] })
  expect tab.texts(css(".amount")) == ["No limit"]
  expect tab.texts(css(".budget .name"))
    == ["Penny Flip 13 $649", "Gesso Sketch 14 $1,139", "Gesso Easel 16 $1,849"]
  tab.type(slider, "900")
  expect tab.texts(css(".amount")) == ["$900"]
  expect tab.texts(css(".over b")) == ["$1,139", "$1,849"]
  expect tab.texts(css(".tally")) == ["1 of 20 laptops fit, from $649"]

  // The Sketch's $90 upgrade is a fiftieth of the chart, and the budget is a fifth.
  expect tab.attribute(css("li:nth-child(2) .extra"), "style") == "width: 2%;"
  expect tab.attribute(css("li:nth-child(2) .limit"), "style") == "left: 20%;"
}

test "the far end of the slider lifts the limit" with test_tabs {
  tab = open_with("budget", Answers { budget: 500 })
  expect tab.texts(css(".need strong")) == ["$500 or less"]
  tab.type(slider, "4500")
  expect tab.texts(css(".amount")) == ["No limit"] and tab.count(css(".need")) == 0
}

test "it says so when money isn't the trouble" with test_tabs {
  tab = open_with("budget", Answers { habits: [:flights, :large_text] })
  expect tab.has_text(css(".budget"), "No laptop meets your other needs at any price.")
}

test "a laptop whose upgrade takes it over the budget is dimmed" with test_tabs {
  tab = open_with("budget", Answers { habits: [:many_photos, :sketching], budget: 600 })
  expect tab.texts(css(".over b")) == ["$649", "$1,139", "$1,849"]

  // The Flip's base price of $579 is 12.87% of the chart.
  expect (tab.attribute(css("li:first-child .base"), "style") else "").starts_with("width: 12.86")
}

test "the chart has the laptops that a compromise brought back" with test_tabs {
  tab = open_with("results", Answers { habits: [:flights, :large_text] })
  agree(tab, "Carry 2.9 lb")
  tab.visit("/?step=budget")
  expect tab.texts(css(".budget .name")) == ["Aloft Heron 16 $1,349"]
}

// The budget is the student's $1,200, and Undo would bring back "Programming".
fn open_students_budget() -> BrowserTab {
  tab = open_phone()
  tab.click("Programming")
  tab.click("A student")
  go_to(tab, "Budget")
  tab
}

test "a swipe that starts on the slider's track only scrolls the page" with test_tabs {
  tab = open_students_budget()
  track = tab.bounding_box(slider)
  tab.finger_down(slider, track.width * 0.8, track.height / 2.0)
  tab.finger_move(slider, track.width * 0.8, track.height / 2.0 - 200.0)
  tab.finger_up()
  expect tab.bounding_box(slider).y < track.y - 100.0
  expect tab.texts(css(".amount")) == ["$1,200"] and tab.value(slider) == "1200"
  tab.click("Undo")
  go_to(tab, "Programs")
  expect tab.is_checked("Programming") and not tab.is_checked("Dozens of tabs")
}

// Where the middle of the 16 px thumb is, for a budget.
fn thumb_at(budget: Int, width: F64) -> F64 { 8.0 + (width - 16.0) * percent(budget) / 100.0 }

test "the budget follows a finger that drags the thumb, and that ends Undo" with test_tabs {
  tab = open_students_budget()
  track = tab.bounding_box(slider)
  tab.finger_down(slider, thumb_at(1200, track.width), track.height / 2.0)
  tab.finger_move(slider, thumb_at(2000, track.width), track.height / 2.0)
  expect tab.texts(css(".amount")) == ["$2,000"] and not tab.is_visible("Undo")

  // A drag may wander off the track, and come back to near where it began.
  tab.finger_move(slider, thumb_at(1250, track.width), -60.0)
  tab.finger_up()
  expect tab.texts(css(".amount")) == ["$1,250"] and tab.bounding_box(slider) == track
}

test "a swipe from the slider that scrolls changes nothing, whatever its start or its slant"
    with test_tabs {
  set_time_limit(120s)
  tab = open_students_budget()
  saved = saved_text(tab)
  track = tab.bounding_box(slider)
  thumb = thumb_at(1200, track.width)
  (x, y) = (each(2.0, thumb - 6.0, thumb, thumb + 6.0, track.width - 2.0), track.height / 2.0)
  inward = if x < track.width / 2.0 { 1.0 } else { -1.0 }

  // Each swipe turns once, and these are how far across and up it has gone by then and at its end.
  for (turn, end) in [
    ((0.0, 20.0), (0.0, 120.0)),
    ((40.0, 60.0), (80.0, 120.0)),
    ((58.0, 60.0), (116.0, 120.0)),
    ((8.0, 0.0), (8.0, 120.0)),
    ((0.0, 60.0), (150.0, 60.0)),
  ] {
    tab.finger_down(slider, x, y)
    for (across, up) in [turn, end] { tab.finger_move(slider, x + inward * across, y - up) }
    tab.finger_up()
    expect tab.bounding_box(slider).y < track.y
    expect saved_text(tab) == saved and tab.is_visible("Undo")
    expect tab.value(slider) == "1200"
    tab.scroll_by(css("main"), 0.0, -1000.0)
  }
}

test "a swipe at just 45 degrees either scrolls or sets the budget, and never both" with test_tabs {
  tab = open_students_budget()
  track = tab.bounding_box(slider)
  (x, y) = (thumb_at(1200, track.width), track.height / 2.0)
  tab.finger_down(slider, x, y)
  tab.finger_move(slider, x + 120.0, y - 120.0)
  tab.finger_up()
  has_scrolled = tab.bounding_box(slider).y < track.y
  expect tab.texts(css(".amount")) == [if has_scrolled { "$1,200" } else { "$3,000" }]
  expect tab.is_visible("Undo") == has_scrolled
}

test "a short, slanting drag sets the budget as the finger lifts" with test_tabs {
  tab = open_students_budget()
  track = tab.bounding_box(slider)
  tab.finger_down(slider, thumb_at(1200, track.width), track.height / 2.0)
  tab.finger_move(slider, thumb_at(1500, track.width), track.height / 2.0 - 8.0)
  tab.finger_up()
  expect tab.texts(css(".amount")) == ["$1,500"] and not tab.is_visible("Undo")
}

type TouchEnd = tapped | scrolled | interrupted

test "a tap on the track does nothing, and the mouse and keys work after any touch" with test_tabs {
  tab = open_students_budget()
  track = tab.bounding_box(slider)
  (x, y) = (thumb_at(3000, track.width), track.height / 2.0)
  ending = each(TouchEnd.all)
  tab.finger_down(slider, x, y)
  if ending == :scrolled { tab.finger_move(slider, x, y - 60.0) }
  if ending == :interrupted { tab.cancel_touch() } else { tab.finger_up() }
  expect tab.value(slider) == "1200" and tab.is_visible("Undo")
  if each(true, false) {
    tab.press_in(slider, "right")
    expect tab.texts(css(".amount")) == ["$1,250"]
  } else {
    tab.point_at(slider, x, y)
    tab.pointer_down()
    expect tab.texts(css(".amount")) == ["$3,000"]
  }
}

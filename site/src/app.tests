// The steps and their addresses, and what has to hold on every screen.
import test_tabs { css, open_tab, wait }
import ./rules/habits { Habit }
import ./saves { saved_text }
import ./visits { agree, go_to, open_phone, open_with, shop_as }

with test_tabs

test "the questions come in order, and answers outlast Back and a reload" {
  tab = open_tab("/")
  expect tab.is_visible("Skip")
  tab.click("Video calls")
  tab.click("Programming")
  tab.click("Next")
  expect tab.texts(css("h1")) == ["Which are open at the same time?"] and tab.is_focused(css("h1"))
  tab.back()
  tab.reload()
  expect tab.is_checked("Video calls") and tab.is_checked("Programming")
  tab.click("Programming")
  expect tab.is_checked("Video calls") and not tab.is_checked("Programming")
}

test "whatever is ticked on any screen is still there after leaving it, and after a reload" {
  step = each(Step.all)
  tab = open_with(step.name, Answers { habits: [:tabs, :calls, :flights, :large_text] })
  if tab.count(css("main label:first-of-type input")) == 0 {
    expect step is :budget | :catalog
    return
  }

  untouched = tab.screen()
  tab.click(css("main label:first-of-type input"))
  ticked = tab.screen()
  expect ticked != untouched
  tab.click("Catalog")
  tab.back()
  expect tab.screen() == ticked
  tab.reload()
  expect tab.screen() == ticked
}

test "a question with one answer keeps only the latest" {
  tab = open_tab("/?step=travel")
  tab.click("Around the world")
  tab.click("Desk to sofa")
  tab.reload()
  expect tab.is_checked("Desk to sofa") and not tab.is_checked("Around the world")
}

test "an address with an unknown step opens the first question" {
  expect open_tab("/?step=nonsense").texts(css("h1")) == ["What do you do all day?"]
}

test "the page opens at /index.html, with its step and the saved search" {
  tab = open_tab("/index.html")
  expect tab.texts(css("h1")) == ["What do you do all day?"]
  tab.click("Video calls")
  tab.click("Next")
  expect tab.texts(css("h1")) == ["Do you play games?"]
  tab.visit("/index.html")
  tab.click("A student")
  tab.visit("/index.html?step=results")
  expect tab.texts(css("article:first-child :is(h2, .price)")) == ["Oakum Tinker 14", "$979"]
}

test "an unknown address says so, and links to the first question with the answers kept" {
  tab = shop_as("A student")
  tab.visit("/nowhere")
  expect tab.is_visible("There's nothing at this address.")
  tab.click("Go to the first question")
  expect tab.texts(css("h1")) == ["What do you do all day?"] and tab.is_checked("Dozens of tabs")
}

test "every step shows the same at /index.html as at /" {
  query = each(["", "?step=nonsense"] + Step.all.map(it => "?step={it.name}"))
  tab = open_with("programs", Answers { habits: [:tabs, :calls, :flights], budget: 900 })
  tab.visit("/{query}")
  usual = (tab.title(), tab.texts(css("body")))
  tab.visit("/index.html{query}")
  expect (tab.title(), tab.texts(css("body"))) == usual
}

test "every unknown address has a way to the first question" {
  path = each("/results", "/a/b/", "/a/index.html", "/index.htm", "/index.html/more", "/caf%C3%A9")
  tab = open_tab("{path}{each("", "?step=results")}")
  expect tab.texts(css("h1")) == ["There's nothing at this address."]
  tab.click(css("main a"))
  expect tab.address() == "/" and tab.texts(css("h1")) == ["What do you do all day?"]
}

test "clicking about at random breaks nothing" {
  set_time_limit(120s)
  open_tab("/").run_random_steps(100)
}

test "every screen fits a phone, even for a buyer who asks for everything" {
  set_time_limit(120s)
  var greedy = Answers { budget: 500 }
  for habit in Habit.all { greedy.choose(habit) }
  tab = open_with("programs", greedy)
  tab.resize(360, 740)
  for step in Step.all {
    tab.visit("/?step={step.name}")
    expect tab.count(css("h1")) == 1 and not tab.overflows_horizontally(css("html"))
  }

  // Agreeing from far down the page has to bring the buyer back up to the result.
  tab.visit("/?step=results")
  tab.click(css(".offer:last-child button"))
  expect tab.bounding_box(css("h1")).y > 0.0 and not tab.overflows_horizontally(css("html"))
}

test "on a phone, a notice doesn't cover the way to the next question" {
  tab = open_tab("/")
  tab.resize(each(360, 600), 740)
  tab.click("Video calls")
  tab.click("Start over")
  wait(1s)
  expect not tab.bounding_box(css(".toast")).overlaps(tab.bounding_box(css(".onward")))
}

test "a swipe from any control on any screen leaves the answers, the compromise and Undo alone" {
  set_time_limit(120s)
  tab = open_phone()
  tab.click("Programming")
  tab.click("A filmmaker who wants it all")
  agree(tab, "Settle for built-in graphics")
  go_to(tab, each(Step.all).label)
  saved = saved_text(tab)
  (page, controls) = (css("html"), css("input, select, button"))
  for at in 0..tab.bounding_boxes(controls).size {
    tab.scroll_by(page, 0.0, tab.bounding_boxes(controls)[at].y - 300.0)
    control = tab.bounding_boxes(controls)[at]
    x = control.x + control.width * 0.8
    y = control.y + control.height / 2.0 - tab.bounding_box(page).y
    tab.finger_down(page, x, y)
    tab.finger_move(page, x, if control.y < 100.0 { y + 60.0 } else { y - 60.0 })
    tab.finger_up()
    expect saved_text(tab) == saved and tab.is_visible("Undo")
  }
}

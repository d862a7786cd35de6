import test_tabs { css }
import ../rules/answers { Answers }
import ../rules/builds { all_builds }
import ../rules/catalog { catalog }
import ./visits { open_with }

expect catalog.flat_map(all_builds).all(it => it.price() < slider_end)

test "the chart has the prices with upgrades, and dims those that are over budget" with test_tabs {
  tab = open_with("budget", Answers { habits: [:many_photos, :sketching] })
  expect tab.texts(css(".amount")) == ["No limit"]
  expect tab.texts(css(".budget .name"))
    == ["Penny Flip 13 $649", "Gesso Sketch 14 $1,139", "Gesso Easel 16 $1,849"]
  tab.type("Most you'd spend", "900")
  expect tab.texts(css(".amount")) == ["$900"]
  expect tab.texts(css(".over b")) == ["$1,139", "$1,849"]
  expect tab.texts(css(".tally")) == ["1 of 20 laptops fit, from $649"]

  // The Sketch's $90 upgrade is a fiftieth of the chart, and the budget is a fifth.
  expect tab.attribute(css("li:nth-child(2) .extra"), "style") == "width: 2%;"
  expect tab.attribute(css("li:nth-child(2) .limit"), "style") == "left: 20%;"
}

test "the far end of the slider lifts the limit" with test_tabs {
  tab = open_with("budget", Answers { budget: 500 })
  expect tab.texts(css(".need strong")) == ["$500 or less"]
  tab.type("Most you'd spend", "4500")
  expect tab.texts(css(".amount")) == ["No limit"] and tab.count(css(".need")) == 0
}

test "it says so when money isn't the trouble" with test_tabs {
  tab = open_with("budget", Answers { habits: [:flights, :large_text] })
  expect tab.has_text(css(".budget"), "No laptop meets your other needs at any price.")
}

test "a laptop whose upgrade takes it over the budget is dimmed" with test_tabs {
  tab = open_with("budget", Answers { habits: [:many_photos, :sketching], budget: 600 })
  expect tab.texts(css(".over b")) == ["$649", "$1,139", "$1,849"]

  // The Flip's base price of $579 is 12.87% of the chart.
  expect (tab.attribute(css("li:first-child .base"), "style") else "").starts_with("width: 12.86")
}

test "the chart has the laptops that a compromise brought back" with test_tabs {
  tab = open_with("results", Answers { habits: [:flights, :large_text] })
  tab.click("I can live with this: Carry 2.9 lb")
  tab.visit("/?step=budget")
  expect tab.texts(css(".budget .name")) == ["Aloft Heron 16 $1,349"]
}

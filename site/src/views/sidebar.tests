import test_tabs { css, open_tab }
import ../rules/answers { Answers }
import ../visits { open_with }

with test_tabs

test "each answer adds to the needs, and closes the laptops that can't meet them" {
  tab = open_tab("/")
  expect tab.texts(css(".tally")) == ["20 of 20 laptops fit, from $329"]
  expect tab.count(css(".need")) == 0 and tab.count(css(".closed")) == 0
  tab.click("3D design")
  tab.click("Dozens of tabs")
  expect tab.texts(css(".need strong"))
    == ["Top-tier processor", "Dedicated graphics", "24 GB of memory", "160 GB of storage"]
  expect tab.texts(css(".need small"))[2] == "for dozens of tabs and 3D design"

  // The Anvil is $1,899, and $250 more with graphics. The three that fit are last on the shelf.
  expect tab.texts(css(".tally")) == ["3 of 20 laptops fit, from $2,149"]
  expect tab.count(css(".closed")) == 17
  expect tab.count(css(".closed:nth-child(18), .closed:nth-child(19), .closed:last-child")) == 0
}

test "a buyer who has ruled everything out is told to go on" {
  tab = open_with("screen", Answers { habits: [:flights, :large_text] })
  expect tab.has_text(css(".tally"), "0 of 20 laptops fit. Keep going")
  expect tab.count(css(".closed")) == 20
}

import test_tabs { css, open_tab }
import ../rules/answers { Answers }
import ../visits { open_with }

with test_tabs

test "a program that runs alone leaves the desktop, but still has to fit by itself" {
  tab = open_with("together", Answers { habits: [:tabs, :calls, :video_editing, :small_games] })
  expect tab.texts(css("figcaption strong")) == ["21 GB of memory"]
  expect tab.count(css(".blocks i")) == 21
  expect not tab.has_text(css("figcaption"), "You still need")
  tab.click("Video editing")
  expect tab.texts(css(".window .name")) == ["The system", "Dozens of tabs", "Video calls"]
  expect tab.count(css(".blocks i")) == 9
  expect tab.has_text(
    css("figcaption"),
    "take 9 GB of memory. You still need 16 GB for video editing.",
  )
  expect tab.texts(css(".need strong")).has("16 GB of memory")
}

test "the question is passed over until there are two programs to ask about" {
  tab = open_tab("/")
  tab.click("Video calls")
  tab.click("Next")
  expect tab.address() == "/?step=games"
  tab.click("Back")
  tab.click("Programming")
  tab.click("Next")
  expect tab.address() == "/?step=together"
}

test "with no programs, it says where to pick some" {
  tab = open_tab("/?step=together")
  tab.click("Pick some")
  expect tab.is_visible("What do you do all day?")
}

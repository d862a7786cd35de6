import test_tabs { css, open_tab }

with test_tabs

test "the questions come in order, and answers outlast Back and a reload" {
  tab = open_tab("/")
  expect tab.is_visible("Skip")
  tab.click("Video calls")
  tab.click("Programming")
  tab.click("Next")
  expect tab.texts(css("h1")) == ["Which are open at the same time?"] and tab.is_focused(css("h1"))
  tab.back()
  tab.reload()
  expect tab.is_checked("Video calls") and tab.is_checked("Programming")
  tab.click("Programming")
  expect tab.is_checked("Video calls") and not tab.is_checked("Programming")
}

test "a question with one answer keeps only the latest" {
  tab = open_tab("/?step=travel")
  tab.click("Around the world")
  tab.click("Desk to sofa")
  tab.reload()
  expect tab.is_checked("Desk to sofa") and not tab.is_checked("Around the world")
}

test "an address with an unknown step opens the first question" {
  expect open_tab("/?step=nonsense").texts(css("h1")) == ["What do you do all day?"]
}

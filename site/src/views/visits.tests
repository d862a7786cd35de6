// What the page tests share.
import json
import test_tabs { BrowserTab, open_blank_tab, open_tab, role }
import ../rules/answers { Answers }
import ../rules/search { Search }

// Opens a step as a buyer who has already given these answers.
pub fn open_with(step: Str, answers: Answers) -> BrowserTab {
  tab = open_tab("/?step={step}")
  tab.store(:local, "search", json.encode(Search(answers)))
  tab.reload()
  tab
}

pub fn open_phone() -> BrowserTab {
  tab = open_blank_tab()
  tab.add_touch_screen()
  tab.resize(390, 740)
  tab.visit("/")
  tab
}

pub fn answer(tab: BrowserTab, step: Str, label: Str) {
  tab.click(role(:link, step))
  tab.click(label)
  tab.click(role(:link, "Results"))
}

// What the page tests share: ways to arrive, to get about and to read the page.
import json
import test_tabs { BrowserTab, css, open_blank_tab, open_tab, role }
import ./rules/answers { Answers }
import ./rules/search { Search }

// A compromise is set aside with the first of these after a change of answers in this tab, and
// otherwise with the second.
pub const answers_changed = "Your answers changed, so we've set your compromise aside."
pub const no_longer_suits = "Your compromise no longer suits your answers, so we've set it aside."

pub const slider = "Most you'd spend"

// Opens a step as a buyer who has already given these answers.
pub fn open_with(step: Str, answers: Answers) -> BrowserTab {
  tab = open_tab("/?step={step}")
  tab.store(:local, "search", json.encode(Search(answers)))
  tab.reload()
  tab
}

pub fn open_phone() -> BrowserTab {
  tab = open_blank_tab()
  tab.add_touch_screen()
  tab.resize(390, 740)
  tab.visit("/")
  tab
}

pub fn shop_as(example: Str) -> BrowserTab {
  tab = open_tab("/")
  tab.click(example)
  tab
}

pub fn go_to(tab: BrowserTab, step: Str) { tab.click(role(:link, step)) }

// Ticks or unticks an answer on its step, and goes on to the results.
pub fn answer(tab: BrowserTab, step: Str, label: Str) {
  go_to(tab, step)
  tab.click(label)
  go_to(tab, "Results")
}

// Moves the slider, and goes on to the results unless it's told to stay.
pub fn move_budget(tab: BrowserTab, dollars: Int, stay: Bool = false) {
  go_to(tab, "Budget")
  tab.type(slider, "{dollars}")
  if not stay { go_to(tab, "Results") }
}

// Presses the button of the offer or the bargain that has these terms.
pub fn agree(tab: BrowserTab, terms: Str) { tab.click("I can live with this: {terms}") }

// Returns each recommended laptop's name, and then its price.
pub fn recommended(tab: BrowserTab) -> List<Text> { tab.texts(css("article h2, article .price")) }

// Returns what the catalog says of this laptop.
pub fn verdict_on(tab: BrowserTab, name: Str) -> Text {
  cells = tab.texts(css("td strong, .verdict"))
  cells[(cells.find(name) else panic("there's no such laptop")) + 1]
}

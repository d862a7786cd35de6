// Saved searches for the page tests. Their text is written here, from plain strings and without the
// page's encoder, so that it can stand for an old or a damaged save, and won't follow a renaming.
import test_tabs { BrowserTab, open_blank_tab }

// Each concession is a feature, the figure that was wished for, and the one that was accepted.
pub data Save {
  habits: List<Text>,
  budget: Int? = none,
  agreed: List<(Text, Int, Int)> = [],
  bargain_on: Text? = none,
  // With these two at their defaults, the text is just what the page would write today.
  left_out: List<Text> = [],
  has_null_budget: Bool = false,
}

pub fn Save.text(self) -> Text {
  budget = if @has_null_budget { some("null") } else { @budget.map(it => "{it}") }
  answers = @object([
    ("habits", array(@habits.map(it => "\"{it}\""))),
    ("run_alone", "[]"),
    ("budget", budget),
  ])

  concessions = @agreed.map(((feature, wished, accepted)) => {
    "[\"{feature}\",\{\"wished\":{wished},\"accepted\":{accepted}}]"
  })

  @object([
    ("answers", answers),
    ("agreed", array(concessions)),
    ("firm", "[]"),
    ("bargain_on", @bargain_on.map(it => "\"{it}\"")),
  ])
}

fn Save.object(self, fields: [(Text, Text?)]) -> Text {
  kept = fields.filter(((name, _)) => not @left_out.has(name))
  "\{{kept.filter_map(((name, value)) => value.map(it => "\"{name}\":{it}")).join(",")}}"
}

fn array(items: [Text]) -> Text { "[{items.join(",")}]" }

test "a save's text has the fields that it's given" {
  bargain = Save { habits: ["tabs"], budget: 900, agreed: [("memory", 8, 7)], bargain_on: "memory" }
  expect bargain.text()
    == `{"answers":{"habits":["tabs"],"run_alone":[],"budget":900},`
      + `"agreed":[["memory",{"wished":8,"accepted":7}]],"firm":[],"bargain_on":"memory"}`
  expect Save { habits: [], left_out: ["run_alone", "firm"], has_null_budget: true }.text()
    == `{"answers":{"habits":[],"budget":null},"agreed":[]}`
}

// Nothing fits this buyer for less than $1,349.
pub const big_light_and_cheap = Save { habits: ["commute", "large_text"], budget: 1000 }

pub fn spending(accepted: Int) -> Save {
  Save { ..big_light_and_cheap, agreed: [("price", 1000, accepted)] }
}

// These are the answers of the example "A student".
pub const student = Save {
  habits: ["tabs", "office", "calls", "some_photos", "commute", "full_day"],
  budget: 1200,
}

pub fn saved_text(tab: BrowserTab) -> Text? { tab.stored(:local, "search") }

// Saves as another tab would. Unless it `is_heard`, this tab goes on showing what it had.
pub fn save_elsewhere(tab: BrowserTab, save: Save, is_heard: Bool = true) {
  tab.store(:local, "search", save.text(), is_heard: is_heard)
}

pub type Source = last_visit | other_tab

// Opens the results, for a search that was saved either before they opened or just after.
pub fn open_saved(source: Source, save: Save) -> BrowserTab {
  tab = open_blank_tab()
  if source == :other_tab { tab.visit("/?step=results") }
  save_elsewhere(tab, save)
  if source == :last_visit { tab.visit("/?step=results") }
  tab
}

// Loading a saved search, and hearing of one from another tab.
import json
import test_tabs { css, open_blank_tab, open_tab }
import ./saves {
  Save, Source, big_light_and_cheap, open_saved, save_elsewhere, saved_text, spending, student,
}
import ./visits { agree, no_longer_suits }

with test_tabs

test "a saved compromise that asks for more is set aside, and the answers are kept" {
  habits: List<Text> = each(["tabs"], ["tabs", "flights"])
  raised = Save { habits, has_null_budget: true, agreed: [("memory", 8, 64)] }
  tab = open_saved(each(Source.all), raised)
  expect tab.texts(css(".price")) == ["$329", "$849", "$1,149"]
  expect tab.is_visible(no_longer_suits) and tab.count(css(".agreement")) == 0
  expect saved_text(tab) == Save { habits }.text()
  tab.reload()
  expect not tab.is_visible(no_longer_suits)
}

test "a saved compromise is kept if it's just enough" {
  tab = open_saved(each(Source.all), spending(1349))
  expect tab.texts(css(".agreement h3")) == ["Spend $1,349"] and not tab.is_visible(no_longer_suits)
}

test "a saved compromise that's too little or too much gives way to fresh offers" {
  accepted = each(1348, 1350, 1000, Int.max_value(), Int.min_value())
  tab = open_saved(each(Source.all), spending(accepted))
  expect tab.is_visible(no_longer_suits)
  expect tab.count(css(".clash")) == 1 and tab.count(css(".offer")) == 4
}

test "an offer in a tab that missed a change of answers isn't applied to the new ones" {
  tab = open_saved(:last_visit, big_light_and_cheap)
  richer = Save { ..big_light_and_cheap, budget: 1400 }
  save_elsewhere(tab, richer, is_heard: false)
  agree(tab, "Carry 5.4 lb")
  expect tab.texts(css(".price")) == ["$1,349"] and tab.is_visible(no_longer_suits)
  expect saved_text(tab) == richer.text()
}

test "an offer can't let down an answer that its tab missed, though the wish is the same" {
  tab = open_saved(:last_visit, Save { habits: ["modeling"], budget: 1100 })
  theirs = Save { habits: ["modeling", "data"], budget: 1100 }
  save_elsewhere(tab, theirs, is_heard: false)
  agree(tab, "Settle for a capable processor")
  expect tab.texts(css("h1")) == ["No laptop does all of that"] and tab.is_visible(no_longer_suits)
  expect saved_text(tab) == theirs.text()
}

test "an unsuitable compromise is set aside even if the browser won't save" {
  tab = open_blank_tab()
  save_elsewhere(tab, spending(2000))
  tab.set_storage_full(true)
  tab.visit("/?step=results")
  expect tab.texts(css("h1")) == ["No laptop does all of that"] and tab.is_visible(no_longer_suits)
}

test "whatever was saved, the page shows laptops, or else a clash and an offer" (search: Search) {
  set_time_limit(120s)
  tab = open_blank_tab()
  tab.store(:local, "search", json.encode(search))
  tab.visit("/?step=results")
  is_stuck = tab.count(css(".price")) == 0
  expect (tab.count(css(".clash")) > 0) == is_stuck
  if tab.count(css(".stuck")) > 0 {
    for wish in tab.texts(css(".pill")) {
      if tab.is_checked(wish) { tab.click(wish) }
    }
  }

  expect (tab.count(css(".offer")) > 0) == is_stuck
}

test "of two saved answers to one question, only the later is paid for" {
  tab = open_saved(each(Source.all), Save { habits: ["office", "some_photos", "many_photos"] })

  // That's 470 GB. With the snapshots too it would be 520 GB, and need the 1 TB drive.
  expect tab.texts(css("article:first-child .entry"))
    == ["Base model $399", "512 GB of storage +$50", "Total $449"]
  save_elsewhere(tab, Save { habits: ["many_photos", "some_photos"] })
  expect tab.texts(css(".need")) == ["110 GB of storage for your snapshots"]
}

test "any saved habits need just what they would if they'd been clicked in turn" (
  habits: List<Habit>,
) {
  set_time_limit(120s)
  var clicked = Answers {}
  for habit in habits { clicked.choose(habit) }
  tab = open_tab("/?step=photos")
  tab.store(:local, "search", json.encode(Search(clicked)))
  expected = tab.texts(css(".need"))
  tab.store(:local, "search", json.encode(Search(Answers { habits })))
  expect tab.texts(css(".need")) == expected
}

test "a search that was saved without its firm wishes, or its programs that run alone, still loads" {
  left_out: List<Text> = each(["firm"], ["run_alone"], ["firm", "run_alone"])
  bargain = Save { ..student, agreed: [("weight", 35, 36)], bargain_on: "weight" }
  (save, terms) = each((spending(1349), "Spend $1,349"), (bargain, "Carry 3.6 lb"))
  tab = open_saved(each(Source.all), Save { ..save, left_out })
  expect tab.texts(css(".agreement h3")) == [terms] and not tab.is_visible(no_longer_suits)
}

test "saved answers that can't be read give a fresh start" {
  tab = open_tab("/")
  save_elsewhere(tab, Save { habits: ["juggling"], left_out: ["run_alone", "agreed", "firm"] })
  tab.reload()
  tab.click("Programming")
  expect tab.is_checked("Programming")
}

test "the page still works if the browser won't save" {
  tab = open_tab("/")
  tab.set_storage_full(true)
  tab.click("3D design")
  tab.click("Dozens of tabs")
  expect tab.is_visible("24 GB of memory")
  tab.click("A student")
  tab.click("Start over")
  tab.click("Undo")
  expect tab.is_visible("24 GB of memory")
}

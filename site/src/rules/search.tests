import ./catalog { catalog }
import ./concessions { Concession }
import ./habits { Habit }

// A large, light laptop costs $1,349, and this buyer has agreed to pay that.
fn stretched_budget() -> Search {
  var search = Search { answers: Answers { habits: [:commute, :large_text], budget: 1000 } }
  for feature in [Feature.screen, :weight] { search.set_firm(feature, true) }
  expect search.agree_to(search.compromises(catalog)[0], copy search.answers)
  search
}

test "a compromise outlasts a new answer that it still suits" {
  var search = stretched_budget()
  search.answers.choose(:tabs)
  expect not search.review_compromise(catalog)
  expect search.recommendations(catalog).map(it => it.price) == [1349]
}

test "a compromise is dropped once it isn't needed, or isn't enough" {
  var search = stretched_budget()
  search.answers.choose(each(Habit.desk, Habit.raw_photos))
  expect search.review_compromise(catalog)
  expect search.agreed.is_empty()
}

test "a compromise is dropped as soon as a smaller one would do" {
  habits: List<Habit> = [:tabs, :video_editing, :some_photos, :commute, :full_day]
  var search = Search { answers: Answers { habits, budget: 1600 } }
  expect search.agree_to(search.compromises(catalog)[3], copy search.answers)
  expect search.agreed.get(:memory) == Concession { wished: 20, accepted: 16 }

  // The Dart 14 costs $1,749 with 32 GB.
  search.answers.budget = 1748
  expect not search.review_compromise(catalog)
  search.answers.budget = 1749
  expect search.review_compromise(catalog)
}

test "agreeing to stretch one budget isn't agreeing to stretch a smaller one" {
  var search = stretched_budget()
  search.answers.budget = 500
  expect search.recommendations(catalog).is_empty()
  expect search.review_compromise(catalog)
}

test "no answers lead to a dead end" (answers: Answers) {
  search = Search { answers }
  expect search.recommendations(catalog).is_empty() != search.compromises(catalog).is_empty()
}

test "a buyer who has agreed to a compromise has laptops, and the same offers to go back to" {
  var search = Search(Answers { habits: [:sketching] })
  penless = catalog[..3]
  offered = search.compromises(penless)
  expect search.agree_to(offered[0], copy search.answers)
  expect search.recommendations(penless).size == 3 and search.compromises(penless) == offered
}

fn raised_memory(habits: List<Habit>) -> Search {
  agreed = Map.of([Feature.memory], it => (it, Concession { wished: 8, accepted: 64 }))
  Search { answers: Answers { habits }, agreed }
}

test "a concession that asks for more than its wish sells no upgrade" {
  shown = raised_memory([:tabs]).recommendations(catalog)
  expect shown.map(it => it.price) == [329, 849, 1149]
}

test "a concession that asks for more than its wish rules out no laptop" {
  shown = raised_memory([:tabs, :flights]).recommendations(catalog)
  expect shown.map(it => it.price) == [329, 849, 1149]
}

// The claims only cover calls that return, so this looks for one that doesn't.
test "any part of the catalog has a way out of any saved search" (saved: Search, stock: [u8; 3]) {
  laptops = stock.map(it => catalog[Int(it) % catalog.size])
  _ = saved.compromises(laptops)

  // The way out may be to untick the firm wishes.
  search = Search { ..saved.reviewed(laptops), firm: [] }
  offered = search.compromises(laptops)
  has_agreed = not search.agreed.is_empty()
  expect (search.recommendations(laptops).size > 0) == (offered.is_empty() or has_agreed)
  expect not (has_agreed and search.bargain_on is none and offered.is_empty())
  expect search.clashes(laptops).is_empty() == offered.is_empty()
  for offer in offered {
    var agreeing = copy search
    expect agreeing.agree_to(offer, search.answers)
    expect not agreeing.review_compromise(laptops)
    expect not agreeing.recommendations(laptops).is_empty()
  }
}

import ./builds { matches }
import ./catalog { catalog }
import ./habits { Habit, Topic }
import ./laptops { Specs, Upgrade }
import ./samples { named, needs_of }
import ./search { Search }
import ./wishes { needs_from }

fn summary(bargains: [Bargain]) -> List<Text> {
  bargains.map(it => "{it.feature.name} {it.given.accepted} saves {it.saving()}")
}

fn found_for(habits: List<Habit>, budget: u16? = none) -> List<Text> {
  answers = Answers { habits, budget }
  summary(find_bargains(catalog, needs_from(answers), answers))
}

const student: List<Habit> = [:tabs, :office, :calls, :some_photos, :commute, :full_day]

test "there are bargains only if something fits, and the largest saving is first" {
  expect found_for(student, budget: 979)
    == ["battery 9 saves 350", "weight 36 saves 300", "memory 8 saves 130"]
  expect found_for(student, budget: 978).is_empty()
  expect found_for([]).is_empty()
  expect find_bargains([], needs_of([(:battery, 11)]), Answers {}).is_empty()
}

fn lasting(hours: Int, price: Int, upgrades: List<Upgrade> = []) -> Laptop {
  model = named("Penny Sprout 12")
  Laptop { ..model, base: Specs { ..model.base, battery: hours, price }, upgrades }
}

fn found_for_20_hours(laptops: [Laptop]) -> List<Text> {
  summary(find_bargains(laptops, needs_of([(:battery, 20)]), Answers {}))
}

test "a bargain saves at least $100, and misses by at most a fifth" {
  expect found_for_20_hours([lasting(20, 900), lasting(16, 800)]) == ["battery 16 saves 100"]
  expect found_for_20_hours([lasting(20, 900), lasting(16, 801), lasting(15, 100)]).is_empty()
}

test "the lowest price wins, at its gentlest figure, even if that takes a larger upgrade" {
  tied = [lasting(20, 900), lasting(19, 700), lasting(16, 600), lasting(17, 600)]
  expect found_for_20_hours(tied) == ["battery 17 saves 300"]
  upgrades = [16, 18].map(amount => Upgrade { feature: :battery, amount, price: 50 })
  expect found_for_20_hours([lasting(20, 900), lasting(9, 550, upgrades)])
    == ["battery 18 saves 300"]
}

// The model follows the rules word for word, by trying every figure in turn.
fn model_price(needs: Needs) -> Int? { matches(catalog, needs).map(it => it.price()).min() }

fn model_figures(feature: Feature, answers: Answers) -> List<Int> {
  if feature is not :memory | :storage | :battery | :screen | :weight { return [] }
  wished = needs_from(answers).get(feature) else return []
  hungriest =
    answers.habits.filter_map(it => needs_from(Answers { habits: [it] }).get(:memory)).max() else 0

  var gentlest_first = List<Int>()
  for miss in 1..=wished {
    figure = if feature == :weight { wished + miss } else { wished - miss }
    if miss * 5 > wished or (feature == :memory and figure < hungriest) { break }
    gentlest_first.push(figure)
  }

  gentlest_first
}

fn model_bargains(answers: Answers) -> List<Bargain> {
  wishes = needs_from(answers)
  if model_price(wishes) is none { return [] }
  usual_price = model_price(needs_from(Answers { ..answers, budget: none })) else return []
  var found = List<Bargain>()
  for feature, wished in wishes {
    var best: Bargain? = none
    for accepted in model_figures(feature, answers) {
      price = model_price(including(copy wishes, feature, accepted)) else continue
      if usual_price - price >= 100 and price < (best?.price else usual_price) {
        best = Bargain { feature, given: Concession { wished, accepted }, price, usual_price }
      }
    }

    found.push(best else continue)
  }

  found.sorted_by(it => (it.price - it.usual_price, Int(it.feature)))
}

// A buyer with a few programs, who answers each other question or skips it. Many have a match.
fn likely_answers(programs: [u8], others: [u8; 5], budget: u16?) -> Answers {
  var answers = Answers { budget }
  choices = Habit.all.filter(it => it.topic == :programs)
  for seed in programs { answers.choose(choices.get(Int(seed) % 16) else continue) }

  for at, topic in Topic.all[1..] {
    answers.choose(Habit.all.filter(it => it.topic == topic).get(Int(others[at]) % 6) else continue)
  }

  answers
}

test "the bargains are those that trying every figure finds" (programs: [u8; 3], others: [u8; 5]) {
  set_time_limit(120s)
  answers = likely_answers(programs, others, each(none, some(u16(1200))))
  expect find_bargains(catalog, needs_from(answers), answers) == model_bargains(answers)
}

fn model_review(agreed: Bargain, earlier: Answers, answers: Answers) -> Bargain? {
  (feature, given) = (agreed.feature, agreed.given)
  wishes = needs_from(answers)
  if wishes.get(feature) != given.wished { return none }
  for habit in answers.habits.filter(it => not earlier.habits.has(it)) {
    alone = needs_from(Answers { habits: [habit] }).get(feature) else continue
    if not feature.is_met(given.accepted, alone) { return none }
  }

  price = try model_price(including(copy wishes, feature, given.accepted))
  usual_price = try model_price(needs_from(Answers { ..answers, budget: none }))
  gentler = if feature == :weight { given.accepted - 1 } else { given.accepted + 1 }
  if price == usual_price or model_price(including(wishes, feature, gentler)) == price {
    return none
  }

  Bargain { ..agreed, price, usual_price }
}

fn toggled(take answers: Answers, habit: Habit) -> Answers {
  if answers.habits.has(habit) { answers.drop(habit) } else { answers.choose(habit) }
  answers
}

test "after any one change of answers, a bargain is repriced or set aside as the rules say" (
  programs: [u8; 3],
  others: [u8; 5],
) {
  set_time_limit(120s)
  answers = likely_answers(programs, others, none)
  for bargain in model_bargains(answers) {
    budgets = [bargain.price - 1, bargain.price].map(it => Answers { ..answers, budget: u16(it) })
    for revised in Habit.all.map(it => toggled(answers, it)) + budgets {
      var search = Search(answers)
      expect search.agree_to(bargain.compromise(), answers, bargain_on: bargain.feature)
      expected = model_review(bargain, answers, revised)
      expect search.revise(revised, catalog) == (expected is none)
      expect search.agreed_bargain(catalog) == expected
    }
  }
}

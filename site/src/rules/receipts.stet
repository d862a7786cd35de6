// Traces every dollar of a build's upgrades to the answers that called for them.
import ./answers { Answers }
import ./builds { Build }
import ./habits { Habit }
import ./laptops { Price, Upgrade }
import ./wishes { wish_for }

// What a habit demands is a rough estimate, so its share is given to this many dollars.
const round_figure = 5

pub data Share { habit: Habit, dollars: Int }
pub data Line { upgrade: Upgrade, shares: List<Share> }

pub fn itemize(build: Build, answers: Answers) -> List<Line> {
  proved require every upgrade in build.upgrades { wish_for(answers, upgrade.feature) is not none }
  claim result.map(it => it.upgrade) == build.upgrades
  claim build.price() == build.laptop.base.price + result.sum(it => it.upgrade.price)
  claim every line in result { is_traced(line, answers) and is_in_proportion(line, answers) }

  build.upgrades.map(upgrade => line_for(upgrade, answers))
}

// The shares add up to the upgrade's price. None is $0, and each is for a given answer that asks
// for this part.
pub spec fn is_traced(line: Line, answers: Answers) -> Bool {
  line.shares.sum(it => it.dollars) == line.upgrade.price and every share in line.shares {
    share.dollars > 0
      and answers.habits.has(share.habit)
      and share.habit.demand(line.upgrade.feature) > 0
  }
}

// The shares are those of the reasons for the need, in their order. Counting a reason that's left
// off as $0, they're a fair split of the price.
pub spec fn is_in_proportion(line: Line, answers: Answers) -> Bool {
  feature = line.upgrade.feature
  wish = wish_for(answers, feature) else return false
  line.shares.map(it => it.habit) == wish.reasons.filter(it => shown_for(it, line.shares) > 0)
    and is_fair_split(
      wish.reasons.map(it => shown_for(it, line.shares)),
      line.upgrade.price,
      wish.reasons.map(it => Int(it.demand(feature))),
    )
}

spec fn shown_for(habit: Habit, shares: [Share]) -> Int {
  shares.first_where(it => it.habit == habit)?.dollars else 0
}

spec fn is_fair_split(parts: [Int], price: Int, weights: [Int]) -> Bool {
  opaque

  whole = weights.sum()
  nearest = weights.map(it => nearest_five(price * it, whole))
  parts.size == weights.size and every at, part in parts {
    // It's out by less than $5, and is no smaller than the part of anything that demands less.
    (part - 5) * whole < price * weights[at] < (part + 5) * whole
      and (every other in 0..parts.size {
        if weights[other] < weights[at] { parts[other] <= part }
      })
      // It's a round figure if the price is, and only leaves the nearest to make the sum right.
      and (if price % 5 == 0 { part % 5 == 0 })
      and (if part > nearest[at] { nearest.sum() < price })
      and (if part < nearest[at] { nearest.sum() > price })
  }
}

// The multiple of 5 that's nearest to `top / bottom`. Halfway goes up.
spec fn nearest_five(top: Int, bottom: Int) -> Int {
  claim if top >= 0 and bottom > 0 {
    result % 5 == 0 and (2 * result - 5) * bottom <= 2 * top < (2 * result + 5) * bottom
  }

  if bottom > 0 { (2 * top + 5 * bottom) / (10 * bottom) * 5 } else { 0 }
}

fn line_for(upgrade: Upgrade, answers: Answers) -> Line {
  proved require wish_for(answers, upgrade.feature) is not none
  claim result.upgrade == upgrade and is_traced(result, answers)
  claim is_in_proportion(result, answers)

  wish = wish_for(answers, upgrade.feature) else never
  weights = wish.reasons.map(it => Int(it.demand(upgrade.feature)))
  parts = split(upgrade.price, weights)
  shares = List.filled_by(parts.size, i => Share { habit: wish.reasons[i], dollars: parts[i] })
  Line { upgrade, shares: shares.filter(it => it.dollars > 0) }
}

// Splits a price in proportion to the weights, in round figures. If the nearest ones don't add up
// to the price, those that were rounded furthest go the other way until they do.
fn split(price: Price, weights: [Int]) -> List<Int> {
  proved require not weights.is_empty() and every weight in weights { weight > 0 }
  claim result.size == weights.size and result.sum() == price
  claim every part in result { part >= 0 }
  claim is_fair_split(result, price, weights)

  whole = weights.sum()
  var parts = weights.map(weight => rounded(price * weight, whole))
  while parts.sum() != price {
    step = (price - parts.sum()).clamp(-round_figure, round_figure)
    shortfalls = List.filled_by(parts.size, i => price * weights[i] - parts[i] * whole)
    at = List.filled_by(parts.size, i => i).max_by(i => (shortfalls[i] * step, weights[i]))
      else never
    parts[at] += step
  }

  parts
}

// The round figure that's nearest to `top / bottom`. Halfway goes up.
fn rounded(top: Int, bottom: Int) -> Int {
  (2 * top + round_figure * bottom) / (2 * round_figure * bottom) * round_figure
}

// Traces every dollar of a build's upgrades to the answers that called for them.
import ./answers { Answers }
import ./builds { Build }
import ./habits { Habit }
import ./laptops { Price, Upgrade }
import ./wishes { wish_for }

part proofs/receipts

// What a habit demands is a rough estimate, so its share is given to this many dollars.
const round_figure = 5

pub data Share { habit: Habit, dollars: Int }
pub data Line { upgrade: Upgrade, shares: List<Share> }

pub fn itemize(build: Build, answers: Answers) -> List<Line> {
  proved require every upgrade in build.upgrades { wish_for(answers, upgrade.feature) is not none }
  claim result.map(it => it.upgrade) == build.upgrades
  claim build.price() == build.laptop.base.price + result.sum(it => it.upgrade.price)
  claim every line in result { is_traced(line, answers) and is_in_proportion(line, answers) }

  build.upgrades.map(upgrade => line_for(upgrade, answers))
}

// The shares add up to the upgrade's price. None is $0, and each is for a given answer that asks
// for this part.
pub spec fn is_traced(line: Line, answers: Answers) -> Bool {
  line.shares.sum(it => it.dollars) == line.upgrade.price and every share in line.shares {
    share.dollars > 0
      and answers.habits.has(share.habit)
      and share.habit.demand(line.upgrade.feature) > 0
  }
}

// The shares are those of the reasons for the need, in their order. Counting a reason that's left
// off as $0, they're a fair split of the price.
pub spec fn is_in_proportion(line: Line, answers: Answers) -> Bool {
  feature = line.upgrade.feature
  wish = wish_for(answers, feature) else return false
  line.shares.map(it => it.habit) == wish.reasons.filter(it => shown_for(it, line.shares) > 0)
    and is_fair_split(
      wish.reasons.map(it => shown_for(it, line.shares)),
      line.upgrade.price,
      wish.reasons.map(it => Int(it.demand(feature))),
    )
}

spec fn shown_for(habit: Habit, shares: [Share]) -> Int {
  shares.first_where(it => it.habit == habit)?.dollars else 0
}

spec fn is_fair_split(parts: [Int], price: Int, weights: [Int]) -> Bool {
  parts.size == weights.size
    and is_within_five(parts, price, weights)
    and follows_demand(parts, weights)
    and is_rounded(parts, price, weights.map(it => nearest_five(price * it, weights.sum())))
}

// No part is out by $5 or more.
spec fn is_within_five(parts: [Int], price: Int, weights: [Int]) -> Bool {
  whole = weights.sum()
  every at, part in parts {
    (part - 5) * whole < price * weights[at] < (part + 5) * whole
  }
}

// Whatever demands more never has a smaller part.
spec fn follows_demand(parts: [Int], weights: [Int]) -> Bool {
  every more in 0..parts.size {
    every less in 0..parts.size {
      if weights[more] > weights[less] { parts[more] >= parts[less] }
    }
  }
}

// A part is only above its nearest figure if those come to less than the price, and only below it
// if they come to more. It's a round figure if the price is.
spec fn is_rounded(parts: [Int], price: Int, nearest: [Int]) -> Bool {
  every at, part in parts {
    (part <= nearest[at] or nearest.sum() < price)
      and (part >= nearest[at] or nearest.sum() > price)
      and (part % 5 == 0 or price % 5 != 0)
  }
}

// The multiple of 5 that's nearest to `top / bottom`. Halfway goes up.
spec fn nearest_five(top: Int, bottom: Int) -> Int {
  claim if top >= 0 and bottom > 0 {
    result % 5 == 0 and (2 * result - 5) * bottom <= 2 * top < (2 * result + 5) * bottom
  }

  if bottom > 0 { (2 * top + 5 * bottom) / (10 * bottom) * 5 } else { 0 }
}

fn line_for(upgrade: Upgrade, answers: Answers) -> Line {
  proved require wish_for(answers, upgrade.feature) is not none
  claim result.upgrade == upgrade and is_traced(result, answers)
  claim is_in_proportion(result, answers)

  wish = wish_for(answers, upgrade.feature) else never
  weights = wish.reasons.map(it => Int(it.demand(upgrade.feature)))
  parts = split(upgrade.price, weights)
  shares = List.filled_by(parts.size, i => Share { habit: wish.reasons[i], dollars: parts[i] })
  shown = shares.filter(it => it.dollars > 0)
  prove every at, habit in wish.reasons { shown_for(habit, shown) == parts[at] }
  proof filtering_keeps_order(shares, wish.reasons, shown)
  Line { upgrade, shares: shown }
}

// Splits a price in proportion to the weights, in round figures. If the nearest ones don't add up
// to the price, those that were rounded furthest go the other way until they do.
fn split(price: Price, weights: [Int]) -> List<Int> {
  proved require not weights.is_empty() and every weight in weights { weight > 0 }
  claim result.size == weights.size and result.sum() == price
  claim every part in result { part >= 0 }
  claim is_fair_split(result, price, weights)

  var parts = nearest_parts(price, weights)
  spec nearest = parts
  while parts.sum() != price {
    invariant parts.size == weights.size and every part in parts { part >= 0 }
    invariant is_within_five(parts, price, weights) and follows_demand(parts, weights)

    // Every step goes toward the price, and only the last can be less than a round figure.
    invariant is_rounded(parts, price, nearest)
    invariant min(nearest.sum(), price) <= parts.sum() <= max(nearest.sum(), price)
    invariant parts.sum() == price or every part in parts { part % 5 == 0 }

    proof round_figures_add_up(parts)
    step = (price - parts.sum()).clamp(-round_figure, round_figure)
    parts[first_to_move(parts, price, weights)] += step
  }

  parts
}

// Rounds each exact part to the nearest round figure. Halfway goes up.
fn nearest_parts(price: Price, weights: [Int]) -> List<Int> {
  proved require not weights.is_empty() and every weight in weights { weight > 0 }
  claim result == weights.map(it => nearest_five(price * it, weights.sum()))
  claim every part in result { part >= 0 and part % 5 == 0 }
  claim is_within_five(result, price, weights) and follows_demand(result, weights)

  unit = round_figure * weights.sum()
  weights.map(weight => (2 * price * weight + unit) / (2 * unit) * round_figure)
}

// Finds the part that was rounded down furthest if the parts fall short of the price, and otherwise
// the one that was rounded up furthest. A tie falls to the largest weight, and then to the first.
//
// Run all of `stet prove` after rewriting this. With `max` and `filter` in place of the one
// `max_by`, its own claims hold, but four that call `Search.recommendations` or `Search.preview`
// are no longer proved, in search/impasse.stet and search/savings.stet. Their reports don't mention
// this function.
fn first_to_move(parts: [Int], price: Price, weights: [Int]) -> Int {
  proved require not weights.is_empty() and every weight in weights { weight > 0 }
  proved require parts.size == weights.size and parts.sum() != price
  claim 0 <= result < parts.size
  claim if parts.sum() < price {
    parts[result] * weights.sum() < price * weights[result] and every at, part in parts {
      if weights[at] > weights[result] { part > parts[result] }
    }
  }

  claim if parts.sum() > price {
    parts[result] * weights.sum() > price * weights[result] and every at, part in parts {
      if weights[at] < weights[result] { part < parts[result] }
    }
  }

  whole = weights.sum()
  is_short = parts.sum() < price
  errors = List.filled_by(parts.size, at => {
    shortfall = price * weights[at] - parts[at] * whole
    if is_short { shortfall } else { -shortfall }
  })

  proof sums_compare(parts, whole, weights, price)
  proof sums_compare(weights, price, parts, whole)
  List.filled_by(parts.size, at => at).max_by(at => (errors[at], weights[at])) else never
}

// Traces every dollar of a build's upgrades to the answers that called for them.
import ./answers { Answers }
import ./builds { Build }
import ./habits { Habit }
import ./laptops { Price, Upgrade }
import ./wishes { wish_for }

pub data Share { habit: Habit, dollars: Int }
pub data Line { upgrade: Upgrade, shares: List<Share> }

pub fn itemize(build: Build, answers: Answers) -> List<Line> {
  proved require every upgrade in build.upgrades { wish_for(answers, upgrade.feature) is not none }
  claim result.map(it => it.upgrade) == build.upgrades
  claim build.price() == build.laptop.base.price + result.sum(it => it.upgrade.price)
  claim every line in result { is_traced(line, answers) and is_in_proportion(line, answers) }

  build.upgrades.map(upgrade => line_for(upgrade, answers))
}

// The shares add up to the upgrade's price, and each is for a given answer that asks for this part.
pub spec fn is_traced(line: Line, answers: Answers) -> Bool {
  line.shares.sum(it => it.dollars) == line.upgrade.price and every share in line.shares {
    share.dollars >= 0
      and answers.habits.has(share.habit)
      and share.habit.demand(line.upgrade.feature) > 0
  }
}

// Each reason for the need has a share, which is within a dollar of its part of the whole demand.
pub spec fn is_in_proportion(line: Line, answers: Answers) -> Bool {
  feature = line.upgrade.feature
  wish = wish_for(answers, feature) else return false
  whole = wish.reasons.sum(it => Int(it.demand(feature)))
  line.shares.map(it => it.habit) == wish.reasons and every share in line.shares {
    is_within_a_dollar(share.dollars, line.upgrade.price, share.habit.demand(feature), whole)
  }
}

spec fn is_within_a_dollar(dollars: Int, price: Int, weight: Int, whole: Int) -> Bool {
  opaque

  (dollars - 1) * whole < price * weight < (dollars + 1) * whole
}

fn line_for(upgrade: Upgrade, answers: Answers) -> Line {
  proved require wish_for(answers, upgrade.feature) is not none
  claim result.upgrade == upgrade and is_traced(result, answers)
  claim is_in_proportion(result, answers)

  wish = wish_for(answers, upgrade.feature) else never
  weights = wish.reasons.map(it => Int(it.demand(upgrade.feature)))
  prove weights.sum() == wish.reasons.sum(it => Int(it.demand(upgrade.feature)))
  parts = split(upgrade.price, weights)
  Line {
    upgrade,
    shares: List.filled_by(parts.size, i => Share { habit: wish.reasons[i], dollars: parts[i] }),
  }
}

// Splits a price in proportion to the weights. What's lost to rounding is carried to the next part.
fn split(price: Price, weights: [Int]) -> List<Int> {
  proved require not weights.is_empty() and every weight in weights { weight > 0 }
  claim result.size == weights.size and result.sum() == price
  claim every part in result { part >= 0 }
  claim every at, part in result { is_within_a_dollar(part, price, weights[at], weights.sum()) }

  whole = weights.sum()
  var parts = List<Int>(), carried = 0
  for at, weight in weights {
    invariant 0 <= carried < whole and parts.sum() * whole + carried == price * weights[..at].sum()

    due = price * weight + carried
    parts.push(due / whole)
    carried = due % whole
  }

  parts
}

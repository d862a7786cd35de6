// Traces every dollar of a build's upgrades to the answers that called for them.
import ./answers { Answers }
import ./builds { Build }
import ./habits { Habit }
import ./laptops { Price, Upgrade }
import ./wishes { wish_for }

pub data Share { habit: Habit, dollars: Int }
pub data Line { upgrade: Upgrade, shares: List<Share> }

pub fn itemize(build: Build, answers: Answers) -> List<Line> {
  proved require every upgrade in build.upgrades { wish_for(answers, upgrade.feature) is not none }
  claim result.map(it => it.upgrade) == build.upgrades
  claim build.price() == build.laptop.base.price + result.sum(it => it.upgrade.price)
  claim every line in result { is_traced(line, answers) }

  build.upgrades.map(upgrade => line_for(upgrade, answers))
}

// The shares add up to the upgrade's price, and each is for a given answer that asks for this part.
pub spec fn is_traced(line: Line, answers: Answers) -> Bool {
  line.shares.sum(it => it.dollars) == line.upgrade.price and every share in line.shares {
    share.dollars >= 0
      and answers.habits.has(share.habit)
      and share.habit.demand(line.upgrade.feature) > 0
  }
}

fn line_for(upgrade: Upgrade, answers: Answers) -> Line {
  proved require wish_for(answers, upgrade.feature) is not none
  claim result.upgrade == upgrade and is_traced(result, answers)

  wish = wish_for(answers, upgrade.feature) else never
  parts = split(upgrade.price, wish.reasons.map(it => Int(it.demand(upgrade.feature))))
  Line {
    upgrade,
    shares: List.filled_by(parts.size, i => Share { habit: wish.reasons[i], dollars: parts[i] }),
  }
}

// Splits a price in proportion to the weights. What's lost to rounding is carried to the next part.
fn split(price: Price, weights: [Int]) -> List<Int> {
  proved require not weights.is_empty() and every weight in weights { weight > 0 }
  claim result.size == weights.size and result.sum() == price
  claim every part in result { part >= 0 }

  whole = weights.sum()
  var parts = List<Int>(), carried = 0
  for at, weight in weights {
    invariant 0 <= carried < whole and parts.sum() * whole + carried == price * weights[..at].sum()

    due = price * weight + carried
    parts.push(due / whole)
    carried = due % whole
  }

  parts
}

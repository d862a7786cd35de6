// The lemmas that show that rounded shares are still a fair split.
part of receipts

// So if the parts don't add up, one of them is out in the same direction as their sum.
proof fn sums_compare(xs: [Int], x_scale: Int, ys: [Int], y_scale: Int) {
  require xs.size == ys.size
  claim if every at in 0..xs.size { xs[at] * x_scale <= ys[at] * y_scale } {
    xs.sum() * x_scale <= ys.sum() * y_scale
  }

  if xs.size > 0 { sums_compare(xs[1..], x_scale, ys[1..], y_scale) }
}

proof fn round_figures_add_up(parts: [Int]) {
  require every part in parts { part % 5 == 0 }
  claim parts.sum() % 5 == 0

  if parts.size > 0 { round_figures_add_up(parts[1..]) }
}

proof fn filtering_keeps_order(shares: [Share], habits: [Habit], shown: [Share]) {
  require shares.size == habits.size
  require every at, share in shares {
    share.habit == habits[at] and share.dollars == shown_for(habits[at], shown)
  }

  claim shares.filter(it => it.dollars > 0).map(it => it.habit)
    == habits.filter(it => shown_for(it, shown) > 0)

  if shares.size > 0 {
    filtering_keeps_order(shares[..shares.size - 1], habits[..habits.size - 1], shown)
  }
}

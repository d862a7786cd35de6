import ./builds { tailor }
import ./samples { named }
import ./wishes { needs_from }

// The nearest round figures add up. In the last, $67.50 is halfway.
expect split(490, [30, 1200]) == [10, 480]
expect split(120, [10, 400]) == [5, 115]
expect split(50, [10, 400]) == [0, 50]
expect split(90, [1, 1, 6]) == [10, 10, 70]

// They'd come to $5 too much or too little, so the one that was rounded furthest gives way.
expect split(100, [13, 24, 63]) == [15, 25, 60]
expect split(100, [12, 27, 61]) == [10, 30, 60]
expect split(100, [33, 34, 19, 14]) == [30, 35, 20, 15]

// A tie falls to the largest demand, and then to the first.
expect split(80, [1, 4, 1]) == [15, 50, 15]
expect split(90, [2, 6]) == [25, 65]
expect split(100, [1, 1, 1]) == [30, 35, 35]
expect split(130, [3, 3, 3, 3]) == [30, 30, 35, 35]

// Every part rounds to nothing, or the price isn't a round figure itself.
expect split(10, [1, 1, 1, 1, 1]) == [5, 5, 0, 0, 0]
expect split(1, [5, 5]) == [1, 0]
expect split(52, [28, 24]) == [27, 25]

test "each upgrade is split among its answers, by how much they ask for" {
  answers = Answers { habits: [:tabs, :data, :many_photos, :full_day] }
  lines = itemize(tailor(named("Oakum Tinker 14"), needs_from(answers)), answers)
  expect lines.map(line => line.shares.map(it => "{it.habit.name} {it.dollars}").join(", "))
    == ["data 220", "tabs 35, data 95", "data 20, many_photos 70", "full_day 80"]
}

// A slow model, which hands out the price $5 at a time to whoever is owed most. In a tie, the
// largest demand is first to gain from rounding that fell short, and first to lose otherwise.
fn dealt_out(price: Int, weights: [Int]) -> List<Int> {
  whole = weights.sum()
  nearest = weights.map(weight => {
    var figure = 0
    while (2 * figure + 5) * whole <= 2 * price * weight { figure += 5 }
    figure
  })

  if nearest.sum() == price { return nearest }
  favor = if nearest.sum() < price { 1 } else { -1 }
  var parts = List.filled(weights.size, 0)
  while parts.sum() < price {
    queue = List.filled_by(parts.size, i => i).sorted_by(i => {
      (parts[i] * whole - price * weights[i], -favor * weights[i], favor * i)
    })

    parts[queue[0]] += min(5, price - parts.sum())
  }

  parts
}

test "a split agrees with dealing out the price" (price: Price, first: u8, others: List<u8>) {
  // Small demands make ties common.
  spread = each(4, 256)
  weights = ([first] + others).map(it => Int(it) % spread + 1)
  charged = each(price, max(5, price - price % 5))
  expect split(charged, weights) == dealt_out(charged, weights)
}

test "the buyer who chooses every program gets receipts that add up" {
  programs = Habit.all.filter(it => it.topic == :programs)
  answers = Answers { habits: programs + [:big_games, :raw_photos], run_alone: [:modeling, :data] }
  lines = itemize(tailor(named("Oakum Anvil 16"), needs_from(answers)), answers)

  // The nearest figures fall $5 short twice, so $71.49 and $26.97 go up. Office work's $1.80 goes.
  expect lines.map(
    line => "{line.upgrade.price}: {line.shares.map(it => "{it.dollars}").join(" ")}"
  ) == ["650: 650", "280: 5 25 5 5 5 30 35 35 75 60", "480: 5 10 30 70 20 20 20 90 215"]
}

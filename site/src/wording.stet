// Says hardware in a buyer's words.
import ./rules/features { Feature }
import ./rules/habits { Habit }

pub fn dollars(amount: Int) -> Text { "${amount.with_commas()}" }

fn gigabytes(amount: Int) -> Text {
  if amount % 1000 == 0 { "{amount / 1000} TB" } else { "{amount.with_commas()} GB" }
}

// An amount by itself, for where the feature's name is already in sight.
pub table measure(feature: Feature, amount: Int) -> Text {
  :processor          | 1 => "Basic"
  :processor          | 2 => "Capable"
  :processor          | 3 => "Fast"
  :processor          | _ => "Top-tier"
  :graphics           | 1 => "Built-in"
  :graphics           | 2 => "Dedicated"
  :graphics           | _ => "High-end"
  :memory or :storage | _ => gigabytes(amount)
  :battery            | _ => "{amount} hours"
  :screen             | _ => "{amount}-inch"
  :color or :pen      | 0 => "No"
  :color or :pen      | _ => "Yes"
  :weight             | _ => "{amount / 10}.{amount % 10} lb"
  :price              | _ => dollars(amount)
}

// A part or a limit, in words that can stand alone.
pub fn describe(feature: Feature, amount: Int) -> Text {
  size = measure(feature, amount)
  match feature {
    :processor | :graphics | :screen => "{size} {feature.name}"
    :memory | :storage | :battery => "{size} of {feature.name}"
    :color => if amount > 0 { "True-color screen" } else { "Ordinary colors" }
    :pen => if amount > 0 { "Pen and touch" } else { "No pen" }
    :weight | :price => "{size} or less"
  }
}

pub fn listed(items: [Text]) -> Text {
  last = items.last() else return ""
  others = items[..items.size - 1]
  match others.size {
    0 => last
    1 => "{others[0]} and {last}"
    else => "{others.join(", ")}, and {last}"
  }
}

pub fn because(reasons: [Habit]) -> Text {
  require not reasons.is_empty()

  "for {listed(reasons.map(it => Text(it.phrase)))}"
}

expect describe(:storage, 2000) == "2 TB of storage"
expect describe(:storage, 1260) == "1,260 GB of storage"
expect describe(:weight, 30) == "3.0 lb or less"
expect because([:tabs, :calls, :coding]) == "for dozens of tabs, video calls, and programming"

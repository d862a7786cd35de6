// A model of laptop, and the upgrades that it's sold with.
import fields
import ./features { Feature }

pub type Price = Int where 1 <= it <= 9999

// An upgrade replaces one part. `amount` is what the laptop then has, and the price and weight are
// what it adds.
pub data Upgrade { feature: Feature, amount: Int, price: Price, weight: u8 = 0 }
  where not feature.is_less_better

pub type Finish = silver | slate | ink | sand | sage | sky | coral | plum

pub data Specs {
  processor: Int,
  graphics: Int,
  memory: Int,
  storage: Int,
  battery: Int,
  screen: Int,
  has_true_color: Bool,
  has_pen: Bool,
  weight: u8,
  price: Price,
}

pub Specs is fields.Fields

pub data Laptop { name: Text, blurb: Text, finish: Finish, base: Specs, upgrades: List<Upgrade> }
  where every upgrade in upgrades {
    upgrade.amount > base.amount(upgrade.feature)
      and every other in upgrades { are_in_step(upgrade, other) }
  }

// More of a part never costs or weighs less. So the smallest upgrade that meets a need is the best
// one for the budget and for the bag, and there's no need to try the others.
fn are_in_step(smaller: Upgrade, larger: Upgrade) -> Bool {
  if smaller.feature != larger.feature or smaller.amount > larger.amount { return true }
  smaller.price <= larger.price and smaller.weight <= larger.weight
}

pub fn Specs.amount(self, feature: Feature) -> Int {
  match feature {
    :processor => @processor
    :graphics => @graphics
    :memory => @memory
    :storage => @storage
    :battery => @battery
    :screen => @screen
    :color => if @has_true_color { 1 } else { 0 }
    :pen => if @has_pen { 1 } else { 0 }
    :weight => @weight
    :price => @price
  }
}

// A laptop with some of its upgrades chosen, and how to choose them for a set of needs.
import ./completeness { are_alike, order_of_upgrades_is_ignored, tailoring_is_best }
import ./features { Feature, Needs, including }
import ./laptops { Laptop, Upgrade }

pub type Build { pub readonly laptop: Laptop, pub readonly upgrades: List<Upgrade> }
  // It has only upgrades that this laptop is sold with, and at most one for each part.
  claim every upgrade in @upgrades { @laptop.upgrades.has(upgrade) }
  claim are_for_different_parts(@upgrades)

pub spec fn are_for_different_parts(upgrades: [Upgrade]) -> Bool {
  every later in 0..upgrades.size {
    every earlier in 0..later { upgrades[earlier].feature != upgrades[later].feature }
  }
}

pub fn Build.price(self) -> Int { @laptop.base.price + @upgrades.sum(it => it.price) }

pub fn Build.weight(self) -> Int { @laptop.base.weight + @upgrades.sum(it => Int(it.weight)) }

pub fn Build.amount(self, feature: Feature) -> Int {
  claim every upgrade in @upgrades {
    if upgrade.feature == feature { result == upgrade.amount }
  }

  claim if not feature.is_less_better and @upgrades.all(it => it.feature != feature) {
    result == @laptop.base.amount(feature)
  }

  claim never panics
  claim if feature == :price { result == @price() }
  claim if feature == :weight {
    result == @laptop.base.weight + @upgrades.sum(it => Int(it.weight))
  }

  match feature {
    :price => @price()
    :weight => @weight()
    else =>
      @upgrades.first_where(it => it.feature == feature)?.amount else @laptop.base.amount(feature)
  }
}

pub fn Build.meets(self, needs: Needs) -> Bool {
  claim result == every feature, limit in needs { feature.is_met(@amount(feature), limit) }

  needs.all((feature, limit) => feature.is_met(@amount(feature), limit))
}

// The laptop falls short of a need without this upgrade, and no smaller one would meet that need.
pub spec fn is_needed(upgrade: Upgrade, laptop: Laptop, needs: Needs) -> Bool {
  limit = needs.get(upgrade.feature) else return false
  laptop.base.amount(upgrade.feature) < limit <= upgrade.amount and every other in laptop.upgrades {
    if other.feature == upgrade.feature and other.amount >= limit { upgrade.amount <= other.amount }
  }
}

fn upgrade_for(laptop: Laptop, feature: Feature, needs: Needs) -> Upgrade? {
  limit = try needs.get(feature)
  if laptop.base.amount(feature) >= limit { return none }
  laptop.upgrades.filter(it => it.feature == feature and it.amount >= limit).min_by(it => it.amount)
}

// Adds the upgrades that the needs call for. The result may still miss a need, but only if every
// other build of this laptop misses one too (see completeness.stet).
pub fn tailor(laptop: Laptop, needs: Needs) -> Build {
  claim result.laptop == laptop
  claim every upgrade in result.upgrades { is_needed(upgrade, laptop, needs) }
  claim every offered in laptop.upgrades {
    if needs.get(offered.feature) is some(limit)
        and laptop.base.amount(offered.feature) < limit <= offered.amount {
      any upgrade in result.upgrades { upgrade.feature == offered.feature }
    }
  }

  Build { laptop, upgrades: Feature.all.filter_map(it => upgrade_for(laptop, it, needs)) }
}

// Returns a build of each laptop that can meet the needs.
pub fn matches(laptops: [Laptop], needs: Needs) -> List<Build> {
  claim every build in result { is_match(build, laptops, needs) }
  claim every rival: Build {
    if laptops.has(rival.laptop) and rival.meets(needs) {
      any build in result {
        build.laptop == rival.laptop and build.price() <= rival.price()
      }
    }
  } by {
    tailoring_is_best(rival, needs)
  }

  claim if laptops.all_distinct(it => it.name) { result.all_distinct(it => it.laptop.name) }

  laptops.map(it => tailor(it, needs)).filter(it => it.meets(needs))
}

pub spec fn is_match(build: Build, laptops: [Laptop], needs: Needs) -> Bool {
  laptops.has(build.laptop)
    and build.meets(needs)
    and every upgrade in build.upgrades { is_needed(upgrade, build.laptop, needs) }
}

// There's some way to order one of the laptops that meets the needs.
pub spec fn can_be_met(laptops: [Laptop], needs: Needs) -> Bool {
  any build: Build { laptops.has(build.laptop) and build.meets(needs) }
}

pub fn anything_fits(laptops: [Laptop], needs: Needs) -> Bool {
  claim result == not matches(laptops, needs).is_empty()
  claim result == can_be_met(laptops, needs)
  claim if needs.is_empty() { result == not laptops.is_empty() }

  prove every rival: Build {
    if rival.meets(needs) { tailor(rival.laptop, needs).meets(needs) }
  } by {
    tailoring_is_best(rival, needs)
  }

  laptops.any(it => tailor(it, needs).meets(needs))
}

// Some way of ordering a laptop meets the needs, and beats their limit on this feature.
pub fn can_do_better(laptops: [Laptop], needs: Needs, feature: Feature, limit: Int) -> Bool {
  proved require needs.get(feature) == limit
  claim result == any build: Build {
    laptops.has(build.laptop) and build.meets(needs) and build.amount(feature) != limit
  }

  stricter = if feature.is_less_better { limit - 1 } else { limit + 1 }
  anything_fits(laptops, including(copy needs, feature, stricter))
}

// Some way of ordering a laptop `fits` at this price, and none does for less. It takes a test and
// not a set of needs, so that a claim can leave out or loosen a need without building a Map, which
// the prover can't tell would return.
pub spec fn is_lowest_price(price: Int, laptops: [Laptop], fits: fn(Build) -> Bool) -> Bool {
  (any build: Build {
    laptops.has(build.laptop) and fits(build) and build.price() == price
  })
    and every build: Build {
      if laptops.has(build.laptop) and fits(build) { build.price() >= price }
    }
}

pub fn lowest_price(laptops: [Laptop], needs: Needs) -> Int? {
  claim (result is none) == not can_be_met(laptops, needs)
  claim if result is some(price) { is_lowest_price(price, laptops, it => it.meets(needs)) }

  matches(laptops, needs).map(it => it.price()).min()
}

pub fn on_sale(laptops: [Laptop]) -> List<Build> {
  claim every build in result { laptops.has(build.laptop) }
  claim every rival: Build {
    if laptops.has(rival.laptop) {
      any build in result { are_alike(build, rival) }
    }
  }

  laptops.flat_map(all_builds)
}

// Returns every way in which the laptop can be ordered.
pub fn all_builds(laptop: Laptop) -> List<Build> {
  claim every build in result { build.laptop == laptop }

  claim every rival: Build {
    if rival.laptop == laptop {
      any build in result { are_alike(build, rival) }
    }
  } by {
    if result.first_where(
      it => rival.laptop == laptop and has_just_these_of(it, rival, laptop.upgrades)
    ) is some(twin) {
      order_of_upgrades_is_ignored(twin, rival)
    }
  }

  var builds: List<Build> = [Build { laptop, upgrades: [] }]
  for at, upgrade in laptop.upgrades {
    invariant every rival: Build {
      if rival.laptop == laptop {
        any build in builds { has_just_these_of(build, rival, laptop.upgrades[..at]) }
      }
    }

    larger = builds.filter_map(it => it.adding(upgrade))

    // A build that has followed a rival this far can follow it one upgrade further.
    prove every rival: Build {
      every build in builds {
        if has_just_these_of(build, rival, laptop.upgrades[..at]) {
          if rival.upgrades.has(upgrade) and not build.upgrades.has(upgrade) {
            build.adding(upgrade) is some(next)
              and larger.has(next)
              and has_just_these_of(next, rival, laptop.upgrades[..at + 1])
          } else {
            has_just_these_of(build, rival, laptop.upgrades[..at + 1])
          }
        }
      }
    }

    builds += larger
  }

  builds
}

// The build has those of the rival's upgrades that are among `offered`, and no others.
pub spec fn has_just_these_of(build: Build, rival: Build, offered: [Upgrade]) -> Bool {
  every upgrade: Upgrade {
    build.upgrades.has(upgrade) == (rival.upgrades.has(upgrade) and offered.has(upgrade))
  }
}

fn Build.adding(self, upgrade: Upgrade) -> Build? {
  require @laptop.upgrades.has(upgrade)

  if @upgrades.any(it => it.feature == upgrade.feature) { return none }
  Build { laptop: @laptop, upgrades: @upgrades + [upgrade] }
}

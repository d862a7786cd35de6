import ./catalog { catalog }
import ./samples { likely_needs, needs_of }

fn summary(limits: [(Feature, Int)], firm: [Feature] = []) -> List<Text> {
  offers(catalog, needs_of(limits), firm).map(offer => {
    offer.map((feature, given) => "{feature.name} {given.accepted}").join(", ")
  })
}

const big_light_and_cheap: List<(Feature, Int)> = [(:screen, 16), (:weight, 35), (:price, 1000)]

test "each need in a clash gives just enough to let a laptop in, gentlest first" {
  expect summary(big_light_and_cheap)
    == ["screen 14", "price 1349", "weight 54", "screen 15, weight 38"]
}

test "a firm need is left alone, and there's no offer if the firm ones clash" {
  expect summary(big_light_and_cheap, firm: [:screen, :price]) == ["weight 54"]
  expect summary(big_light_and_cheap, firm: [:screen, :price, :weight]).is_empty()
}

test "with two separate clashes, every offer settles both" {
  expect summary([(:pen, 1), (:battery, 15), (:price, 300)])[..2]
    == ["battery 9, price 579", "pen 0, price 1149"]
}

test "a buyer who wants the most for $900 is offered something that keeps to the budget" {
  needs = needs_of([
    (:processor, 4), (:graphics, 3), (:memory, 54), (:storage, 2420), (:battery, 15), (:price, 900),
  ])
  found = offers(catalog, needs, [])
  expect found[0].has(:price) and not found[1].has(:price)
}

test "there's an offer whenever the firm needs can be met together" (
  seeds: List<(Feature, u8)>,
  firm: List<Feature>,
) {
  needs = likely_needs(seeds)
  firm_needs = likely_needs(seeds.filter(it => firm.has(it.0)))
  expect offers(catalog, needs, firm).is_empty() == not anything_fits(catalog, firm_needs)
}

test "no offer asks for more than it has to" (seeds: List<(Feature, u8)>) {
  needs = likely_needs(seeds)
  for offer in offers(catalog, needs, []) {
    for feature, given in offer {
      var tighter = relax(needs, offer)
      tighter[feature] = given.accepted + if feature.is_less_better { -1 } else { 1 }
      expect not anything_fits(catalog, tighter)
    }
  }
}

test "an offer asks for no more than it has to, even if the wish dwarfs every laptop" {
  expect summary([(:storage, 1_000_000_000)]) == ["storage 4000"]
}

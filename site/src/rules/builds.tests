import ./catalog { catalog }
import ./samples { likely_needs, named, needs_of }

test "a laptop gets the smallest upgrade that's enough, and none for a part that already is" {
  build =
    tailor(named("Oakum Tinker 14"), needs_of([(:memory, 16), (:storage, 1001), (:battery, 13)]))
  expect build.upgrades.map(it => (it.feature, it.amount)) == [(:storage, 2000), (:battery, 13)]
  expect build.price() == 899 + 220 + 80
  expect build.weight() == 32 + 3
}

test "an upgrade counts toward the budget and the weight" {
  campus = [named("Penny Campus 14")]
  expect anything_fits(campus, needs_of([(:battery, 12), (:price, 599), (:weight, 36)]))
  expect not anything_fits(campus, needs_of([(:battery, 12), (:price, 598)]))
  expect not anything_fits(campus, needs_of([(:battery, 12), (:weight, 35)]))
}

test "with no needs, every laptop matches as it comes" {
  expect matches(catalog, Map()).map(it => it.price()) == catalog.map(it => it.base.price)
}

expect all_builds(named("Oakum Tinker 14")).size == 2 * 3 * 4 * 2 * 2

test "a match is the cheapest of all the builds of its laptop that fit" (
  seeds: [(Feature, u8); 3],
) {
  needs = likely_needs(seeds)
  cheapest = catalog.filter_map(laptop => {
    all_builds(laptop).filter(it => it.meets(needs)).map(it => it.price()).min()
  })

  expect matches(catalog, needs).map(it => it.price()) == cheapest
}

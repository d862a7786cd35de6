import ./catalog { catalog }
import ./samples { named, needs_of }

fn summary(limits: [(Feature, Int)]) -> List<Text> {
  recommend(catalog, needs_of(limits)).map(pick => {
    "{pick.build.laptop.name} {pick.build.price()} {pick.merits.map(it => Text(it.name)).join("+")}"
  })
}

test "the cheapest, the lightest and the longest lasting are recommended" {
  expect summary([]) == [
    "Penny Sprout 12 329 cheapest",
    "Aloft Wren 13 849 lightest",
    "Aloft Tern 14 1149 longest_lasting",
  ]
}

test "when one laptop wins twice, the cheapest of the rest fills the third place" {
  expect summary([(:screen, 16), (:price, 1400)]) == [
    "Oakum Hearth 17 649 cheapest",
    "Aloft Heron 16 1349 lightest+longest_lasting",
    "Cinder Blaze 16 1249 ",
  ]
}

test "prices are compared with their upgrades, and a tie goes to the cheaper laptop" {
  expect summary([(:memory, 16), (:weight, 32), (:storage, 1000)])[0]
    == "Oakum Tinker 14 989 cheapest"
  expect summary([(:battery, 12), (:price, 800)])
    == ["Penny Campus 14 599 cheapest+lightest+longest_lasting", "Oakum Ledger 15 799 "]
}

expect summary([(:price, 328)]).is_empty()

test "the cheapest is recommended even if a catalog lists a dearer laptop three times" {
  wren = named("Aloft Wren 13")
  picks = recommend([wren, wren, wren, named("Penny Sprout 15")], Map())
  expect picks[0].build.price() == 399
}

import ./catalog { catalog }
import ./samples { likely_needs, needs_of }

fn summary(limits: [(Feature, Int)]) -> List<List<Feature>> {
  find_clashes(catalog, needs_of(limits)).map(it => it.keys())
}

test "a need that has nothing to do with the trouble is left out of the clash" {
  expect summary([(:memory, 8), (:screen, 16), (:weight, 28)]) == [[:screen, :weight]]
}

test "three needs can clash although any two of them get along" {
  expect summary([(:screen, 16), (:weight, 35), (:price, 1000)]) == [[:screen, :weight, :price]]
}

test "separate clashes are all found, and one need can be too much by itself" {
  expect summary([(:screen, 16), (:weight, 28), (:memory, 65)]) == [[:memory], [:screen, :weight]]
}

test "there's a clash exactly when nothing fits" (seeds: List<(Feature, u8)>) {
  needs = likely_needs(seeds)
  expect find_clashes(catalog, needs).is_empty() == anything_fits(catalog, needs)
}

test "a clash isn't shown if earlier ones have named all of its needs" {
  pairs = [(Feature.pen, Feature.weight), (:pen, :price), (:weight, :price), (:screen, :price)]
  clashes = pairs.map(it => needs_of([(it.0, 1), (it.1, 1)]))
  expect most_telling(clashes) == [clashes[0], clashes[1], clashes[3]]
}

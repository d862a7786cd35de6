// Explains why nothing fits, by finding small sets of needs that can't be met together.
import ./builds { anything_fits }
import ./features { Needs, including, without }
import ./laptops { Laptop }

// No laptop meets all of these needs, but one would if any of them were left out.
pub fn is_clash(laptops: [Laptop], needs: Needs) -> Bool {
  not anything_fits(laptops, needs)
    and needs.all((feature, _) => anything_fits(laptops, without(copy needs, feature)))
}

// Returns the clashes among the needs, smallest first.
pub fn find_clashes(laptops: [Laptop], needs: Needs) -> List<Needs> {
  claim every clash in result { is_clash(laptops, clash) and is_part_of(clash, needs) }

  var found = List<Needs>()
  for subset in subsets(needs).sorted_by(it => it.size) {
    // A set with a clash inside it can't be one itself, and skipping those saves most of the work.
    if found.any(clash => clash.all((feature, _) => subset.has(feature))) { continue }
    if is_clash(laptops, subset) { found.push(subset) }
  }

  found
}

// Returns up to three of the clashes, each of which names a need that the earlier ones don't.
pub fn most_telling(clashes: [Needs]) -> List<Needs> {
  claim every clash in result { clashes.has(clash) }

  var chosen = List<Needs>()
  for clash in clashes {
    is_news = clash.any((feature, _) => not chosen.any(it => it.has(feature)))
    if is_news and chosen.size < 3 { chosen.push(clash) }
  }

  chosen
}

pub spec fn is_part_of(part: Needs, whole: Needs) -> Bool {
  every feature, limit in part { whole.get(feature) == limit }
}

// There are ten features, so there are at most 1,024 of these.
fn subsets(needs: Needs) -> List<Needs> {
  claim every subset in result { is_part_of(subset, needs) }

  var all: List<Needs> = [Needs()]
  for feature, limit in needs { all += all.map(it => including(it, feature, limit)) }

  all
}

// Explains why nothing fits, by finding small sets of needs that can't be met together.
import ./builds { Build, anything_fits, can_be_met }
import ./features { Feature, Needs, including, without }
import ./laptops { Laptop }

part proofs/clashes

// No laptop meets all of these needs, but one would if any of them were left out.
pub fn is_clash(laptops: [Laptop], needs: Needs) -> Bool {
  claim if result { not can_be_met(laptops, needs) }
  claim if result {
    every spared, _ in needs {
      any build: Build {
        laptops.has(build.laptop) and every feature, limit in needs {
          feature == spared or feature.is_met(build.amount(feature), limit)
        }
      }
    }
  }

  claim result or can_be_met(laptops, needs) or any part: Needs {
    is_part_of(part, needs) and part.size < needs.size and not can_be_met(laptops, part)
  }

  not anything_fits(laptops, needs)
    and needs.all((feature, _) => anything_fits(laptops, without(copy needs, feature)))
}

// Returns the clashes among the needs, smallest first.
pub fn find_clashes(laptops: [Laptop], needs: Needs) -> List<Needs> {
  claim every clash in result { is_clash(laptops, clash) and is_part_of(clash, needs) }

  // None is missed: any of the needs that can't be met together have one of these among them.
  claim every part: Needs {
    if is_part_of(part, needs) { is_explained(part, laptops, result) }
  }

  claim result.is_empty() == can_be_met(laptops, needs)

  var found = List<Needs>()
  by_size = subsets(needs).sorted_by(it => it.size)
  for at, subset in by_size {
    invariant every clash in found { is_clash(laptops, clash) and is_part_of(clash, needs) }

    // A subset that can't be met either has an earlier clash inside it, or becomes the next one.
    invariant every done in by_size[..at] { is_explained(done, laptops, found) }

    proof smaller_parts_come_first(laptops, needs, by_size, at, found)

    // A set with a clash inside it can't be one itself, and skipping those saves most of the work.
    if found.any(clash => clash.all((feature, _) => subset.has(feature))) {
      prove is_explained(subset, laptops, found)
      continue
    }

    if is_clash(laptops, subset) { found.push(subset) }
    prove is_explained(subset, laptops, found)
  }

  proof smaller_parts_come_first(laptops, needs, by_size, by_size.size, found)
  prove if found.size > 0 { not can_be_met(laptops, needs) } by {
    fewer_needs_are_easier(laptops, found[0], needs)
  }

  found
}

spec fn is_explained(needs: Needs, laptops: [Laptop], clashes: [Needs]) -> Bool {
  can_be_met(laptops, needs) or any clash in clashes { is_part_of(clash, needs) }
}

// Returns up to three of the clashes, each of which names a need that the earlier ones don't.
pub fn most_telling(clashes: [Needs]) -> List<Needs> {
  claim every clash in result { clashes.has(clash) }
  claim result.size <= 3 and result.is_empty() == clashes.all(it => it.is_empty())

  var chosen = List<Needs>()
  for clash in clashes {
    is_news = clash.any((feature, _) => not chosen.any(it => it.has(feature)))
    if is_news and chosen.size < 3 { chosen.push(clash) }
  }

  chosen
}

pub spec fn is_part_of(part: Needs, whole: Needs) -> Bool {
  every feature, limit in part { whole.get(feature) == limit }
}

// There are ten features, so there are at most 1,024 of these.
fn subsets(needs: Needs) -> List<Needs> {
  claim every subset in result { is_part_of(subset, needs) }
  claim every part: Needs {
    if is_part_of(part, needs) { result.has(part) }
  }

  var all: List<Needs> = [Needs()]
  for feature, limit in needs {
    invariant every part: Needs {
      if is_part_of(part, needs) {
        any subset in all {
          every other: Feature {
            subset.get(other) == if _rest.has(other) { none } else { part.get(other) }
          }
        }
      }
    }

    all += all.map(it => including(it, feature, limit))
  }

  all
}

// The lemmas that show that no clash is missed.
part of clashes

proof fn fewer_needs_are_easier(laptops: [Laptop], part: Needs, whole: Needs) {
  claim if is_part_of(part, whole) and can_be_met(laptops, whole) { can_be_met(laptops, part) }
}

// By the time the search is `at` a subset, it has dealt with every smaller one.
proof fn smaller_parts_come_first(
  laptops: [Laptop],
  needs: Needs,
  by_size: [Needs],
  at: Int,
  found: [Needs],
) {
  require 0 <= at <= by_size.size
  require every later in at..by_size.size { by_size[at].size <= by_size[later].size }
  require every part: Needs {
    if is_part_of(part, needs) { by_size.has(part) }
  }

  require every done in by_size[..at] { is_explained(done, laptops, found) }
  claim every part: Needs {
    if is_part_of(part, needs) and (at == by_size.size or part.size < by_size[at].size) {
      is_explained(part, laptops, found)
    }
  } by {
    if by_size.find(part) is some(place) {
      prove place < at
      fewer_needs_are_easier(laptops, by_size[place], part)
    }
  }
}

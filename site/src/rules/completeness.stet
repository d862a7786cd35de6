// The page tries one build of each laptop. These proofs show that no other build would do better,
// so that "nothing fits" is true of every way in which the laptops can be ordered.
import ./builds { Build, are_for_different_parts, has_just_these_of, tailor }
import ./features { Feature, Needs }
import ./laptops { Upgrade }

pub proof fn tailoring_is_best(rival: Build, needs: Needs) {
  require rival.meets(needs)
  claim tailor(rival.laptop, needs).meets(needs)
  claim tailor(rival.laptop, needs).price() <= rival.price()

  tailored = tailor(rival.laptop, needs)
  smaller_parts_add_up_to_less(tailored.upgrades, rival.upgrades)
  prove tailored.price() <= rival.price() and tailored.weight() <= rival.weight()
  prove every feature, limit in needs {
    feature.is_less_better or tailored.amount(feature) >= limit
  }
}

pub spec fn are_alike(ours: Build, theirs: Build) -> Bool {
  every feature: Feature { ours.amount(feature) == theirs.amount(feature) }
}

pub proof fn order_of_upgrades_is_ignored(ours: Build, theirs: Build) {
  require ours.laptop == theirs.laptop and has_just_these_of(ours, theirs, theirs.laptop.upgrades)
  claim are_alike(ours, theirs)

  smaller_parts_add_up_to_less(ours.upgrades, theirs.upgrades)
  smaller_parts_add_up_to_less(theirs.upgrades, ours.upgrades)
}

proof fn smaller_parts_add_up_to_less(ours: [Upgrade], theirs: [Upgrade]) {
  require are_for_different_parts(ours)
  require every our in ours {
    any their in theirs { is_no_larger(our, their) }
  }

  claim ours.sum(it => it.price) <= theirs.sum(it => it.price)
  claim ours.sum(it => Int(it.weight)) <= theirs.sum(it => Int(it.weight))

  if ours.size > 0 and theirs.find_where(it => is_no_larger(ours[0], it)) is some(at) {
    smaller_parts_add_up_to_less(ours[1..], theirs.without(at))
  }
}

spec fn is_no_larger(our: Upgrade, their: Upgrade) -> Bool {
  our.feature == their.feature and our.price <= their.price and our.weight <= their.weight
}

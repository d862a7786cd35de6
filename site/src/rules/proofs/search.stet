// The lemmas that tie a bargain's two prices to the needs that laptops are picked by.
part of search

proof fn nothing_is_relaxed(price: Int, laptops: [Laptop], wishes: Needs, agreed: Compromise) {
  require agreed.is_empty() and is_lowest_price(price, laptops, wishes)
  claim is_lowest_price(price, laptops, relax(wishes, agreed))

  prove every build: Build { build.meets(relax(wishes, agreed)) == build.meets(wishes) }
}

proof fn bargain_sets_the_price(
  bargain: Bargain,
  laptops: [Laptop],
  wishes: Needs,
  agreed: Compromise,
) {
  require agreed.size == 1 and agreed.get(bargain.feature) == bargain.given
  require wishes.get(bargain.feature) == bargain.given.wished
    and bargain.given.loosens(bargain.feature)
  require has_lowest_price(bargain, laptops, wishes)
  claim is_lowest_price(bargain.price, laptops, relax(wishes, agreed))

  prove every feature, _ in agreed { feature == bargain.feature }
  prove every build: Build {
    build.meets(relax(wishes, agreed)) == bargain.lets_in(build, wishes)
  }
}

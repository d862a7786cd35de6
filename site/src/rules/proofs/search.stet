// Two rules that span several of a search's methods, and the lemmas that tie a bargain's prices to
// the needs that laptops are picked by.
part of search

// If the programs that are open together don't fit in a recommended laptop, the buyer has agreed to
// less memory, and that concession either lets one of them down or finds them crowded.
pub proof fn crowding_is_found(search: Search, shown: Recommendation, laptops: [Laptop]) {
  spec programs = search.answers.open_together()

  require search.recommendations(laptops) returns _ and search.recommendations(laptops).has(shown)
  require not programs.is_empty() and shown.build.amount(:memory) < room_for(programs, :memory)

  claim search.agreed.get(:memory) is some(given)
    and (given.crowding(search.answers) == room_for(programs, :memory)
      or any program in programs { given.answers_let_down(:memory, search.answers).has(program) })

  prove search.answers.habits.has(programs[0]) and programs[0].demand(:memory) > 0
  prove search.wishes().get(:memory) is some(wished) and wished >= room_for(programs, :memory)
  prove search.is_honored_by(shown.build)
}

// Agreeing to an offered bargain lowers the cheapest recommendation from its one price to the
// other, and the review doesn't take that away again.
pub proof fn saving_is_true(search: Search, bargain: Bargain, agreeing: Search, laptops: [Laptop]) {
  require search.bargains(laptops) returns _ and search.bargains(laptops).offered.has(bargain)
  require agreeing == Search { ..search, agreed: bargain.compromise(), bargain_on: bargain.feature }
  claim if search.recommendations(laptops) returns shown {
    shown.first()?.price == bargain.usual_price
  }

  claim if agreeing.recommendations(laptops) returns shown { shown.first()?.price == bargain.price }
  claim agreeing.has_struck(bargain, laptops)

  nothing_is_relaxed(bargain.usual_price, laptops, search.wishes(), search.agreed)
  bargain_sets_the_price(bargain, laptops, agreeing.wishes(), agreeing.agreed)
}

proof fn nothing_is_relaxed(price: Int, laptops: [Laptop], wishes: Needs, agreed: Compromise) {
  require agreed.is_empty() and is_lowest_price(price, laptops, wishes)
  claim is_lowest_price(price, laptops, relax(wishes, agreed))

  prove every build: Build { build.meets(relax(wishes, agreed)) == build.meets(wishes) }
}

proof fn bargain_sets_the_price(
  bargain: Bargain,
  laptops: [Laptop],
  wishes: Needs,
  agreed: Compromise,
) {
  require agreed.size == 1 and agreed.get(bargain.feature) == bargain.given
  require wishes.get(bargain.feature) == bargain.given.wished
    and bargain.given.loosens(bargain.feature)
  require has_lowest_price(bargain, laptops, wishes)
  claim is_lowest_price(bargain.price, laptops, relax(wishes, agreed))

  prove every feature, _ in agreed { feature == bargain.feature }
  prove every build: Build {
    build.meets(relax(wishes, agreed)) == bargain.lets_in(build, wishes)
  }
}

// Two rules that span several of a search's methods, and the lemmas that they need.
part of search

// If the programs that are open together don't fit in a recommended laptop, the buyer has agreed to
// less memory, and that concession either lets one of them down or finds them crowded.
pub proof fn crowding_is_found(search: Search, shown: Recommendation, laptops: [Laptop]) {
  spec programs = search.answers.open_together()

  require search.recommendations(laptops) returns _ and search.recommendations(laptops).has(shown)
  require not programs.is_empty() and shown.build.amount(:memory) < room_for(programs, :memory)

  claim search.agreed.get(:memory) is some(given)
    and (crowded_gigabytes(search.answers, given.accepted) == room_for(programs, :memory)
      or any program in programs { given.answers_let_down(:memory, search.answers).has(program) })

  prove search.answers.habits.has(programs[0]) and programs[0].demand(:memory) > 0
  prove search.wishes().get(:memory) is some(wished) and wished >= room_for(programs, :memory)
  prove search.is_honored_by(shown.build)
}

// Agreeing to an offered bargain lowers the cheapest recommendation from its one price to the
// other, and the review doesn't take that away again.
pub proof fn saving_is_true(search: Search, bargain: Bargain, agreeing: Search, laptops: [Laptop]) {
  require search.bargains(laptops) returns _ and search.bargains(laptops).offered.has(bargain)
  require agreeing == Search { ..search, agreed: bargain.compromise(), bargain_on: bargain.feature }
  claim if search.recommendations(laptops) returns shown {
    shown.first()?.price == bargain.usual_price
  } by {
    prove is_lowest_price(bargain.usual_price, laptops, it => it.meets(search.wishes()))
    needs_follow_wishes(search.wishes(), search.agreed)
  }

  claim if agreeing.recommendations(laptops) returns shown {
    shown.first()?.price == bargain.price
  } by {
    prove agreeing.has_struck(bargain, laptops)
    prove is_lowest_price(bargain.price, laptops, it => bargain.lets_in(it, agreeing.wishes()))
    needs_follow_bargain(bargain, agreeing.wishes(), agreeing.agreed)
  }

  claim agreeing.has_struck(bargain, laptops)
}

// Laptops are picked by the needs, while a bargain's claims speak of the wishes. These two lemmas
// say which builds the needs let in, before a bargain is agreed to and after.
proof fn needs_follow_wishes(wishes: Needs, agreed: Compromise) {
  require agreed.is_empty()
  claim every build: Build { build.meets(relax(wishes, agreed)) == build.meets(wishes) }
}

proof fn needs_follow_bargain(bargain: Bargain, wishes: Needs, agreed: Compromise) {
  require agreed.size == 1 and agreed.get(bargain.feature) == bargain.given
  require wishes.get(bargain.feature) == bargain.given.wished
    and bargain.given.loosens(bargain.feature)
  claim every build: Build {
    build.meets(relax(wishes, agreed)) == bargain.lets_in(build, wishes)
  }

  prove every feature, _ in agreed { feature == bargain.feature }
}

// One buyer's search: what they've answered, the wishes that they won't budge on, and the
// compromise that they've agreed to, if any.
import json { Json }
import ./answers { Answers }
import ./bargains {
  Bargain, appraise, find_bargains, has_lowest_price, is_lowest_at_any_budget, is_sound,
  is_worth_offering, would_save,
}
import ./builds { Build, anything_fits, is_lowest_price, is_needed }
import ./clashes { find_clashes }
import ./compromises { Compromise, is_fair, meets_firm, offers, relax, spares, suits }
import ./features { Feature, Needs }
import ./habits { Habit }
import ./laptops { Laptop }
import ./picks { Merit, Pick, recommend }
import ./receipts { Line, is_in_proportion, is_traced, itemize }
import ./wishes { is_enough, needs_from, room_for, wish_for }

part proofs/search

pub type Search {
  pub readonly answers: Answers = Answers {},
  pub readonly agreed: Compromise = Map(),
  pub readonly firm: List<Feature> = [],
  // If the compromise was agreed as a bargain, and not because nothing fitted, this is its wish.
  pub readonly bargain_on: Feature? = none,
}
  // Only `agree_to` puts a compromise in place. Anything else keeps it whole, or clears it.
  claim every method except [agree_to] {
    (identical(@agreed, old @agreed) and @bargain_on == old @bargain_on) or @agreed.is_empty()
  }
  claim every method except [set_firm] { @firm == old @firm }
  // An answer only comes to be let down by the buyer's agreeing to it.
  claim every method except [agree_to] {
    every habit: Habit {
      if @lets_down(habit) { (old self).lets_down(habit) }
    }
  }

pub Search is Json

// This has all that the page shows about a laptop that it recommends.
pub data Recommendation { build: Build, merits: List<Merit>, lines: List<Line>, price: Int }

// `features` are the wishes that have a bargain, even if it isn't offered because they're firm.
pub data Bargains { features: List<Feature>, offered: List<Bargain> }

pub fn Search.new(answers: Answers) -> Search {
  claim result.answers == answers and result.agreed.is_empty() and result.firm.is_empty()

  Search { answers }
}

// The buyer has given this answer, and has accepted a figure that isn't enough for it by itself.
spec fn Search.lets_down(self, habit: Habit) -> Bool {
  @answers.habits.has(habit) and any feature, given in @agreed {
    habit.demand(feature) > 0 and not is_enough(given.accepted, habit, feature)
  }
}

spec fn Search.lets_down_only(self, known: Answers) -> Bool {
  every habit: Habit {
    if @lets_down(habit) { known.habits.has(habit) }
  }
}

// Changes the answers. Sets the compromise aside, and returns true, if it lets down a new answer or
// no longer passes the review.
pub fn Search.revise(edit self, revised: Answers, laptops: [Laptop]) -> Bool {
  spec kept = Search { ..old self, answers: revised }
  claim result == not (kept.lets_down_only(old @answers) and kept.is_settled(laptops))
  claim if result { @agreed.is_empty() and @answers == revised } else { identical(self, kept) }

  earlier = replace(edit @answers, revised)
  if not @is_stretched_since(earlier) { return @review_compromise(laptops) }
  @withdraw_compromise()
  true
}

pub fn Search.drop_superseded(edit self) { @answers.drop_superseded() }

// `seen` are the answers that the offer was shown for, which another tab may since have changed.
// If it lets down any other, this leaves no compromise, and returns false.
pub fn Search.agree_to(
  edit self,
  chosen: Compromise,
  seen: Answers,
  bargain_on: Feature? = none,
) -> Bool {
  claim result == Search { ..old self, agreed: chosen }.lets_down_only(seen)
  claim if result {
    identical(@agreed, chosen) and @bargain_on == bargain_on
  } else {
    @agreed.is_empty()
  }

  claim @answers == old @answers and @lets_down_only(seen)

  @agreed = chosen
  @bargain_on = bargain_on
  if not @is_stretched_since(seen) { return true }
  @withdraw_compromise()
  false
}

fn Search.is_stretched_since(self, earlier: Answers) -> Bool {
  @answers.habits.any(habit => {
    not earlier.habits.has(habit)
      and @agreed.any((feature, given) => given.lets_down(feature, habit))
  })
}

pub fn Search.withdraw_compromise(edit self) {
  claim @agreed.is_empty() and @answers == old @answers

  @agreed = Map()
  @bargain_on = none
}

pub fn Search.set_firm(edit self, feature: Feature, is_firm: Bool) {
  claim every other: Feature {
    @firm.has(other) == if other == feature { is_firm } else { old @firm.has(other) }
  }

  claim identical(self, Search { ..old self, firm: @firm })

  @firm.retain(it => it != feature)
  if is_firm { @firm.push(feature) }
}

pub fn Search.wishes(self) -> Needs {
  // The claims below judge by these wishes, so they have to be all that the answers call for.
  claim every feature: Feature { result.get(feature) == wish_for(@answers, feature)?.limit }

  needs_from(@answers)
}

pub fn Search.needs(self) -> Needs { relax(@wishes(), @agreed) }

pub fn Search.recommendations(self, laptops: [Laptop]) -> List<Recommendation> {
  claim result.size <= 3
  claim result.map(it => Pick { build: it.build, merits: it.merits })
    == recommend(laptops, @needs())
  claim result.is_empty() == not anything_fits(laptops, @needs())
  claim if result.first() is some(first) { is_lowest_price(first.price, laptops, @needs()) }
  claim every shown in result {
    laptops.has(shown.build.laptop) and @is_honored_by(shown.build)
  }

  claim every shown in result { @is_priced_fairly(shown) }
  claim every shown in result { @is_not_oversold(shown.build) }

  // A laptop is enough for each answer by itself, apart from those that the compromise lets down.
  claim every shown in result { @is_served_by(shown.build) }

  // Nobody is shown a price above both their budget and any figure that they agreed to.
  claim every shown in result {
    if @answers.budget is some(budget) and shown.price > budget {
      @agreed.get(:price) is some(given) and shown.price <= given.accepted
    }
  }

  recommend(laptops, @needs()).map(pick => @present(pick))
}

fn Search.present(self, pick: Pick) -> Recommendation {
  proved require pick.build.meets(@needs())
  proved require every upgrade in pick.build.upgrades {
    is_needed(upgrade, pick.build.laptop, @needs())
  }

  claim result.build == pick.build and result.merits == pick.merits
  claim @is_honored_by(result.build)
    and @is_not_oversold(result.build)
    and @is_priced_fairly(result)
  claim @is_served_by(result.build)

  Recommendation {
    build: pick.build,
    merits: pick.merits,
    lines: itemize(pick.build, @answers),
    price: pick.build.price(),
  }
}

// It meets every wish, unless the buyer agreed to relax that very wish, and then it meets what
// they agreed to.
spec fn Search.is_honored_by(self, build: Build) -> Bool {
  every feature, wished in @wishes() {
    feature.is_met(build.amount(feature), wished)
      or (@agreed.get(feature) is some(given)
        and given.wished == wished
        and feature.is_met(build.amount(feature), given.accepted))
  }
}

spec fn Search.is_served_by(self, build: Build) -> Bool {
  every habit in @answers.habits {
    @lets_down(habit) or every feature: Feature {
      if feature != :price and habit.demand(feature) > 0 {
        is_enough(build.amount(feature), habit, feature)
      }
    }
  }
}

// The price is the base price plus the listed upgrades, and each of those is needed and traced.
spec fn Search.is_priced_fairly(self, shown: Recommendation) -> Bool {
  laptop = shown.build.laptop
  shown.price == laptop.base.price + shown.lines.sum(it => it.upgrade.price)
    and shown.lines.map(it => it.upgrade) == shown.build.upgrades
    and every line in shown.lines {
      is_needed(line.upgrade, laptop, @needs())
        and is_traced(line, @answers)
        and is_in_proportion(line, @answers)
    }
}

// Whatever the compromise says, the answers alone justify each upgrade: neither the base model nor
// a smaller upgrade would meet the wish.
spec fn Search.is_not_oversold(self, build: Build) -> Bool {
  every upgrade in build.upgrades {
    @wishes().get(upgrade.feature) is some(wished)
      and build.laptop.base.amount(upgrade.feature) < wished
      and every other in build.laptop.upgrades {
        if other.feature == upgrade.feature and other.amount < upgrade.amount {
          other.amount < wished
        }
      }
  }
}

// If the programs that are open together don't fit in a recommended laptop, the buyer has agreed to
// less memory, and that concession either lets one of them down or finds them crowded.
pub proof fn crowding_is_found(search: Search, shown: Recommendation, laptops: [Laptop]) {
  spec programs = search.answers.open_together()

  require search.recommendations(laptops) returns _ and search.recommendations(laptops).has(shown)
  require not programs.is_empty() and shown.build.amount(:memory) < room_for(programs, :memory)

  claim search.agreed.get(:memory) is some(given)
    and (given.crowding(search.answers) == room_for(programs, :memory)
      or any program in programs { given.answers_let_down(:memory, search.answers).has(program) })

  prove search.answers.habits.has(programs[0]) and programs[0].demand(:memory) > 0
  prove search.wishes().get(:memory) is some(wished) and wished >= room_for(programs, :memory)
  prove search.is_honored_by(shown.build)
}

pub fn Search.clashes(self, laptops: [Laptop]) -> List<Needs> {
  // A buyer who's recommended nothing is told why, whatever their compromise says.
  claim if @recommendations(laptops).is_empty() { not result.is_empty() }
  claim if not laptops.is_empty() {
    every clash in result { not clash.is_empty() }
  }

  claim identical(result, find_clashes(laptops, @wishes()))

  find_clashes(laptops, @wishes())
}

// Returns what would be recommended if the buyer agreed to this offer.
pub fn Search.preview(self, offer: Compromise, laptops: [Laptop]) -> List<Recommendation> {
  Search { ..self, agreed: offer }.recommendations(laptops)
}

pub fn Search.compromises(self, laptops: [Laptop]) -> List<Compromise> {
  claim every offer in result { not @preview(offer, laptops).is_empty() }

  // A review keeps a fair compromise, so an offer isn't set aside as soon as it's agreed to.
  claim every offer in result { is_fair(offer, laptops, @wishes()) and spares(offer, @firm) }

  // There's no dead end: a buyer who's recommended nothing gets an offer, so long as some laptop
  // meets the wishes that they're firm on.
  claim if @recommendations(laptops).is_empty() {
    result.is_empty() == not any build: Build {
      laptops.has(build.laptop) and meets_firm(build, @wishes(), @firm)
    }
  }

  if anything_fits(laptops, @wishes()) { [] } else { offers(laptops, @wishes(), @firm) }
}

pub fn Search.bargains(self, laptops: [Laptop]) -> Bargains {
  claim every bargain in result.offered {
    @agreed.is_empty()
      and not @firm.has(bargain.feature)
      and is_worth_offering(bargain, laptops, @wishes(), @answers)
  }

  // No bargain is missed, and nor is a larger saving on the same wish.
  claim every feature: Feature {
    every build: Build {
      if @agreed.is_empty()
          and not @firm.has(feature)
          and would_save(build, feature, laptops, @wishes(), @answers) {
        any bargain in result.offered {
          bargain.feature == feature and bargain.price <= build.price()
        }
      }
    }
  }

  claim every feature: Feature {
    result.features.has(feature)
      == (@agreed.is_empty()
        and any build: Build { would_save(build, feature, laptops, @wishes(), @answers) })
  }

  claim result.offered.all_distinct(it => it.feature)

  if not @agreed.is_empty() { return Bargains { features: [], offered: [] } }
  found = find_bargains(laptops, @wishes(), @answers)
  Bargains {
    features: found.map(it => it.feature),
    offered: found.filter(it => not @firm.has(it.feature)),
  }
}

// Agreeing to an offered bargain lowers the cheapest recommendation from its one price to the
// other, and the review doesn't take that away again.
pub proof fn saving_is_true(search: Search, bargain: Bargain, agreeing: Search, laptops: [Laptop]) {
  require search.bargains(laptops) returns _ and search.bargains(laptops).offered.has(bargain)
  require agreeing == Search { ..search, agreed: bargain.compromise(), bargain_on: bargain.feature }
  claim if search.recommendations(laptops) returns shown {
    shown.first()?.price == bargain.usual_price
  }

  claim if agreeing.recommendations(laptops) returns shown { shown.first()?.price == bargain.price }
  claim agreeing.has_struck(bargain, laptops)

  nothing_is_relaxed(bargain.usual_price, laptops, search.wishes(), search.agreed)
  bargain_sets_the_price(bargain, laptops, agreeing.wishes(), agreeing.agreed)
}

// Returns the bargain that's been agreed to, with its prices for the current answers.
pub fn Search.agreed_bargain(self, laptops: [Laptop]) -> Bargain? {
  claim every bargain: Bargain { (result == bargain) == @has_struck(bargain, laptops) }

  // The saving that the buyer is told of is true, whatever has become of their budget.
  claim if result is some(bargain) {
    @recommendations(laptops).first()?.price == bargain.price
      and is_lowest_at_any_budget(bargain.usual_price, laptops, @wishes())
      and bargain.price < bargain.usual_price
  } by {
    if result is some(bargain) { bargain_sets_the_price(bargain, laptops, @wishes(), @agreed) }
  }

  feature = try @bargain_on
  if @agreed.size != 1 { return none }
  appraise(feature, try @agreed.get(feature), laptops, @wishes(), @answers)
}

spec fn Search.has_struck(self, bargain: Bargain, laptops: [Laptop]) -> Bool {
  @bargain_on == bargain.feature
    and @agreed.size == 1
    and @agreed.get(bargain.feature) == bargain.given
    and is_sound(bargain, laptops, @wishes(), @answers)
}

// Drops a compromise that no longer suits the answers: a wish that it relaxed has changed, or it
// gives up more than it now has to, or it's no longer enough, or it's a bargain that has stopped
// being one. Returns true if it dropped one.
pub fn Search.review_compromise(edit self, laptops: [Laptop]) -> Bool {
  claim result == not (old self).is_settled(laptops)
  claim if result {
    @agreed.is_empty() and @answers == old @answers
  } else {
    identical(self, old self)
  }

  if @agreed.is_empty() { return false }
  is_kept = if @bargain_on is none {
    suits(@agreed, laptops, @wishes())
  } else {
    @agreed_bargain(laptops) is not none
  }

  if is_kept { return false }
  @withdraw_compromise()
  true
}

pub fn Search.reviewed(self, laptops: [Laptop]) -> Search {
  claim result.answers == @answers and result.firm == @firm
  claim if @is_settled(laptops) { identical(result, self) } else { result.agreed.is_empty() }

  var search = self
  _ = search.review_compromise(laptops)
  search
}

spec fn Search.is_settled(self, laptops: [Laptop]) -> Bool {
  @agreed.is_empty()
    or (@bargain_on is none and is_fair(@agreed, laptops, @wishes()))
    or any bargain: Bargain { @has_struck(bargain, laptops) }
}

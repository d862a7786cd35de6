// One buyer's search: what they've answered, the wishes that they won't budge on, and the
// compromise that they've agreed to, if any. Its parts have all that follows from those.
import json { Json }
import ./answers { Answers }
import ./bargains {
  Bargain, appraise, find_bargains, is_sound, is_worth_offering, meets_all_but, would_save,
}
import ./builds { Build, anything_fits, is_lowest_price, is_needed }
import ./clashes { find_clashes }
import ./compromises { is_fair, meets_firm, offers, spares, suits }
import ./concessions { Compromise, crowded_gigabytes, relax }
import ./features { Feature, Needs }
import ./habits { Habit }
import ./laptops { Laptop }
import ./picks { Merit, Pick, recommend }
import ./receipts { Line, is_in_proportion, is_traced, itemize }
import ./wishes { is_enough, needs_from, room_for, wish_for }

part search/recommendations, search/impasse, search/savings, search/agreement, proofs/search

pub type Search {
  pub readonly answers: Answers = Answers {},
  pub readonly agreed: Compromise = Map(),
  pub readonly firm: List<Feature> = [],
  // If the compromise was agreed as a bargain, and not because nothing fitted, this is its wish.
  pub readonly bargain_on: Feature? = none,
}
  // Only `agree_to` puts a compromise in place. Anything else keeps it whole, or clears it.
  claim every method except [agree_to] {
    (identical(@agreed, old @agreed) and @bargain_on == old @bargain_on) or @agreed.is_empty()
  }
  claim every method except [set_firm] { @firm == old @firm }
  // An answer only comes to be let down by the buyer's agreeing to it.
  claim every method except [agree_to] {
    every habit: Habit {
      if @lets_down(habit) { (old self).lets_down(habit) }
    }
  }

pub Search is Json

pub fn Search.new(answers: Answers) -> Search {
  claim result.answers == answers and result.agreed.is_empty() and result.firm.is_empty()

  Search { answers }
}

pub fn Search.drop_superseded(edit self) { @answers.drop_superseded() }

pub fn Search.set_firm(edit self, feature: Feature, is_firm: Bool) {
  claim every other: Feature {
    @firm.has(other) == if other == feature { is_firm } else { old @firm.has(other) }
  }

  claim identical(self, Search { ..old self, firm: @firm })

  @firm.retain(it => it != feature)
  if is_firm { @firm.push(feature) }
}

pub fn Search.wishes(self) -> Needs {
  // The claims below judge by these wishes, so they have to be all that the answers call for.
  claim every feature: Feature { result.get(feature) == wish_for(@answers, feature)?.limit }

  needs_from(@answers)
}

pub fn Search.needs(self) -> Needs { relax(@wishes(), @agreed) }

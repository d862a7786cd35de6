// Agreeing to a compromise, and when it's set aside. There are two grounds for that:
// - It lets down a new answer, which the buyer hadn't given when they agreed. Only a change can do
//   that, so `agree_to` and `revise` look for it.
// - It fails the review, which goes by the search as it stands, and so can judge a saved one too.
part of search

// `seen` are the answers that the offer was shown for, which another tab may since have changed.
// If it lets down any other, this leaves no compromise, and returns false. For a bargain,
// `bargain_on` is the wish that gives, and marks it to be reviewed by a bargain's rules.
pub fn Search.agree_to(
  edit self,
  chosen: Compromise,
  seen: Answers,
  bargain_on: Feature? = none,
) -> Bool {
  claim result == Search { ..old self, agreed: chosen }.lets_down_only(seen)
  claim if result {
    identical(@agreed, chosen) and @bargain_on == bargain_on
  } else {
    @agreed.is_empty()
  }

  claim @answers == old @answers and @lets_down_only(seen)

  @agreed = chosen
  @bargain_on = bargain_on
  if not @lets_down_new_answer(seen) { return true }
  @withdraw_compromise()
  false
}

// Changes the answers. Sets the compromise aside, and returns true, if it lets down a new answer or
// no longer passes the review.
pub fn Search.revise(edit self, revised: Answers, laptops: [Laptop]) -> Bool {
  spec kept = Search { ..old self, answers: revised }
  claim result == not (kept.lets_down_only(old @answers) and kept.is_settled(laptops))
  claim if result { @agreed.is_empty() and @answers == revised } else { identical(self, kept) }

  earlier = replace(edit @answers, revised)
  if not @lets_down_new_answer(earlier) { return @review_compromise(laptops) }
  @withdraw_compromise()
  true
}

// An answer is new if it isn't among the `known` ones.
fn Search.lets_down_new_answer(self, known: Answers) -> Bool {
  @answers.habits.any(habit => {
    not known.habits.has(habit) and @agreed.any((feature, given) => given.lets_down(feature, habit))
  })
}

// Drops a compromise that no longer suits the answers: a wish that it relaxed has changed, or it
// gives up more than it now has to, or it's no longer enough, or it's a bargain that has stopped
// being one. Returns true if it dropped one.
pub fn Search.review_compromise(edit self, laptops: [Laptop]) -> Bool {
  claim result == not (old self).is_settled(laptops)
  claim if result {
    @agreed.is_empty() and @answers == old @answers
  } else {
    identical(self, old self)
  }

  if @agreed.is_empty() { return false }
  is_kept = if @bargain_on is none {
    suits(@agreed, laptops, @wishes())
  } else {
    @agreed_bargain(laptops) is not none
  }

  if is_kept { return false }
  @withdraw_compromise()
  true
}

// Returns the search as the review would leave it.
pub fn Search.reviewed(self, laptops: [Laptop]) -> Search {
  claim result.answers == @answers and result.firm == @firm
  claim if @is_settled(laptops) { identical(result, self) } else { result.agreed.is_empty() }

  var search = self
  _ = search.review_compromise(laptops)
  search
}

pub fn Search.withdraw_compromise(edit self) {
  claim @agreed.is_empty() and @answers == old @answers

  @agreed = Map()
  @bargain_on = none
}

// The buyer has given this answer, and has accepted a figure that isn't enough for it by itself.
spec fn Search.lets_down(self, habit: Habit) -> Bool {
  @answers.habits.has(habit) and any feature, given in @agreed {
    habit.demand(feature) > 0 and not is_enough(given.accepted, habit, feature)
  }
}

spec fn Search.lets_down_only(self, known: Answers) -> Bool {
  every habit: Habit {
    if @lets_down(habit) { known.habits.has(habit) }
  }
}

// There's no compromise, or it passes the review.
spec fn Search.is_settled(self, laptops: [Laptop]) -> Bool {
  @agreed.is_empty()
    or (@bargain_on is none and is_fair(@agreed, laptops, @wishes()))
    or any bargain: Bargain { @has_struck(bargain, laptops) }
}

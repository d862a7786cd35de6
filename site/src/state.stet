// The buyer's search, which is kept in the browser, and all the ways to change it.
import json
import storage
import widgets/toasts
import ./rules/answers { Answers }
import ./rules/bargains { Bargain }
import ./rules/builds
import ./rules/catalog { catalog }
import ./rules/concessions { Compromise }
import ./rules/features { Feature, Needs, without }
import ./rules/habits { Habit }
import ./rules/search { Bargains, Recommendation, Search }
import ./rules/wishes { wish_for }

const unsuitable_notice = "Your compromise no longer suits your answers, so we've set it aside."

live saved = storage.slot(
  "search",
  Search(Answers {}),
  from_text: read_search,
  on.outside_change: withdraw_undo(),
)

fn read_search(text: Str) -> Search? {
  var search = try json.try_decode<Search>(text)
  search.drop_superseded()
  search
}

// What's saved may come from another tab, or from a visit when the catalog was different. So the
// page only ever shows it after a review.
live current = @saved.value.reviewed(catalog)

pub live answers = @current.answers
pub live agreed = @current.agreed
pub live firm = @current.firm
pub live wishes = @current.wishes()
pub live needs = @current.needs()
pub live recommendations = @current.recommendations(catalog)
pub live matches = builds.matches(catalog, @needs)

pub live matches_at_any_price =
  builds.matches(catalog, without(@needs, :price)).sorted_by(it => it.price())

pub fn reasons_for(feature: Feature) -> List<Habit> { wish_for(@answers, feature)?.reasons else [] }

pub fn clashes() -> List<Needs> { @current.clashes(catalog) }

pub fn compromises() -> List<Compromise> { @current.compromises(catalog) }

pub fn find_bargains() -> Bargains { @current.bargains(catalog) }

pub fn agreed_bargain() -> Bargain? { @current.agreed_bargain(catalog) }

pub fn recommendations_with(compromise: Compromise) -> List<Recommendation> {
  @current.preview(compromise, catalog)
}

pub fn agree_to(compromise: Compromise, bargain_on: Feature? = none) {
  seen = copy @answers
  if not @saved.change(it => it.agree_to(compromise, seen, bargain_on: bargain_on)) {
    toasts.show(unsuitable_notice)
  }
}

pub fn withdraw_compromise() { @saved.change(it => it.withdraw_compromise()) }

pub fn set_firm(feature: Feature, is_firm: Bool) {
  @saved.change(it => it.set_firm(feature, is_firm))
}

pub fn set_habit(habit: Habit, is_chosen: Bool) {
  revise(it => if is_chosen { it.choose(habit) } else { it.drop(habit) })
}

pub fn set_run_alone(program: Habit, is_alone: Bool) {
  revise(it => it.set_run_alone(program, is_alone))
}

pub fn set_budget(budget: u16?) { revise(it => it.budget = budget) }

fn revise(change: pure fn(edit Answers)) {
  withdraw_undo()
  was_dropped = @saved.change(search => {
    var revised = copy search.answers
    change(edit revised)
    search.revise(revised, catalog)
  })

  if was_dropped {
    toasts.show("Your answers changed, so we've set your compromise aside.")
  }
}

// If the review hid a saved compromise, this drops it for good and tells the buyer.
task forget_unsuitable_compromise {
  run while @saved.value.agreed != @agreed

  if @saved.change(it => it.review_compromise(catalog)) { toasts.show(unsuitable_notice) }
}

// The buyer's own search, for as long as Undo is on offer.
var displaced: Search? = none

// Replaces the whole search, and offers to bring back the buyer's own. If this follows another
// replacement, that's the search from before the first.
pub fn start_with(fresh: Answers, notice: Str) {
  @saved.read_again()  // This tab may have missed another's save.
  own = @displaced else copy @saved.value
  @saved.set(Search(fresh))
  if own.answers != Answers {} { offer_undo(own, notice) }
}

action offer_undo(own: Search, notice: Text) {
  restart if running

  @displaced = own
  if await toasts.show_with_button(notice, "Undo", duration: 0s) { undo() }
  @displaced = none
}

fn undo() {
  @saved.read_again()  // If this finds another tab's save, that withdraws the Undo.
  if @displaced is some(own) {
    @saved.set(own)
  } else {
    toasts.show("Your search has changed in another tab, so we've left it as it is.")
  }
}

// A change of answers or another tab's save calls this, so that Undo can't erase it. Ticks and
// compromises don't, since trying them is part of looking at an example.
fn withdraw_undo() {
  offer_undo.stop()
  @displaced = none
}

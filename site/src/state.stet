// The buyer's search, which is kept in the browser, and all the ways to change it.
import storage
import ./rules/builds
import ./rules/catalog { catalog }
import ./rules/features { Feature, without }
import ./rules/habits { Habit }
import ./rules/search { Search }
import ./rules/wishes { wish_for }

live saved = storage.slot("search", Search {})

pub live answers = @saved.value.answers
pub live wishes = @saved.value.wishes()
pub live needs = @saved.value.needs()
pub live recommendations = @saved.value.recommendations(catalog)
pub live matches = builds.matches(catalog, @needs)

pub live matches_at_any_price =
  builds.matches(catalog, without(@needs, :price)).sorted_by(it => it.price())

pub fn reasons_for(feature: Feature) -> List<Habit> { wish_for(@answers, feature)?.reasons else [] }

pub fn set_habit(habit: Habit, is_chosen: Bool) {
  @saved.change(it => if is_chosen { it.answers.choose(habit) } else { it.answers.drop(habit) })
}

pub fn set_run_alone(program: Habit, is_alone: Bool) {
  @saved.change(it => it.answers.set_run_alone(program, is_alone))
}

pub fn set_budget(budget: u16?) { @saved.change(it => it.answers.budget = budget) }

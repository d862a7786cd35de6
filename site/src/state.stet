// The buyer's search, which is kept in the browser, and all the ways to change it.
import storage
import ./rules/habits { Habit }
import ./rules/search { Search }

live saved = storage.slot("search", Search {})

pub live answers = @saved.value.answers

pub fn set_habit(habit: Habit, is_chosen: Bool) {
  @saved.change(it => if is_chosen { it.answers.choose(habit) } else { it.answers.drop(habit) })
}

// Ready-made buyers, for someone who wants to see the results before answering anything.
import router
import ../rules/answers { Answers }
import ../state

table Example  | label: Str {
  student      | "A student"
  photographer | "A photographer"
  filmmaker    | "A filmmaker who wants it all"
}

table answers_of(example: Example) -> Answers {
  :student      => Answers {
    habits: [:tabs, :office, :calls, :some_photos, :commute, :full_day],
    budget: 1200,
  }
  :photographer => Answers {
    habits: [:web, :photo_editing, :raw_photos, :outings, :half_day, :printing],
    budget: 2000,
  }
  :filmmaker    => Answers {
    habits: [:tabs, :video_editing, :some_photos, :commute, :full_day],
    budget: 1600,
  }
}

fn try_example(example: Example) {
  state.start_with(answers_of(example), "We've replaced your answers with the example's.")
  router.push("/?step=results")
}

pub view Examples() {
  <div class="row" role="group" aria-label="Examples">
    <span class="muted">"Just looking? Shop as"</span>
    for example in Example.all {
      <button class="small" on.click={try_example(example)}>{example.label}</button>
    }
  </div>
}

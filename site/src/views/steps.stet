// The order of the screens, and the links between them.
import icons { Icon }
import ../rules/habits { Topic }
import ../state

pub table Step | label: Str | topic: Topic? {
  programs     | "Programs" | :programs
  together     | "At once"  | none
  games        | "Games"    | :games
  photos       | "Photos"   | :photos
  travel       | "Travel"   | :travel
  battery      | "Battery"  | :outlets
  screen       | "Screen"   | :screen
  budget       | "Budget"   | none
  results      | "Results"  | none
  catalog      | "Catalog"  | none
}

fn is_answered(step: Step) -> Bool {
  match step {
    :together => not state.answers.programs().is_empty()
    :budget => state.answers.budget is not none
    else => state.answers.habits.any(it => it.topic == step.topic)
  }
}

fn is_worth_asking(step: Step) -> Bool { step != :together or state.answers.programs().size > 1 }

pub view Progress(current: Step) {
  <nav class="progress" aria-label="Steps">
    for step in Step.all {
      <a
        href="?step={step.name}"
        class.answered={is_answered(step)}
        aria-current={if step == current { "step" }}
      >
        <span>{step.label}</span>
      </a>
    }
  </nav>
}

pub view BackAndNext(current: Step) {
  <footer class="onward">
    if Step.all[..Int(current)].last_where(is_worth_asking) is some(previous) {
      <a class="button ghost" href="?step={previous.name}"><Icon name={icons.arrow_left}/>"Back"</a>
    }
    // On a phone, the sidebar is out of sight below the question.
    <span class="count">{state.matches.size.with_noun("match", "matches")}</span>
    if Step.all[Int(current) + 1..].first_where(is_worth_asking) is some(next) {
      <a
        class="button next"
        class.primary={next == :results or is_answered(current)}
        href="?step={next.name}"
      >
        if next == :results {
          "Find my laptop"
        } else if is_answered(current) {
          "Next"
        } else {
          "Skip"
        }
        <Icon name={icons.arrow_right}/>
      </a>
    }
  </footer>
}

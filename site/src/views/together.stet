// Asks which programs are open at once, and shows them filling up the memory.
import ../rules/habits { Habit, system_share }
import ../rules/wishes { needed_together }
import ../state
import ../wording { because }
import ./heading { Heading }

pub view Together() {
  live programs = state.answers.programs()

  <Heading
    title="Which are open at the same time?"
    detail="Picture your busiest hour, and untick any that you'd only run on its own."
  />
  if @programs.is_empty() {
    <p class="panel">
      "You haven't picked any programs. "
      <a href="?step=programs">"Pick some"</a>
      ", or skip ahead."
    </p>
  } else {
    <div class="row" role="group" aria-label="Open at the same time">
      for program in @programs {
        <label class="pill">
          <input
            type="checkbox"
            checked={not state.answers.run_alone.has(program)}
            on.change={state.set_run_alone(program, not checked)}
          />
          {program.label}
        </label>
      }
    </div>
    <Desktop programs={state.answers.open_together()}/>
  }
}

view Desktop(programs: List<Habit>) {
  live total = needed_together(programs, :memory)

  <figure>
    <div class="desktop">
      <ProgramWindow name="The system" gigabytes={system_share(:memory)}/>
      for program in programs {
        <ProgramWindow
          name={program.label}
          gigabytes={program.demand(:memory)}
          class="series-{Int(program) % 8}"
        />
      }
    </div>
    <div class="keyboard"></div>
    <figcaption aria-live="polite">
      "Each block is a gigabyte. Together, these take " <strong>"{@total} GB of memory"</strong> "."
      if state.wishes.get(:memory) is some(needed) and needed > @total {
        " You still need {needed} GB {because(state.reasons_for(:memory))}."
      }
    </figcaption>
  </figure>
}

view ProgramWindow(name: Str, gigabytes: Int, ...div) {
  <div class="window" ...>
    <span class="name">{name}</span>
    <span class="blocks" role="img" aria-label="{gigabytes} GB">
      for _ in 0..gigabytes { <i></i> }
    </span>
  </div>
}

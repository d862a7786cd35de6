// Asks for a budget, and shows it against the prices of the laptops that fit in every other way.
import ../rules/builds { Build }
import ../state
import ../wording { dollars }
import ./heading { Heading }
import ./steady_slider { SteadySlider }

// The slider's far end stands for no limit. It's above the dearest build, so it also ends the
// chart.
const slider_end = 4500

pub view Budget() {
  live position = Int(state.answers.budget else slider_end)
  live amount = if state.answers.budget is none { "No limit" } else { dollars(@position) }

  <Heading
    title="What would you like to spend?"
    detail="Name the figure that you'd be happy with. If it's not enough, we'll say what could give."
  />
  <div class="panel budget">
    <div class="control">
      <p class="amount">{@amount}</p>
      <SteadySlider
        aria-label="Most you'd spend"
        aria-valuetext={@amount}
        min="0"
        max={slider_end}
        step="50"
        position={@position}
        on.slide={state.set_budget(if value < slider_end { u16.of(value) } else { none })}
      />
    </div>
    if state.matches_at_any_price.is_empty() {
      <p class="muted">
        "No laptop meets your other needs at any price. We'll sort that out next."
      </p>
    } else {
      <ul aria-label="Prices with the upgrades that you need">
        for build in state.matches_at_any_price key build.laptop.name {
          <PriceBar build={build} budget={@position}/>
        }
      </ul>
      <p class="legend">
        <i class="base"></i>"Base price" <i class="extra"></i>"Upgrades that you need"
      </p>
    }
  </div>
}

view PriceBar(build: Build, budget: Int) {
  base = build.laptop.base.price

  <li class.over={build.price() > budget}>
    <span class="name">"{build.laptop.name} " <b>{dollars(build.price())}</b></span>
    <span class="track">
      <i class="base" style.width="{percent(base)}%"></i>
      <i class="extra" style.width="{percent(build.price() - base)}%"></i>
      if budget < slider_end { <i class="limit" style.left="{percent(budget)}%"></i> }
    </span>
  </li>
}

fn percent(amount: Int) -> F64 { F64(amount * 100) / F64(slider_end) }

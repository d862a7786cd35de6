// The "I won't budge on" ticks, which go with both the offers and the bargains.
import ../rules/features { Feature }
import ../state
import ../wording { describe }

pub view FirmWishes(features: List<Feature>) {
  <div class="row" role="group" aria-label="Wishes that can't give">
    <span class="muted">"I won't budge on"</span>
    for feature, limit in state.wishes if features.has(feature) {
      <label class="pill">
        <input
          type="checkbox"
          checked={state.firm.has(feature)}
          on.change={state.set_firm(feature, checked)}
        />
        {describe(feature, limit)}
      </label>
    }
  </div>
}

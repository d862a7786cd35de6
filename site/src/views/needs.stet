// What the buyer needs and why, as the sidebar, the results and each clash show it.
import icons { Icon }
import ../rules/features { Feature }
import ../state
import ../wording { because, describe }
import ./drawings { feature_icon }

pub view NeedList() {
  <h2 class="eyebrow">"What you need"</h2>
  if state.needs.is_empty() {
    <p class="muted">
      "Nothing yet. Each answer turns into hardware here, and the laptops that can't keep up will close their lids."
    </p>
  } else {
    <ul class="needs">
      for feature, limit in state.needs { <li><Need feature={feature} limit={limit}/></li> }
    </ul>
  }
}

pub view Need(feature: Feature, limit: Int) {
  <div class="need">
    <span class="symbol"><Icon name={feature_icon(feature)}/></span>
    <strong>{describe(feature, limit)}</strong>
    if state.wishes.get(feature) is some(wished) and wished != limit {
      <small class="conceded">"a compromise, in place of “{describe(feature, wished)}”"</small>
      if is_share_left_off(feature) { <small>{origin(feature)}</small> }
    } else {
      <small>{origin(feature)}</small>
    }
  </div>
}

// Only the budget has no habits behind it.
fn origin(feature: Feature) -> Text {
  if feature == :price { "your budget" } else { because(state.reasons_for(feature)) }
}

// An answer that a receipt leaves off has to be named here, even if its need was relaxed.
fn is_share_left_off(feature: Feature) -> Bool {
  state.recommendations.any(shown => {
    shown.lines.any(line => {
      line.upgrade.feature == feature and line.shares.size < state.reasons_for(feature).size
    })
  })
}

// When nothing fits, shows which wishes clash and asks which of them can give.
import icons { Icon }
import ../rules/clashes { most_telling }
import ../rules/features { Feature, Needs }
import ../state
import ./firm_wishes { FirmWishes }
import ./heading { Heading }
import ./needs { Need }
import ./offer { Offer }

pub view Impasse() {
  <Heading
    title="No laptop does all of that"
    detail="Here's what's in the way, and what you could do about it."
  />
  <Clashes/>
  <Choices/>
}

view Clashes() {
  live clashes = state.clashes()
  live shown = most_telling(@clashes)
  live others = @clashes.size - @shown.size

  <section class="clashes" aria-label="Wishes that clash">
    for index, clash in @shown key index { <Clash wishes={clash}/> }
  </section>
  if @others > 0 {
    <p class="muted others">
      "We found {@others.with_noun("more clash", "more clashes")}. Each compromise below settles them all."
    </p>
  }
}

table verdict(wish_count: Int) -> Text {
  1    => "No laptop in the catalog manages this."
  2    => "You can have either of these, but not both."
  else => "You can have any {wish_count - 1} of these, but not all {wish_count}."
}

view Clash(wishes: Needs) {
  <div class="clash">
    <h2><Icon name={icons.zap}/>{verdict(wishes.size)}</h2>
    <ul>
      for feature, limit in wishes { <li><Need feature={feature} limit={limit}/></li> }
    </ul>
  </div>
}

view Choices() {
  live offers = state.compromises()

  <h2 class="ask">"Which could you live with?"</h2>
  <FirmWishes features={state.wishes.keys()}/>
  <div class="offers">
    for index, offer in @offers key index { <Offer compromise={offer}/> }
    if @offers.is_empty() {
      <p class="panel stuck" role="alert">
        "No laptop has all that you've ticked, so something there has to give. Untick one to see your choices."
      </p>
    }
  </div>
}

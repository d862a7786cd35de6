// A compromise, as it's offered and once it's been agreed to.
import icons { Icon }
import ../rules/answers { Answers }
import ../rules/bargains { Bargain }
import ../rules/concessions { Compromise, Concession, crowded_gigabytes }
import ../rules/features { Feature }
import ../state
import ../wording { because, describe, dollars, measure }
import ./drawings { Portrait }

table request(feature: Feature, amount: Str) -> Text {
  :processor          | _ => "Settle for a {amount.lower_ascii()} processor"
  :graphics           | _ => "Settle for {amount.lower_ascii()} graphics"
  :memory or :storage | _ => "Get by with {amount} of {feature.name}"
  :battery            | _ => "Plug in after {amount}"
  :screen             | _ => "Work on a {amount} screen"
  :color              | _ => "Do without true color"
  :pen                | _ => "Do without a pen"
  :weight             | _ => "Carry {amount}"
  :price              | _ => "Spend {amount}"
}

fn consequence(feature: Feature, given: Concession, answers: Answers) -> Text {
  wished = measure(feature, given.wished)
  gap = measure(feature, (given.accepted - given.wished).abs())
  let_down = given.answers_let_down(feature, answers)

  // A lesser processor or graphics always lets down an answer: the one that set the wish.
  shortfall = "It falls short {because(let_down)}."
  match feature {
    :processor => "A {wished.lower_ascii()} one would finish your heavy jobs sooner. {shortfall}"
    :graphics =>
      "You'd turn down settings that {wished.lower_ascii()} graphics could handle. {shortfall}"
    :memory if let_down.is_empty() =>
      "That's {gap} short of {wished}, so it will slow down when you're busiest."
    :memory => {
      warning = "That's {gap} short of {wished}. It's too little {because(let_down)}, even with nothing else open."
      total = crowded_gigabytes(answers, given.accepted) else return warning
      "{warning} Your programs take {measure(feature, total)} together, so it will slow down when you're busiest."
    }
    :storage => "The other {gap} would go on an external drive, or in the cloud."
    :battery => "You wanted {wished}, so pack the charger."
    :screen => "There's less room than on the {wished} one that you wanted."
    :color => "You'd check your prints on another screen."
    :pen => "You'd sketch on paper, or on a separate tablet."
    :weight => "That's {gap} more than the {wished} that you wanted."
    :price => "That's {gap} over your {wished} budget."
  }
}

view Terms(compromise: Compromise) {
  <ul class="terms">
    for feature, given in compromise {
      <li>
        <h3>{request(feature, measure(feature, given.accepted))}</h3>
        <p class="muted">{consequence(feature, given, state.answers)}</p>
      </li>
    }
  </ul>
}

pub view Offer(compromise: Compromise) {
  live returning = state.recommendations_with(compromise)

  <article class="panel offer">
    <Terms compromise={compromise}/>
    <p class="eyebrow">"Brings back"</p>
    for shown in @returning key shown.build.laptop.name {
      <div class="returning">
        <Portrait laptop={shown.build.laptop}/>
        <p>"{shown.build.laptop.name} " <b>{dollars(shown.price)}</b></p>
      </div>
    }
    <button class="primary" aria-label={consent(compromise)} on.click={state.agree_to(compromise)}>
      "I can live with this"
    </button>
  </article>
}

pub view BargainOffer(bargain: Bargain) {
  live compromise = bargain.compromise()
  live cheapest = state.recommendations_with(@compromise).first()

  <li class="bargain">
    <p class="saving">"Save {dollars(bargain.saving())}"</p>
    <Terms compromise={@compromise}/>
    if @cheapest is some(shown) {
      <p class="cheapest">"{shown.build.laptop.name} " <b>{dollars(shown.price)}</b></p>
    }
    <button
      aria-label={consent(@compromise)}
      on.click={state.agree_to(@compromise, bargain_on: bargain.feature)}
    >
      "I can live with this"
    </button>
  </li>
}

fn consent(compromise: Compromise) -> Text {
  requests = compromise.map((feature, given) => request(feature, measure(feature, given.accepted)))
  "I can live with this: {requests.join(". ")}"
}

pub view FirmWishes(features: List<Feature>) {
  <div class="row" role="group" aria-label="Wishes that can't give">
    <span class="muted">"I won't budge on"</span>
    for feature, limit in state.wishes if features.has(feature) {
      <label class="pill">
        <input
          type="checkbox"
          checked={state.firm.has(feature)}
          on.change={state.set_firm(feature, checked)}
        />
        {describe(feature, limit)}
      </label>
    }
  </div>
}

pub view Agreement() {
  <section class="agreement" aria-label="Your compromise">
    <p class="eyebrow">"You agreed to"</p>
    <div class="agreed">
      <Terms compromise={state.agreed}/>
      if state.agreed_bargain() is some(bargain) {
        <p class="saved">
          "This saves {dollars(bargain.saving())}. Without it, the lowest price is {dollars(bargain.usual_price)}."
        </p>
      }
    </div>
    <button on.click={state.withdraw_compromise()}>
      <Icon name={icons.undo_2}/>"Choose differently"
    </button>
  </section>
}

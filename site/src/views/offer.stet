// A compromise, as it's offered and once it's been agreed to.
import icons { Icon }
import ../concession_wording { consequence, request }
import ../rules/bargains { Bargain }
import ../rules/concessions { Compromise }
import ../state
import ../wording { dollars }
import ./drawings { Portrait }

view Terms(compromise: Compromise) {
  <ul class="terms">
    for feature, given in compromise {
      <li>
        <h3>{request(feature, given)}</h3>
        <p class="muted">{consequence(feature, given, state.answers)}</p>
      </li>
    }
  </ul>
}

pub view Offer(compromise: Compromise) {
  live returning = state.recommendations_with(compromise)

  <article class="panel offer">
    <Terms compromise={compromise}/>
    <p class="eyebrow">"Brings back"</p>
    for shown in @returning key shown.build.laptop.name {
      <div class="returning">
        <Portrait laptop={shown.build.laptop}/>
        <p>"{shown.build.laptop.name} " <b>{dollars(shown.price)}</b></p>
      </div>
    }
    <button class="primary" aria-label={consent(compromise)} on.click={state.agree_to(compromise)}>
      "I can live with this"
    </button>
  </article>
}

pub view BargainOffer(bargain: Bargain) {
  live compromise = bargain.compromise()
  live cheapest = state.recommendations_with(@compromise).first()

  <li class="bargain">
    <p class="saving">"Save {dollars(bargain.saving())}"</p>
    <Terms compromise={@compromise}/>
    if @cheapest is some(shown) {
      <p class="cheapest">"{shown.build.laptop.name} " <b>{dollars(shown.price)}</b></p>
    }
    <button
      aria-label={consent(@compromise)}
      on.click={state.agree_to(@compromise, bargain_on: bargain.feature)}
    >
      "I can live with this"
    </button>
  </li>
}

fn consent(compromise: Compromise) -> Text {
  requests = compromise.map((feature, given) => request(feature, given))
  "I can live with this: {requests.join(". ")}"
}

pub view Agreement() {
  <section class="agreement" aria-label="Your compromise">
    <p class="eyebrow">"You agreed to"</p>
    <div class="agreed">
      <Terms compromise={state.agreed}/>
      if state.agreed_bargain() is some(bargain) {
        <p class="saved">
          "This saves {dollars(bargain.saving())}. Without it, the lowest price is {dollars(bargain.usual_price)}."
        </p>
      }
    </div>
    <button on.click={state.withdraw_compromise()}>
      <Icon name={icons.undo_2}/>"Choose differently"
    </button>
  </section>
}

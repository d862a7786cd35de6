// One recommended laptop, with what it has and where its price comes from.
import icons { Icon }
import ../rules/builds { Build }
import ../rules/features { Feature }
import ../rules/receipts { Line }
import ../rules/search { Recommendation }
import ../state
import ../wording { describe, dollars, measure }
import ./drawings { Portrait, feature_icon }

pub view Card(shown: Recommendation) {
  laptop = shown.build.laptop

  <article class="panel" aria-label={laptop.name}>
    <header>
      <div class="stage"><Portrait laptop={laptop}/></div>
      <Badges shown={shown}/>
      <div class="title"><h2>{laptop.name}</h2><p class="price">{dollars(shown.price)}</p></div>
      <p class="muted">{laptop.blurb}</p>
    </header>
    <dl class="specs">
      for feature in Feature.all if feature != :price {
        <Spec build={shown.build} feature={feature}/>
      }
    </dl>
    <Receipt shown={shown}/>
  </article>
}

view Badges(shown: Recommendation) {
  <p class="merits">
    if state.matches.size == 1 {
      <span class="badge primary">"The only match"</span>
    } else if shown.merits.is_empty() {
      <span class="badge">"Also fits"</span>
    } else {
      for merit in shown.merits { <span class="badge primary">{merit.label}</span> }
    }
    if is_conceded(shown.build, :price) {
      <span class="badge warning conceded">"Over budget, as agreed"</span>
    }
  </p>
}

fn is_conceded(build: Build, feature: Feature) -> Bool {
  state.wishes.get(feature) is some(wished) and not feature.is_met(build.amount(feature), wished)
}

view Spec(build: Build, feature: Feature) {
  <div>
    <dt><Icon name={feature_icon(feature)}/>{feature.label}</dt>
    <dd>{measure(feature, build.amount(feature))}</dd>
    if is_conceded(build, feature) {
      <dd class="conceded">"A compromise"</dd>
    }
  </div>
}

view Receipt(shown: Recommendation) {
  <section class="receipt">
    <h3 class="eyebrow">"Where the money goes"</h3>
    <Entry label="Base model" amount={dollars(shown.build.laptop.base.price)}/>
    for line in shown.lines key line.upgrade.feature { <UpgradeEntry line={line}/> }
    if shown.lines.is_empty() { <p class="muted">"It needs no upgrades."</p> }
    <Entry label="Total" amount={dollars(shown.price)} class="total"/>
  </section>
}

view UpgradeEntry(line: Line) {
  <Entry
    label={describe(line.upgrade.feature, line.upgrade.amount)}
    amount="+{dollars(line.upgrade.price)}"
  />
  <ul class="shares">
    for share in line.shares key share.habit {
      <li><b>{dollars(share.dollars)}</b>" for {share.habit.phrase}"</li>
    }
  </ul>
}

view Entry(label: Str, amount: Str, ...p) {
  <p class="entry" ...><span>"{label} "</span><span>{amount}</span></p>
}

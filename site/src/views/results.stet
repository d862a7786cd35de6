// The laptops that are recommended.
import ../state
import ./card { Card }
import ./heading { Heading }
import ./impasse { Impasse }
import ./needs { NeedList }
import ./offer { Agreement }
import ./pay_less { PayLess }

table headline(count: Int) -> Str {
  1    => "Here's your laptop"
  2    => "Two laptops for you"
  else => "Three laptops for you"
}

fn explanation() -> Text {
  if state.needs.is_empty() {
    return "You haven't asked for anything yet, so any laptop would do. Answer a question or two to narrow it down."
  }

  count = state.matches.size
  found = if count == 1 { "Just one laptop meets" } else { "{count} laptops meet" }
  needs = if state.agreed.is_empty() {
    "all your needs"
  } else {
    "your needs, with this compromise"
  }

  "{found} {needs}. We only add an upgrade if one of your answers calls for it."
}

pub view Results() {
  if state.recommendations.is_empty() { <Impasse/> } else { <Recommendations/> }
}

view Recommendations() {
  // A new heading takes the focus, which brings a buyer who agrees to a bargain back to the top.
  <Heading
    key={state.agreed.is_empty()}
    title={headline(state.recommendations.size)}
    detail={explanation()}
  />
  if not state.agreed.is_empty() { <Agreement/> }
  <div class="cards">
    for shown in state.recommendations key shown.build.laptop.name { <Card shown={shown}/> }
  </div>
  <PayLess/>
  <section class="panel stack"><NeedList/></section>
  <p><a href="?step=catalog">"See how the rest of the catalog compares"</a></p>
}

// The laptops that are recommended.
import ../state
import ./card { Card }
import ./question { Heading }
import ./sidebar { NeedList }

table headline(count: Int) -> Str {
  1    => "Here's your laptop"
  2    => "Two laptops for you"
  else => "Three laptops for you"
}

fn explanation() -> Text {
  if state.needs.is_empty() {
    return "You haven't asked for anything yet, so any laptop would do. Answer a question or two to narrow it down."
  }

  count = state.matches.size
  found = if count == 1 { "Just one laptop meets" } else { "{count} laptops meet" }
  "{found} your needs. We only add an upgrade if one of your answers calls for it."
}

pub view Results() {
  <Heading title={headline(state.recommendations.size)} detail={explanation()}/>
  <div class="cards">
    for shown in state.recommendations key shown.build.laptop.name { <Card shown={shown}/> }
  </div>
  <section class="panel stack"><NeedList/></section>
}

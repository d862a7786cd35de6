// What the answers add up to so far: the laptops that still fit, and the needs that they meet.
import ../rules/catalog { catalog }
import ../state
import ../wording { dollars }
import ./drawings { Portrait }
import ./needs { NeedList }

pub view Sidebar() {
  <aside class="panel" aria-label="Your search so far">
    <Shelf/>
    <NeedList/>
  </aside>
}

// A laptop closes its lid when it's ruled out.
view Shelf() {
  <p class="tally" role="status">
    <strong>"{state.matches.size} of {catalog.size}"</strong>
    if state.matches.map(it => it.price()).min() is some(lowest) {
      " laptops fit, from {dollars(lowest)}"
    } else {
      " laptops fit. Keep going, and we'll find a compromise at the end."
    }
  </p>
  <div class="shelf">
    for laptop in catalog key laptop.name {
      <Portrait
        laptop={laptop}
        is_closed={not state.matches.any(it => it.laptop.name == laptop.name)}
      />
    }
  </div>
}

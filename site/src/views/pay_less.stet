// When something fits, shows what a small compromise would save.
import ../state
import ./firm_wishes { FirmWishes }
import ./offer { BargainOffer }

pub view PayLess() {
  live bargains = state.find_bargains()

  if not @bargains.features.is_empty() {
    <section class="pay-less stack" aria-label="Bargains">
      <h2>"Could you pay less?"</h2>
      <FirmWishes features={@bargains.features}/>
      if not @bargains.offered.is_empty() {
        <ul class="bargains">
          for bargain in @bargains.offered { <BargainOffer bargain={bargain}/> }
        </ul>
      }
    </section>
  }
}

// The pair that the clerk has a hand on.
import ./clerk
import ./kind
import ./shop
import ./showcase { Showcase }
import ./slot

pub view InHand() {
  live pair = shop.shelves.at(clerk.held)

  <section class="in-hand" aria-label="The pair in hand">
    <Showcase pair={@pair} width={288}/>
    <div class="ticket">
      <h2>{kind.describe(@pair)}</h2>
      <p class="place">{slot.address(clerk.held)}</p>
    </div>
  </section>
}

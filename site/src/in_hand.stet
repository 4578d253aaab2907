// The pair that the clerk has a hand on.
import ./clerk
import ./kind
import ./mouse
import ./shop
import ./showcase { Showcase }
import ./slot

pub view InHand() {
  live buyer = shop.today?.buyer_of(clerk.held)

  <section class="in-hand" aria-label="The pair in hand">
    <Showcase pair={clerk.pair_in_hand} width={288}/>
    <div class="ticket">
      <h2 aria-live={if mouse.is_steering { "off" } else { "polite" }}>
        if @buyer is some(buyer) { "Sold to {buyer.title}" }
        if clerk.pair_in_hand is some(pair) { {kind.describe(pair)} }
      </h2>
      <p class="place">{slot.address(clerk.held)}</p>
      if shop.is_over {
        <button class="primary" on.click={shop.serve_next()}>
          if shop.is_last_customer { "Close the shop" } else { "Next customer" }
        </button>
      } else if mouse.is_steering and not clerk.is_at_gap {
        // The mouse would lose hold of this pair on its way to a button.
        <p class="prompt">"Click to offer this pair"</p>
      } else {
        <button class="primary" disabled={clerk.is_at_gap} on.click={clerk.offer(clerk.held)}>
          "Offer this pair"
        </button>
      }
    </div>
  </section>
}

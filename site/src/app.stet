import ./counter { Refusals, Visitor }
import ./gauges { Gauges }
import ./in_hand { InHand }
import ./keys
import ./notebook { Tally }
import ./receipt { Receipt }
import ./shop
import ./stage { Stage }

view Page() {
  <main class="shop dark" on.keydown={keys.press(event)}>
    <div class="cabinet"><Stage/></div>
    <aside class="counter">
      <header>
        <h1>"Ten Thousand Shoes"</h1>
        <p class="takings aside">
          if shop.book.fewest_offers is some(fewest) {
            "{shop.book.sold} sold, the quickest in {fewest.with_noun("offer", "offers")}"
          } else {
            "Somewhere on this wall is the one."
          }
        </p>
      </header>
      <Visitor/>
      <InHand/>
      <Gauges/>
      <Tally/>
      <Refusals/>
    </aside>
    if shop.hunt.sold is some(place) { <Receipt place={place}/> }
  </main>
}

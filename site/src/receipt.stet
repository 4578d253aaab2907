// What's shown when a search is over.
import widgets/dialog
import ./kind
import ./ledger
import ./portrait { Portrait }
import ./sales_book
import ./shop
import ./showcase { Showcase }
import ./slot { Slot }
import ./turn { Turn }

pub view Receipt(place: Slot) {
  live pair = shop.shelves.at(place)

  <Slip label="Receipt">
    <p class="stamp">"Sold"</p>
    <Showcase pair={@pair} width={560}/>
    <h2>{kind.describe(@pair)}</h2>
    <div class="thanks">
      <Portrait who={shop.customer} mood={:delighted}/>
      <p>"“{shop.customer.speech(shop.answer, 0).lead}”"</p>
    </div>
    <Rating offers={shop.search.offer_count()} served={shop.today.map(today => today.current())}/>
    <EarlierSales/>
  </Slip>
}

// What's shown instead when a customer has run out of patience.
pub view Parting(wanted: Slot) {
  latest = shop.search.refusals.last() else return

  <Slip label="No sale">
    <h2 tabindex="-1" autofocus>"{shop.customer.title} has left"</h2>
    <div class="compared">
      <Exhibit caption="Last offered" place={latest.place}/>
      <Exhibit caption="Wanted" place={wanted}/>
    </div>
    <p>"The last point went on a refusal, so there’s no pay."</p>
  </Slip>
}

view Exhibit(caption: Str, place: Slot) {
  live pair = shop.shelves.at(place)

  <figure>
    <figcaption class="caption">{caption}</figcaption>
    <Showcase pair={@pair} width={336}/>
    <strong>{kind.describe(@pair)}</strong>
    <small>{slot.address(place)}</small>
  </figure>
}

view Slip(label: Str, children: view()) {
  var is_open = false

  // The wall shows the wanted pair first. The pause also keeps the second half of a double click
  // from landing on a button here.
  task open_after_a_moment {
    await sleep(900ms)
    @is_open = true
  }

  if @is_open {
    <dialog.Dialog class="receipt light" aria-label={label} on.close={@is_open = false}>
      children()
      <footer>
        <button on.click={@is_open = false}>"Look at the wall"</button>
        <button class="primary" autofocus={shop.missed_pair is none} on.click={shop.serve_next()}>
          if shop.is_last_customer { "Close the shop" } else { "Serve the next" }
        </button>
      </footer>
    </dialog.Dialog>
  }
}

// `served` is the customer's turn, during a day.
view Rating(offers: Int, served: Turn?) {
  (stars, title) = ledger.rating(served.map(it => it.spent()) else offers)

  <div class="rating">
    <span class="stars" role="img" aria-label="{stars} of 3 stars">
      {"★".repeat(stars) + "☆".repeat(3 - stars)}
    </span>
    <p>"{title}: found in {offers.with_noun("offer", "offers")}."</p>
    if served is some(paying) {
      <p class="pay">
        "{paying.spent().with_noun("point", "points")} spent. "
        <strong>"{paying.customer.title} pays {paying.pay()} coins."</strong>
      </p>
    }
  </div>
}

view EarlierSales() {
  if sales_book.book.latest.size > 1 {
    <div class="earlier">
      <h3 class="caption">"Your latest sales"</h3>
      for i, pair in sales_book.book.latest key i { <Showcase pair={pair} width={108}/> }
    </div>
  }
}

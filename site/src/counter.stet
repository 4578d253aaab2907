// The shop's name, the customer, and the pairs that have been refused.
import ./customer
import ./day
import ./day_panel { DayButton }
import ./help { Help }
import ./keys
import ./portrait { Portrait }
import ./sales_book
import ./saving
import ./shop
import ./showcase { Showcase }

pub view Masthead() {
  <header class="masthead">
    <h1>"Ten Thousand Shoes"</h1>
    <DayButton/>
    <Help/>
    <p class="sales-book aside">
      if sales_book.book.fewest_offers is some(fewest) {
        "{sales_book.book.sold} sold, the quickest in {fewest.with_noun("offer", "offers")}"
      } else {
        "Glide along the wall, and find the one."
      }
    </p>
    if saving.is_unsaved {
      <p class="unsaved" role="alert">"Can’t save the game. A reload would lose progress."</p>
    }
  </header>
}

pub view CustomerPanel() {
  live speech = if shop.today is not none and shop.answer is none {
    shop.customer.recollection(shop.search.memories())
  } else if shop.missed_pair is not none and shop.answer is some(:refused(said)) {
    customer.parting(said)
  } else {
    shop.customer.speech(shop.answer, shop.search.refusals.size)
  }

  <section class="customer-panel" aria-label="The customer">
    <Portrait who={shop.customer} mood={customer.mood_after(shop.answer)}/>
    <div class="bubble">
      <h2 class="caption">
        {shop.customer.title}
        if shop.today is some(today) { <small>"{today.serving + 1} of {day.turn_count}"</small> }
      </h2>
      <p role="status">{@speech.lead}<strong>{@speech.point}</strong></p>
    </div>
  </section>
}

// The pairs that have been refused, newest first. Each leads back to its place on the wall.
pub view Refusals() {
  <section class="refusals" aria-label="Refused pairs">
    if shop.search.refusals.is_empty() {
      <p class="aside">"Refused pairs will be listed here."</p>
    }
    <ol>
      for i, refusal in reverse shop.search.refusals key refusal.place {
        <li>
          <button class="plain" on.click={keys.obey(:go_to(refusal.place))}>
            <span class="number">"{i + 1}"</span>
            <Showcase pair={shop.shelves.at(refusal.place)} width={84}/>
            <span class="words">{refusal.said.words()}</span>
          </button>
        </li>
      }
    </ol>
  </section>
}

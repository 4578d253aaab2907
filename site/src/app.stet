import widgets/dialog
import ./arrivals
import ./clerk
import ./counter { CustomerPanel, Masthead, Refusals }
import ./day
import ./day_panel { DayPanel }
import ./gauges { Gauges }
import ./in_hand { InHand }
import ./keys
import ./pointers
import ./receipt { Parting, Receipt }
import ./search
import ./shop
import ./stage { Stage }
import ./summary { Summary }
import ./tally { Tally }
import ./turn
import ./visit

// No handler can choose what a customer wants. It's drawn, or read back from a visit's or a day's
// text.
claim never uses search.Search.new except [
  arrivals.start_search,
  visit.Visit.from_text,
  day.Day.from_text,
]

// Every new day's customers want different pairs.
claim never uses day.Day.new except [arrivals.draw_day]

// A wanted pair is only told once it can no longer be offered.
claim never uses search.Search.wish except [day.Day.summary, turn.Turn.missed_pair]

// Every offer goes through the clerk, who remembers it as her choice.
claim never uses shop.offer except [clerk.offer]

// A day only ends early if the player has confirmed that.
claim before shop.close_early(_) { dialog.confirm returned true }
claim never uses day.Day.close except [shop.close_early]

view Page() {
  // In an upright window the counter has no box of its own, so the shop's bare cloth stands for it.
  <main
    class="shop dark"
    on.keydown={keys.press(event)}
    on.keydown.enter={keys.press_enter(event)}
    on.pointerenter={pointers.move_in_window(event)}
    on.pointermove={pointers.move_in_window(event)}
    on.pointerleave={pointers.leave_window(event)}
    on.pointerover={if event.target_is_self { pointers.reach_counter(event) }}
  >
    <div class="cabinet"><Stage/></div>
    <div class="counter" on.pointerover={pointers.reach_counter(event)}>
      <Masthead/>
      <CustomerPanel/>
      if shop.today is some(today) { <DayPanel today={today}/> }
      <InHand/>
      <Gauges/>
      <Tally/>
      <Refusals/>
    </div>
    if shop.today is some(today) and today.is_closed {
      <Summary today={today}/>
    } else if shop.search.sold is some(place) {
      <Receipt place={place}/>
    } else if shop.missed_pair is some(place) {
      <Parting wanted={place}/>
    }
    <dialog.ConfirmDialog/>
  </main>
}

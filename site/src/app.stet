import ./counter { Refusals, Visitor }
import ./gauges { Gauges }
import ./in_hand { InHand }
import ./keys
import ./notebook { Tally }
import ./stage { Stage }

view Page() {
  <main class="shop dark" on.keydown={keys.press(event)}>
    <div class="cabinet"><Stage/></div>
    <aside class="counter">
      <header><h1>"Ten Thousand Shoes"</h1></header>
      <Visitor/>
      <InHand/>
      <Gauges/>
      <Tally/>
      <Refusals/>
    </aside>
  </main>
}

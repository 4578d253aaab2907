import ./stage { Stage }

view Page() {
  <main class="shop dark">
    <div class="cabinet"><Stage/></div>
    <aside class="counter">
      <header><h1>"Ten Thousand Shoes"</h1></header>
    </aside>
  </main>
}

// What's shown when the shop has closed for the day.
import extra/data_table
import widgets/dialog
import ./best_day
import ./day { Day, Line }
import ./kind
import ./shop
import ./showcase { Showcase }
import ./slot

pub view Summary(today: Day) {
  live columns = [
    data_table.column("customer", "Customer and pair", sortable: false, cell_class: "wrap"),
    data_table.column("spent", "Points", sortable: false),
    data_table.column("pay", "Pay", sortable: false),
  ]

  live table = data_table.table(today.summary(), line => line.customer.name, @columns)

  // There's no shop to go back to, so only its buttons close this. The heading has the focus, or a
  // second Enter on the last receipt would skip it.
  <dialog.AlertDialog class="summary light" aria-label="The day’s summary" on.close={}>
    <h2 tabindex="-1" autofocus>"Closing time"</h2>
    <data_table.Table table={@table} label="The day’s customers" cards={false}>
      view cell(line, field) {
        match field {
          "customer" => <Served line={line}/>
          else => "{@table.cell_text(line, field)}"
        }
      }
    </data_table.Table>
    <dl class="totals">
      <div><dt>"Today’s takings"</dt><dd>"{today.takings()} coins"</dd></div>
      <div><dt>"Best day"</dt><dd>"{best_day.takings} coins"</dd></div>
    </dl>
    <footer>
      <button on.click={shop.leave_summary()}>"Back to ordinary play"</button>
      <button class="primary" on.click={shop.start_day()}>"Start another day"</button>
    </footer>
  </dialog.AlertDialog>
}

view Served(line: Line) {
  live pair = shop.shelves.at(line.wanted)

  <div class="served">
    <Showcase pair={@pair} width={96}/>
    <div>
      <strong>{line.customer.title}</strong>
      if line.outcome != :sold { <em>" {line.outcome.name}"</em> }
      <small>"{kind.describe(@pair)}. {slot.address(line.wanted)}"</small>
    </div>
  </div>
}

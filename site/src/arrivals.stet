// Draws new customers, and the pairs that they want.
import page
import ./customer { Customer }
import ./day { Day, turn_count }
import ./search { Search }
import ./slot { slot_count }
import ./visit { Visit }
import ./wall { Wall }

// Each customer's wish is drawn afresh, from every place on the wall. A claim in app.stet keeps any
// other code from starting a search, except to resume one that was kept.
pub fn start_search(take stocked: Frozen<Wall>) -> Search {
  claim before Search.new(searched, wanted) {
    identical(searched, stocked) and last Random.below(slot_count) returned wanted
  }

  claim last Search.new returned made and identical(made, result)

  Search(stocked, Random.below(slot_count))
}

pub fn draw_visit(customer: Customer, stocked: Frozen<Wall>) -> Visit {
  Visit { customer, search: start_search(stocked), id: page.uuid() }
}

pub fn draw_customer() -> Customer { Customer.all[Random.below(Customer.all.size)] }

// A wish that an earlier customer has is drawn again, since that pair may have been sold by then.
pub fn draw_day(id: Str, stocked: Frozen<Wall>) -> Day {
  claim result.has_distinct_wishes()

  var searches = List<Search>()
  while searches.size < turn_count {
    drawn = start_search(stocked)
    if not searches.any(earlier => earlier.has_same_wish(drawn)) { searches.push(drawn) }
  }

  Day(id, searches)
}

fn pair_of(heel: Int) -> Shoe {
  Shoe { height: 0, openness: 0, heel, color: 0, sole: 0, toe: 0 }
}

test "the book counts every sale, and keeps the quickest and the latest six" {
  var book = Ledger {}
  for heel, offers in [9, 5, 12, 8, 8, 7, 20] { book.record(pair_of(heel), offers) }
  expect book.sold == 7 and book.fewest_offers == 5
  expect book.latest.map(pair => pair.heel) == [6, 5, 4, 3, 2, 1]
}

test "three stars take seven offers or fewer, and two take eleven" {
  expect [1, 7, 8, 11, 12].map(offers => rating(offers).0) == [3, 3, 2, 2, 1]
}

type Sale = Int where 0 <= it < 20

test "however sales are played again, the book is as if each had been made just the first time" (
  sales: List<Sale>,
) {
  var book = Ledger {}, plain = Ledger {}
  for i, sale in sales {
    // There are two days of six customers, and then some ordinary ones.
    visit_id = if sale < 12 { "day-{sale / 6}/{sale % 6}" } else { "visit-{sale}" }
    (pair, offers) = (pair_of(i % 10), sales.size - i)
    book.record_once(visit_id, pair, offers)
    if not sales[..i].has(sale) { plain.record(pair, offers) }
    expect book.sold == plain.sold and book.fewest_offers == plain.fewest_offers
    expect book.latest == plain.latest
  }
}

test "an older book carries on, and knows its last sale and those before it in that day" {
  text = `{"sold":8,"fewest_offers":3,"latest":[],"latest_visit":"today/1"}`
  var book = json.try_decode<Ledger>(text) else panic("it's a real book")
  steps = [("today/0", 8), ("today/2", 9), ("earlier/0", 10), ("visit", 11), ("today/1", 11)]
  for (visit_id, sold) in steps {
    book.record_once(visit_id, pair_of(0), 5)
    book = json.try_decode<Ledger>(json.encode(book)) else panic("it reads back")
    expect book.sold == sold and book.fewest_offers == 3
  }
}

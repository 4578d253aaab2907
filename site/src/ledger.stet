// The shop's sales book, which is kept in the browser.
import json { Json }
import ./shoe { Shoe }

// This many of the latest pairs are kept, to show on the receipt.
const window_size = 6

// `fewest_offers` is the quickest sale so far, and `latest` has the newest pair first.
// `visits` has the id of each visit that ended in a sale, since a reload may go back to any of
// them. A book from before that list named only its last, which is `last_unlisted_visit`.
pub data Ledger {
  sold: u32 = 0,
  fewest_offers: Int? = none,
  latest: List<Shoe> = [],
  visits: List<Text> = [],
  last_unlisted_visit: Text? = none,
}

Ledger is Json { last_unlisted_visit as "latest_visit" }

pub fn Ledger.has_sale(self, visit_id: Str) -> Bool {
  @visits.has(visit_id) or (@last_unlisted_visit is some(last) and leads_up_to(visit_id, last))
}

// Whether it's that visit, or an earlier one of the same day. Their ids are "DAY/POSITION".
fn leads_up_to(visit_id: Str, last: Str) -> Bool {
  visit_id.cut('/').0 == last.cut('/').0 and visit_id <= last
}

// The search and the book are saved one after the other, so the book may be told of a sale again:
// by a second tab in the same instant, or after a reload if only the book was saved.
pub fn Ledger.record_once(edit self, visit_id: Str, pair: Shoe, offers: Int) {
  // The book learns of this sale and of no other, and never forgets one.
  claim every id: Text { @has_sale(id) == (id == visit_id or (old self).has_sale(id)) }
  claim if (old self).has_sale(visit_id) {
    identical(self, old self)
  } else {
    @sold == min(old @sold + 1, u32.max_value())
      and @fewest_offers == min(offers, (old @fewest_offers) else offers)
      and @latest.first() == pair
  }

  if @has_sale(visit_id) { return }
  @record(pair, offers)
  @visits.push(visit_id)
}

fn Ledger.record(edit self, pair: Shoe, offers: Int) {
  claim @fewest_offers == min(offers, (old @fewest_offers) else offers)
  claim @latest.first() == pair and @latest.size <= window_size

  // The sale is counted, and pushes out no earlier pair that there's still room for.
  claim @sold == min(old @sold + 1, u32.max_value())
  claim @latest.size == min(old @latest.size + 1, window_size)
  claim every i in 1..@latest.size { @latest[i] == (old @latest)[i - 1] }

  @sold = @sold.saturating_add(1)
  @fewest_offers = min(offers, @fewest_offers else offers)
  @latest.insert(0, pair)
  @latest.truncate(window_size)
}

// A clerk who always offers the most typical of the pairs that fit needs about seven offers.
pub table rating(offers: Int) -> (Int, Str) {
  1..=7  => (3, "A born shoe clerk")
  8..=11 => (2, "A good eye")
  else   => (1, "Got there in the end")
}

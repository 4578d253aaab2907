// The state of the shop: its wall, and the customer who's being served.
import ./customer { Customer }
import ./kind
import ./search { Answer, Search }
import ./slot { Slot, slot_count }
import ./wall { Wall }

pub var shelves = Frozen.of(Wall(wall.shop_seed))
pub var visitor = Customer.all[Random.below(Customer.all.size)]
pub var hunt = Search(@shelves, Random.below(slot_count))

// The visitor's answer to the latest offer.
pub var answer: Answer? = none

pub live signs = kind.signs(@shelves)
pub live is_sold = @hunt.sold is not none

pub fn offer(place: Slot) { @answer = @hunt.offer(place) }

pub fn serve_next() {
  if not @is_sold { return }
  @visitor = @visitor.next()
  @hunt = Search(@shelves, Random.below(slot_count))
  @answer = none
}

// The state of the shop: its wall, and the customer who's being served.
import ./customer { Customer }
import ./kind
import ./lighting { Look }
import ./search { Answer, Search }
import ./shoe { Trait }
import ./slot { Slot, slot_count }
import ./wall { Wall }

pub var shelves = Frozen.of(Wall(wall.shop_seed))
pub var visitor = Customer.all[Random.below(Customer.all.size)]
pub var hunt = Search(@shelves, Random.below(slot_count))

// The visitor's answer to the latest offer.
pub var answer: Answer? = none

pub var is_dimming = true

// The trait that the wall is showing a map of.
pub var trend: Trait? = none

pub live signs = kind.signs(@shelves)
pub live is_sold = @hunt.sold is not none

live fits = @hunt.candidates()
pub live candidates = List<Slot>.filled_by(slot_count, place => place).filter(place => @fits[place])
pub live looks = List.filled_by(slot_count, place => look_of(place))

fn look_of(place: Slot) -> Look {
  Look {
    is_lit: @fits[place] or not @is_dimming,
    trend: @trend.map(which => @shelves.at(place).level(which)),
  }
}

pub fn toggle_trend(which: Trait) {
  @trend = if @trend == which { none } else { which }
}

pub fn set_dimming(is_on: Bool) { @is_dimming = is_on }

pub fn offer(place: Slot) { @answer = @hunt.offer(place) }

pub fn serve_next() {
  if not @is_sold { return }
  @visitor = @visitor.next()
  @hunt = Search(@shelves, Random.below(slot_count))
  @answer = none
}

// The help that the wall gives: which places are dimmed, which may have rings, and the trend map.
import ./dimming
import ./lighting { Look }
import ./shoe { Trait }
import ./shop
import ./slot { Slot, slot_count }

// The trait that the wall is showing a map of.
pub var trend: Trait? = none

// During a day, the lamp takes the place of the switch.
pub live is_dimming = shop.shows_fits and (dimming.is_on or shop.today is not none)

live fits = shop.search.candidates(shop.gaps)
pub live candidates = places_that_fit(@fits)
pub live looks = List.filled_by(slot_count, place => look_of(place))

fn places_that_fit(fitting: [Bool]) -> List<Slot> {
  claim every place in result { fitting[place] }

  var places = List<Slot>()
  for place in 0..slot_count {
    if fitting[place] { places.push(place) }
  }

  places
}

fn look_of(place: Slot) -> Look {
  // While a search goes on with the lamp out, no place is dimmed.
  claim if shop.today is some(working) and not working.current().is_sold() {
    working.current().is_lamp_lit or result.is_lit
  }

  // Nor is one in ordinary play with the switch off.
  claim result.is_lit or shop.today is not none or dimming.is_on

  // Just the gaps look empty, and no lamp or map changes how they look.
  claim result.is_empty == (shop.today is some(working) and working.gaps().has(place))
  claim if result.is_empty { result.is_lit and result.trend is none }

  if shop.gaps.has(place) { return Look { is_empty: true } }
  Look {
    is_lit: @fits[place] or not @is_dimming,
    trend: @trend.map(which => shop.shelves.at(place).level(which)),
  }
}

// The places that may have rings.
pub fn marked_places() -> List<Slot> {
  claim if shop.today is some(working) and not working.current().is_sold() {
    working.current().is_lamp_lit or result.is_empty()
  }

  claim if shop.today is none and not dimming.is_on { result.is_empty() }
  claim every place in result { not shop.gaps.has(place) }

  if @is_dimming { @candidates } else { [] }
}

pub fn toggle_trend(which: Trait) {
  @trend = if @trend == which { none } else { which }
}

// What's being played. The browser keeps just one of these, so tabs can't be in both at once.
import ./customer { Customer }
import ./day { Day }
import ./search { Answer, Search }
import ./slot { Slot }
import ./visit { Visit }
import ./wall { Wall }

pub type Game = ordinary(Visit) | day(Day)

pub fn Game.customer(self) -> Customer {
  match self {
    :ordinary(visit) => visit.customer
    :day(today) => today.current().customer
  }
}

pub fn Game.search(self) -> read Search {
  match self {
    :ordinary(visit) => visit.search
    :day(today) => today.current().search
  }
}

// This changes with each new customer.
pub fn Game.visit_id(self) -> Text {
  match self {
    :ordinary(visit) => visit.id
    :day(today) => "{today.id}/{today.serving}"
  }
}

// Returns none if nothing can be offered.
pub fn Game.offer(edit self, place: Slot) -> Answer? {
  match edit self {
    :ordinary(visit) => visit.search.offer(place)
    :day(today) => today.offer(place)
  }
}

// Starting a day never drops a search that's under way.
pub fn Game.can_start_day(self) -> Bool {
  match self {
    :ordinary(visit) => not visit.search.is_under_way()
    :day(today) => today.is_closed
  }
}

// Whether the dimming, the rings and "Go to the nearest" may give away which pairs fit.
pub fn Game.shows_fits(self) -> Bool {
  claim if self is :day(today) and today.current().search.sold is none {
    result == today.current().is_lamp_lit
  }

  match self {
    :ordinary(_) => true
    :day(today) => today.current().shows_fits()
  }
}

// This game, once it has heard what another tab has kept. Other tabs know nothing of a day that has
// never been saved, so their ordinary play doesn't mean that they've ended it.
pub fn Game.merged_with(self, kept: Game, is_never_saved_day: Bool) -> Game {
  // Ordinary play changes nothing in a day that has yet to be saved, and follows one that has been.
  claim if self is :day(_) and kept is :ordinary(_) {
    if is_never_saved_day { identical(result, self) } else { identical(result, kept) }
  }

  // A tab in ordinary play joins any day.
  claim if self is :ordinary(_) and kept is :day(_) { identical(result, kept) }

  if self is :day(own) and kept is :day(other) { return :day(own.merged_with(other)) }
  if self is :day(_) and is_never_saved_day { return self }
  if self is :ordinary(own) and kept is :ordinary(other) and own.id == other.id {
    return :ordinary(Visit { ..other, search: own.search.merged_with(other.search) })
  }

  kept
}

pub fn Game.to_text(self) -> Text {
  match self {
    :ordinary(visit) => visit.to_text()
    :day(today) => today.to_text()
  }
}

pub fn Game.is_kept_in(self, text: Str) -> Bool {
  match self {
    :ordinary(visit) => visit.is_kept_in(text)
    :day(today) => today.is_kept_in(text)
  }
}

// Returns none if the text is neither a real search nor a real day.
pub fn Game.from_text(shelves: Frozen<Wall>, text: Str) -> Game? {
  if Visit.from_text(shelves, text) is some(visit) { return :ordinary(visit) }
  :day(try Day.from_text(shelves, text))
}

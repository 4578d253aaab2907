// How each place on the wall is lit. A change doesn't come all at once, but spreads from the glass.
import ./point { Point }
import ./shoe { Level }
import ./slot { Slot, slot_count }

// While one trait is being mapped, `trend` is the pair's level in it.
pub data Look { is_lit: Bool = true, trend: Level? = none, is_empty: Bool = false }

// How fast a change spreads, in places a second.
const speed = 160.0

// `reach` is how far the change that's under way has got.
pub type Lighting { pub readonly looks: List<Look>, reach: F64 }

pub fn Lighting.new(take looks: List<Look>) -> Lighting { Lighting { looks, reach: 0.0 } }

// Ends all the dimming at once, and returns the places that have changed.
pub fn Lighting.undim(edit self) -> List<Slot> {
  claim every look in @looks { look.is_lit }

  var changed = List<Slot>()
  for place, edit look in @looks {
    if not look.is_lit { changed.push(place) }
    look.is_lit = true
  }

  changed
}

// Brings the looks closer to those that are wanted, and returns the places that have changed.
pub fn Lighting.spread(edit self, wanted: [Look], from: Point, seconds: F64) -> List<Slot> {
  @reach += speed * seconds
  var changed = List<Slot>(), is_finished = true
  for place in 0..slot_count {
    if @looks[place] == wanted[place] { continue }

    // Only light spreads. A pair goes from its place, or comes back, at once.
    has_moved = @looks[place].is_empty != wanted[place].is_empty
    if has_moved or (slot.middle_of(place) - from).length() <= @reach {
      @looks[place] = wanted[place]
      changed.push(place)
    } else {
      is_finished = false
    }
  }

  if is_finished { @reach = 0.0 }
  changed
}

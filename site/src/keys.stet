// The keyboard, and the orders that it shares with the counter's buttons.
import widgets/shortcuts { Command }
import ./clerk
import ./shop
import ./slot { Slot }

pub type Order =
  | step(across: Int, down: Int)
  | zoom(factor: F64)
  | find_fit
  | light_lamp
  | go_to(Slot)

pub const commands: List<Command<Order>> = [
  Command { id: :step(-1, 0), label: "One pair left", keys: "left" },
  Command { id: :step(1, 0), label: "One pair right", keys: "right" },
  Command { id: :step(0, -1), label: "One shelf up", keys: "up" },
  Command { id: :step(0, 1), label: "One shelf down", keys: "down" },
  Command { id: :step(-10, 0), label: "Ten pairs left", keys: "shift+left" },
  Command { id: :step(10, 0), label: "Ten pairs right", keys: "shift+right" },
  Command { id: :step(0, -10), label: "Ten shelves up", keys: "shift+up" },
  Command { id: :step(0, 10), label: "Ten shelves down", keys: "shift+down" },
  Command { id: :zoom(1.25), label: "Stronger glass", keys: "plus" },
  Command { id: :zoom(0.8), label: "Weaker glass", keys: "-" },
  Command { id: :find_fit, label: "Nearest pair that fits", keys: "n" },
  Command { id: :light_lamp, label: "Light the lamp", keys: "l" },
]

// Most keyboards type + with Shift, which makes it another shortcut. The help lists it only once.
const shifted_plus = Command<Order> { id: :zoom(1.25), label: "Stronger glass", keys: "shift+plus" }

var listener = shortcuts.Listener()

pub fn press(event: KeyEvent) {
  if @listener.press(event, commands + [shifted_plus]) is some(order) { obey(order) }
}

// The wall and the page both call this, so Enter works unless some other control has the focus.
pub fn press_enter(event: KeyEvent) {
  if not event.target_is_self { return }
  event.prevent_default()
  if not event.repeat { clerk.offer(clerk.held) }
}

// The wall gets the focus, so that Enter then offers the pair and doesn't press some button.
pub fn obey(order: Order) {
  Window.focus("wall")
  match order {
    :step(across, down) => clerk.step(across, down)
    :zoom(factor) => clerk.zoom(factor)
    :go_to(place) => clerk.roll_to(place)
    :find_fit => if shop.shows_fits {
      clerk.roll_to(shop.search.nearest_candidate(clerk.held, shop.gaps))
    }
    :light_lamp => shop.light_lamp()
  }
}

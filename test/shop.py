"""Sets up games, moves about the wall and reads the counter. A place is (shelf, place), from 1."""
import json
import re

FIVE_OFFERS = [(51, 21), (58, 18), (90, 25), (87, 41), (88, 43)]
WISHES = [(85, 89), (12, 70), (70, 15), (30, 30), (45, 80), (5, 5)]

# A press that's canceled takes hold of a pair, and neither offers it nor moves the glass.
HOLD_PAIR_UNDER = """([left, top, right, bottom]) => {
  const { x, y } = wall.getBoundingClientRect()
  const spot = { clientX: x + (left + right) / 2, clientY: y + (top + bottom) / 2 }
  for (const type of ['pointerdown', 'pointercancel'])
    wall.dispatchEvent(new PointerEvent(type, { ...spot, pointerId: 1, pointerType: 'mouse', bubbles: true }))
}"""


def slot_of(shelf, place):
    return (shelf - 1) * 100 + place - 1


def kept_search(wanted, refused, is_sold=False):
    return {"wanted": slot_of(*wanted), "refused": [slot_of(*it) for it in refused], "is_sold": is_sold}


def kept_visit(refused=(), wanted=(85, 89)):
    """What the browser keeps of an ordinary visit by Captain Pike."""
    return {"id": "first", "visitor": "pike", "notes": kept_search(wanted, refused)}


def kept_turn(wanted, refused=(), is_sold=False):
    return {"hunt": kept_search(wanted, refused, is_sold), "lightings": 0, "is_lamp_lit": False}


def kept_day(begun=(), day_id="today"):
    """What it keeps of a day that has got to the last of these turns. The rest have their WISHES."""
    turns = [*begun, *map(kept_turn, WISHES[len(begun):])]
    return {"id": day_id, "turns": turns, "serving": max(len(begun) - 1, 0), "is_closed": False}


def open_kept(tab, game, width=1280, height=800, density=1):
    """Opens the page again at this size, in a browser that has kept this game."""
    tab.value_of(f"localStorage.search = {json.dumps(json.dumps(game))}; window.isStale = true")
    tab.call("Emulation.setDeviceMetricsOverride",
             width=width, height=height, deviceScaleFactor=density, mobile=False)
    tab.call("Page.navigate", url=tab.value_of("location.href"))
    tab.wait_for_wall()


def text_of(tab, selector):
    return tab.value_of(f"document.querySelector('{selector}').innerText")


def book(tab):
    """The sales book's line, under the shop's name."""
    return text_of(tab, ".sales-book")


def refusal_count(tab):
    return tab.value_of("document.querySelectorAll('.refusals li').length")


def place_in_hand(tab):
    return tuple(map(int, re.findall(r"\d+", text_of(tab, ".place"))))


def go_to(tab, shelf, place):
    """Takes hold of a pair by the arrow keys."""
    from_shelf, from_place = place_in_hand(tab)
    keys = (["ArrowDown"] * (shelf - from_shelf) + ["ArrowUp"] * (from_shelf - shelf)
            + ["ArrowRight"] * (place - from_place) + ["ArrowLeft"] * (from_place - place))
    tab.value_of(f"for (const key of {keys})"
                 " wall.dispatchEvent(new KeyboardEvent('keydown', { key, bubbles: true }))")
    tab.pass_frames()


def offer_each(tab, places):
    for place in places:
        go_to(tab, *place)
        tab.press("Enter")


def hold_pair_under(tab, box):
    """Takes hold of the pair in the middle of a box on the wall, and returns its place."""
    tab.value_of(f"({HOLD_PAIR_UNDER})({box})")
    tab.pass_frames()
    return place_in_hand(tab)

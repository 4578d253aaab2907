#!/usr/bin/env -S python3 -B
"""An empty place has a card that can be read under the glass, and has no ring and no remark."""
from chromium import open_shop
from marks import NOTE_MARKS, go_to, notes_of, open_kept

GAP = (85, 89)
OFFERS = [(70, 30), (32, 82), (28, 82), (30, 84)]
FITS = [(32, 84), (34, 83), (37, 78), (85, 88), (89, 43), (89, 44), (90, 43)]

# A press that's canceled takes hold of a pair, and neither offers it nor moves the glass.
PLACE_UNDER = """
  window.placeUnder = async ([left, top, right, bottom]) => {
    const { x, y } = wall.getBoundingClientRect()
    const spot = { clientX: x + (left + right) / 2, clientY: y + (top + bottom) / 2 }
    for (const type of ['pointerdown', 'pointercancel'])
      wall.dispatchEvent(new PointerEvent(type, { ...spot, pointerId: 1, pointerType: 'mouse', bubbles: true }))
    await new Promise(requestAnimationFrame)
    return document.querySelector('.place').innerText.match(/\\d+/g).map(Number)
  };
"""


def open_after_sale(tab, width, height, offers):
    """Mrs. Okafor has bought her pair, and Captain Pike has refused these."""
    hunts = [{**notes_of(GAP, []), "is_sold": True}, notes_of(FITS[0], offers),
             *[notes_of((1, place), []) for place in range(1, 5)]]
    turns = [{"hunt": hunt, "lightings": 0, "is_lamp_lit": False} for hunt in hunts]
    day = {"id": f"{width}/{len(offers)}", "turns": turns, "serving": 1, "is_closed": False}
    open_kept(tab, width, height, day)


def remarks_in(marks):
    return [word for word in marks["words"] if word["text"].startswith("“")]


with open_shop(NOTE_MARKS + PLACE_UNDER) as tab:
    open_after_sale(tab, 1280, 800, OFFERS)
    tab.press("l")
    rings = go_to(tab, 20, 20)["rings"]
    assert [tuple(tab.value_of(f"placeUnder({ring})")) for ring in rings] == FITS

    for size in [(1280, 800), (390, 800)]:
        # A day from before the gaps may have refused the pair that was sold.
        open_after_sale(tab, *size, [GAP] + OFFERS)
        assert len(remarks_in(go_to(tab, *OFFERS[0]))) == 1
        marks = go_to(tab, *GAP)
        assert remarks_in(marks) == []

        [card] = [word for word in marks["words"] if word["text"] == "Sold"]
        left, top, right, bottom = card["ink"]
        assert bottom - top >= 9 and right - left >= 25, card
        for box in [card["plate"], marks["held"]]:
            assert box[0] < left and box[1] < top and right < box[2] and bottom < box[3], (card, box)

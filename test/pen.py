#!/usr/bin/env -S python3 -B
"""A pen works as a finger does: hovering does nothing, and a tap only chooses a pair."""
from chromium import open_shop


def place_in_hand(tab):
    tab.pass_frames()
    return tab.value_of("document.querySelector('.place').innerText")


def use_pen(tab, kind, **button):
    # This is on the pair to the right of the first one.
    tab.call("Input.dispatchMouseEvent", type=kind, x=550, y=400, pointerType="pen", **button)
    return place_in_hand(tab)


def move_mouse(tab, x, y):
    tab.call("Input.dispatchMouseEvent", type="mouseMoved", x=x, y=y)
    return place_in_hand(tab)


with open_shop() as tab:
    assert use_pen(tab, "mouseMoved") == "Shelf 51, place 51"
    use_pen(tab, "mousePressed", button="left", clickCount=1)
    assert use_pen(tab, "mouseReleased", button="left", clickCount=1) == "Shelf 51, place 52"
    assert tab.value_of("document.querySelectorAll('.refusals li').length") == 0

    # The tap was a choice, which the mouse goes back to on the counter, and not outside the window.
    passed = move_mouse(tab, 450, 330)
    assert passed != "Shelf 51, place 52" and move_mouse(tab, 450, -20) == passed
    assert move_mouse(tab, 1100, 100) == "Shelf 51, place 52"

    # So it does when it's dragged there and let go.
    move_mouse(tab, 450, 330)
    for kind, x in [("mousePressed", 450), ("mouseMoved", 800), ("mouseMoved", 1100), ("mouseReleased", 1100)]:
        tab.call("Input.dispatchMouseEvent", type=kind, x=x, y=330, button="left", clickCount=1)
    assert place_in_hand(tab) == "Shelf 51, place 52"

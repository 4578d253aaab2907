#!/usr/bin/env -S python3 -B
"""A pen works as a finger does: hovering does nothing, and a tap only chooses a pair."""
from chromium import open_shop
from shop import place_in_hand, refusal_count


def use_pen(tab, kind, **button):
    # This is on the pair to the right of the first one.
    tab.call("Input.dispatchMouseEvent", type=kind, x=550, y=400, pointerType="pen", **button)
    tab.pass_frames()
    return place_in_hand(tab)


def move_mouse(tab, x, y):
    tab.call("Input.dispatchMouseEvent", type="mouseMoved", x=x, y=y)
    tab.pass_frames()
    return place_in_hand(tab)


with open_shop() as tab:
    assert use_pen(tab, "mouseMoved") == (51, 51)
    use_pen(tab, "mousePressed", button="left", clickCount=1)
    assert use_pen(tab, "mouseReleased", button="left", clickCount=1) == (51, 52)
    assert refusal_count(tab) == 0

    # The tap was a choice, which the mouse goes back to on the counter, and not outside the window.
    passed = move_mouse(tab, 450, 330)
    assert passed != (51, 52) and move_mouse(tab, 450, -20) == passed
    assert move_mouse(tab, 1100, 100) == (51, 52)

    # So it does when it's dragged there and let go.
    move_mouse(tab, 450, 330)
    for kind, x in [("mousePressed", 450), ("mouseMoved", 800), ("mouseMoved", 1100), ("mouseReleased", 1100)]:
        tab.call("Input.dispatchMouseEvent", type=kind, x=x, y=330, button="left", clickCount=1)
    tab.pass_frames()
    assert place_in_hand(tab) == (51, 52)

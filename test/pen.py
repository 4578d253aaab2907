#!/usr/bin/env -S python3 -B
"""A pen works as a finger does: hovering does nothing, and a tap only rolls the ladder."""
from chromium import open_shop


def use_pen(tab, kind, **button):
    # This is on the pair to the right of the first one.
    tab.call("Input.dispatchMouseEvent", type=kind, x=550, y=400, pointerType="pen", **button)
    tab.pass_frames()
    return tab.value_of("document.querySelector('.place').innerText")


with open_shop() as tab:
    assert use_pen(tab, "mouseMoved") == "Shelf 51, place 51"
    use_pen(tab, "mousePressed", button="left", clickCount=1)
    assert use_pen(tab, "mouseReleased", button="left", clickCount=1) == "Shelf 51, place 52"
    assert tab.value_of("document.querySelectorAll('.refusals li').length") == 0

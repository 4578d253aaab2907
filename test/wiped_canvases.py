#!/usr/bin/env -S python3 -B
"""When its GPU is reset, a browser blanks its canvases and sends each a `contextrestored`."""
from chromium import open_shop
from shop import book

# This finds the canvases that are off the screen too.
NOTE_PENS = """
  window.pens = new Set()
  const getContext = HTMLCanvasElement.prototype.getContext
  HTMLCanvasElement.prototype.getContext = function (...options) {
    const pen = getContext.apply(this, options)
    pens.add(pen)
    return pen
  }
"""

WIPE = """
  for (const pen of pens) pen.reset()
  for (const pen of [...pens]) pen.canvas.dispatchEvent(new Event('contextrestored'))
"""

PICTURES = "[...document.querySelectorAll('canvas')].map(it => [it.ariaLabel, it.toDataURL()])"
FOCUS = "document.activeElement.outerHTML"


def check_wipe(tab):
    tab.pass_frames()
    before, focus = tab.value_of(PICTURES), tab.value_of(FOCUS)
    tab.value_of(WIPE)
    tab.pass_frames()
    changed = [old[0] for old, new in zip(before, tab.value_of(PICTURES), strict=True) if old != new]
    assert not changed, f"these weren't painted as they had been: {changed}"
    assert tab.value_of(FOCUS) == focus, "the focus moved"


with open_shop(NOTE_PENS) as tab:
    tab.press("Enter")
    tab.value_of("document.querySelector('.gauge button').focus()")
    check_wipe(tab)

    # A second wipe finds the receipt open.
    for _ in range(60):
        tab.press("n")
        tab.press("Enter")
        tab.pass_frames()
        if book(tab).startswith("1 sold"):
            break
    tab.wait_for("document.querySelector('.receipt canvas') != null")
    check_wipe(tab)

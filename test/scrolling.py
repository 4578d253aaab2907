#!/usr/bin/env -S python3 -B
"""The wall can scroll right past a still mouse before the browser says that the mouse is on it."""
from chromium import open_shop
from shop import kept_visit, open_kept

IN_HAND = "document.querySelector('.place').innerText"

# The wall is under the mouse for just one of the page's frames. This gives the pair then in hand.
SCROLL_PAST = """new Promise(finish => {
  const request = requestAnimationFrame
  requestAnimationFrame = draw => {
    requestAnimationFrame = request
    return request(time => {
      scrollTo(0, 150)
      draw(time)
      setTimeout(() => { finish(IN_HAND); scrollTo(0, 1000) })
    })
  }
})""".replace("IN_HAND", IN_HAND)

with open_shop() as tab:
    open_kept(tab, kept_visit([(20, 20)]), 500, 400)
    tab.value_of("scrollTo(0, 0)")
    tab.call("Input.dispatchMouseEvent", type="mouseMoved", x=250, y=150)
    assert tab.value_of(SCROLL_PAST) != "Shelf 20, place 20"

    # The mouse is on the counter again, so the pair in hand goes back to the one that was chosen.
    tab.wait_for(f"{IN_HAND} == 'Shelf 20, place 20'")

#!/usr/bin/env -S python3 -B
"""The longest search can be kept and finished, and a browser that forbids storage can still play."""
from chromium import open_shop
from marks import NOTE_MARKS, go_to, open_search

REFUSAL_COUNT = "document.querySelectorAll('.refusals li').length"
TAKINGS = "document.querySelector('.takings').innerText"

FORBID_STORAGE = """
  for (const name of ['localStorage', 'sessionStorage', 'indexedDB'])
    Object.defineProperty(window, name, { get() { throw new DOMException('', 'SecurityError') } })
"""

with open_shop(NOTE_MARKS) as tab:
    places = [(shelf, place) for shelf in range(1, 101) for place in range(1, 101)]
    open_search(tab, 390, 800, places[:-1], wanted=places[-1])
    assert tab.value_of(REFUSAL_COUNT) == 9999
    go_to(tab, *places[-1])
    tab.press("Enter")
    tab.wait_for(f"{TAKINGS} == '1 sold, the quickest in 10,000 offers'")

with open_shop(FORBID_STORAGE) as tab:
    offers = 0
    while tab.value_of(REFUSAL_COUNT) == offers:
        tab.press("n")
        tab.press("Enter")
        tab.pass_frames()
        offers += 1
    assert tab.value_of(TAKINGS) == f"1 sold, the quickest in {offers} offers"

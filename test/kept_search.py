#!/usr/bin/env -S python3 -B
"""The longest search can be kept and finished, and a browser that forbids storage can still play."""
from chromium import open_shop
from shop import book, kept_visit, offer_each, open_kept, refusal_count

FORBID_STORAGE = """
  for (const name of ['localStorage', 'sessionStorage', 'indexedDB'])
    Object.defineProperty(window, name, { get() { throw new DOMException('', 'SecurityError') } })
"""

with open_shop() as tab:
    places = [(shelf, place) for shelf in range(1, 101) for place in range(1, 101)]
    open_kept(tab, kept_visit(places[:-1], wanted=places[-1]), 390, 800)
    assert refusal_count(tab) == 9999
    offer_each(tab, places[-1:])
    tab.pass_frames()
    assert book(tab) == "1 sold, the quickest in 10,000 offers"

with open_shop(FORBID_STORAGE) as tab:
    offers = 0
    while refusal_count(tab) == offers:
        tab.press("n")
        tab.press("Enter")
        tab.pass_frames()
        offers += 1
    assert book(tab) == f"1 sold, the quickest in {offers} offers"

#!/usr/bin/env -S python3 -B
"""If the book can be saved and the day can't, a sale that's played again isn't recorded again."""
import json
import time
from chromium import open_shop
from shop import WISHES, book, kept_day, offer_each, open_kept, text_of

# The script itself stores a game by assigning to it, which this lets through.
REFUSE_THE_GAME = """
  const setItem = Storage.prototype.setItem
  Storage.prototype.setItem = function (key, text) {
    if (key == 'search') throw new DOMException('', 'QuotaExceededError')
    setItem.call(this, key, text)
  };
"""

PAIR = {"height": 1, "openness": 2, "heel": 3, "color": 4, "sole": 5, "toe": 6}
BOOK = {"sold": 6, "fewest_offers": 5, "latest": [PAIR] * 6, "latest_visit": "yesterday/5"}


def standing(tab):
    return int(text_of(tab, ".takings strong")), int(book(tab).split()[0])


def serve(tab, *offers):
    """Makes these offers, of which the last is the sale, and calls the next customer in."""
    offer_each(tab, offers)
    tab.wait_for("document.querySelector('.ticket button').innerText == 'Next customer'")
    tab.value_of("document.querySelector('.ticket button').click()")
    time.sleep(0.5)


def reload(tab):
    open_kept(tab, json.loads(tab.value_of("localStorage.search")))


with open_shop(REFUSE_THE_GAME) as tab:
    tab.value_of(f"localStorage.ledger = {json.dumps(json.dumps(BOOK))}")
    open_kept(tab, kept_day())
    serve(tab, (1, 50), (2, 50), WISHES[0])
    serve(tab, WISHES[1])
    assert standing(tab) == (145, 8)

    ledger = tab.value_of("localStorage.ledger")
    reload(tab)
    assert text_of(tab, ".patience strong") == "15" and standing(tab) == (0, 8)
    for wish in WISHES[:2]:
        serve(tab, wish)
    assert standing(tab) == (155, 8), standing(tab)
    assert tab.value_of("localStorage.ledger") == ledger

    serve(tab, WISHES[2])
    assert standing(tab) == (225, 9)

    # This book nearly fills the storage, and the day's sales are the oldest in it.
    tab.value_of("""{
      const book = JSON.parse(localStorage.ledger)
      while (book.visits.length < 125000) book.visits.push(crypto.randomUUID())
      localStorage.ledger = JSON.stringify({ ...book, sold: 125000 })
    }""")
    reload(tab)
    for wish in WISHES[:4]:
        serve(tab, wish)
    reload(tab)
    assert standing(tab) == (0, 125001)

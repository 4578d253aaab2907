#!/usr/bin/env -S python3 -B
"""No mark on the wall hides a sign or a ring."""
from itertools import combinations

from chromium import open_shop
from marks import FIVE_OFFERS, NOTE_MARKS, go_to, open_search, overlap, signs_in

with open_shop(NOTE_MARKS) as tab:
    open_search(tab, 390, 800, FIVE_OFFERS)
    marks = go_to(tab, 23, 23)
    assert len(marks["rings"]) == 21 and len(signs_in(marks)) == 11
    hidden = [(a["text"], b["text"]) for a, b in combinations(signs_in(marks), 2)
              if overlap(a["plate"], b["plate"])]
    hidden += [("a ring", word["text"]) for word in marks["words"] for ring in marks["rings"]
               if overlap(word["plate"], ring)]
    assert not hidden, hidden

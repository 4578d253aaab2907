#!/usr/bin/env -S python3 -B
"""The pairs that fit get their rings once there are no more than forty of them."""
from chromium import open_shop
from marks import NOTE_MARKS, marks_at
from shop import kept_visit, offer_each, open_kept, text_of

with open_shop(NOTE_MARKS) as tab:
    open_kept(tab, kept_visit(wanted=(82, 17)), 1280, 800)
    offer_each(tab, [(71, 69), (100, 30), (87, 24), (89, 76)])
    assert marks_at(tab, 20, 80)["rings"] == []
    assert text_of(tab, ".tally p") == "41 pairs fit so far"

    offer_each(tab, [(1, 3)])
    assert len(marks_at(tab, 20, 80)["rings"]) == 40
    assert text_of(tab, ".tally p") == "40 pairs fit so far"

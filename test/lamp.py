#!/usr/bin/env -S python3 -B
"""During a day, the last few pairs that fit have rings only while the lamp is lit."""
from chromium import open_shop
from marks import NOTE_MARKS, marks_at
from shop import FIVE_OFFERS, kept_day, kept_turn, open_kept, text_of

with open_shop(NOTE_MARKS) as tab:
    open_kept(tab, kept_day([kept_turn((85, 89), FIVE_OFFERS)]))
    assert text_of(tab, ".tally p") == "3 pairs fit so far"
    assert marks_at(tab, 20, 20)["rings"] == []

    for key, ring_count in [("l", 3), ("Enter", 0)]:
        tab.press(key)
        tab.pass_frames()
        assert len(tab.value_of("marks.rings")) == ring_count

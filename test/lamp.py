#!/usr/bin/env -S python3 -B
"""During a day, the last few pairs that fit have rings only while the lamp is lit."""
from chromium import open_shop
from marks import FIVE_OFFERS, NOTE_MARKS, go_to, notes_of, open_kept

with open_shop(NOTE_MARKS) as tab:
    turns = [{"hunt": notes_of((85, 89), offers), "lightings": 0, "is_lamp_lit": False}
             for offers in [FIVE_OFFERS, [], [], [], [], []]]
    open_kept(tab, 1280, 800, {"id": "today", "turns": turns, "serving": 0, "is_closed": False})
    assert tab.value_of("document.querySelector('.tally p').innerText") == "3 pairs fit so far"
    assert go_to(tab, 20, 20)["rings"] == []

    for key, ring_count in [("l", 3), ("Enter", 0)]:
        tab.press(key)
        tab.pass_frames()
        assert len(tab.value_of("marks.rings")) == ring_count

#!/usr/bin/env -S python3 -B
"""The sale in README.md goes just as it's shown there."""
import re
from pathlib import Path

from chromium import open_shop
from shop import text_of

README = (Path(__file__).parent.parent / "README.md").read_text(encoding="utf-8")
[CONSOLE_LINE] = re.findall(r"^    (localStorage\..*)$", README, re.MULTILINE)
OFFERS = re.findall(r"^\| (Shelf .*) \| (.*) \| (.*) \|$", README, re.MULTILINE)
[RATING] = re.findall(r'The receipt says "(.*?)"', README)

with open_shop() as tab:
    tab.value_of(f"window.isStale = true; {CONSOLE_LINE}")
    tab.wait_for_wall()
    name = tab.value_of("document.querySelector('h1').getBoundingClientRect().toJSON()")
    for kind in ["mousePressed", "mouseReleased"]:
        tab.call("Input.dispatchMouseEvent",
                 type=kind, x=name["x"] + 10, y=name["y"] + 10, button="left", clickCount=1)

    assert len(OFFERS) == 7
    for offer in OFFERS:
        tab.press("n")
        tab.press("Enter")
        tab.pass_frames()
        assert tuple(text_of(tab, it) for it in [".place", ".bubble p", ".tally strong"]) == offer

    tab.wait_for("document.querySelector('.receipt[open]') != null")
    assert text_of(tab, ".rating p") == RATING

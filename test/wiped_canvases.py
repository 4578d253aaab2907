#!/usr/bin/env -S python3 -B
"""When its GPU is reset, a browser blanks its canvases and sends each a `contextrestored`."""
from chromium import open_shop

with open_shop() as tab:
    in_hand = "document.querySelector('.in-hand canvas')"
    before = tab.value_of(f"{in_hand}.toDataURL()")
    tab.value_of(f"{in_hand}.getContext('2d').reset()")
    tab.value_of(f"{in_hand}.dispatchEvent(new Event('contextrestored'))")
    tab.pass_frames()
    assert tab.value_of(f"{in_hand}.toDataURL()") == before, "the pair in hand wasn't painted again"

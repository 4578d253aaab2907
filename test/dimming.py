#!/usr/bin/env -S python3 -B
"""With the dimming switched off, no frame after a reload has a ring or a dimmed pair."""
from chromium import open_shop
from marks import NOTE_MARKS
from shop import FIVE_OFFERS, kept_visit, open_kept

# A frame has been painted by the time that the page asks for the next one.
NOTE_FRAMES = """;
  window.frames_seen = []
  const request = requestAnimationFrame
  requestAnimationFrame = draw => {
    const note = () => frames_seen.push({ rings: marks.rings.length, picture: wall.toDataURL() })
    if (window.marks && !marks.isNoted) { marks.isNoted = true; note() }
    return request(draw)
  }
"""

with open_shop(NOTE_MARKS + NOTE_FRAMES) as tab:
    open_kept(tab, kept_visit(FIVE_OFFERS))
    assert tab.value_of("frames_seen[0].rings") > 0
    tab.value_of("document.querySelector('[role=switch]').click()")
    tab.pass_frames()
    undimmed = tab.value_of("frames_seen.at(-1)")
    assert undimmed["rings"] == 0

    open_kept(tab, kept_visit(FIVE_OFFERS))
    frames = tab.value_of("frames_seen")
    assert frames and all(frame == undimmed for frame in frames)

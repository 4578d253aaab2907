#!/usr/bin/env -S python3 -B
"""The words on the canvas can't be read from its pixels, so this notes them as they're painted."""
from chromium import open_shop

# Each frame of the wall begins with the page's only fillRect.
NOTE_WORDS = """
  const pen = CanvasRenderingContext2D.prototype, { fillRect, fillText } = pen
  pen.fillRect = function (...box) { window.words = []; fillRect.apply(this, box) }
  pen.fillText = function (text, ...spot) { words.push(text); fillText.call(this, text, ...spot) }
"""

SIGNS = ["RIDING BOOTS", "WORK BOOTS", "HEELED BOOTS", "GLADIATORS", "SANDALS", "DANCING SANDALS",
         "PLATFORMS", "PUMPS", "SNEAKERS", "FLATS", "ODD HYBRIDS"]


def check_words(tab, marks, faded=()):
    """The signs that have `faded` away under the glass aren't painted."""
    tab.pass_frames()
    words = tab.value_of("words")
    assert sorted(words) == sorted([sign for sign in SIGNS if sign not in faded] + marks), words


def remark_in_row(tab, row):
    tab.pass_frames()
    return "“" + tab.value_of(f"document.querySelectorAll('.refusals .words')[{row}].innerText") + "”"


with open_shop(NOTE_WORDS) as tab:
    check_words(tab, [], faded=["PUMPS"])
    tab.press("Enter")
    check_words(tab, ["1", remark_in_row(tab, 0)], faded=["PUMPS"])
    tab.press("n")
    check_words(tab, ["1"])
    tab.press("Enter")
    check_words(tab, ["1", "2", remark_in_row(tab, 0)])

    # The list has the newest first, so this goes back to the first pair.
    tab.value_of("document.querySelectorAll('.refusals button')[1].click()")
    check_words(tab, ["1", "2", remark_in_row(tab, 1)], faded=["PUMPS"])

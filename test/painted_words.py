#!/usr/bin/env -S python3 -B
"""The words on the canvas can't be read from its pixels, so this notes them as they're painted."""
import random

from chromium import open_shop
from marks import NOTE_MARKS, marks_at, remarks_in, signs_in
from shop import FIVE_OFFERS, hold_pair_under, kept_visit, offer_each, open_kept, text_of

LOOK_CLOSELY = """
  // The share of a word's box that's close to its color, in the finished picture.
  window.shareInked = ({ ink, color }) => {
    const [left, top, right, bottom] = ink.map(edge => Math.round(edge * devicePixelRatio))
    const levels = wall.getContext('2d').getImageData(left, top, right - left, bottom - top).data
    const greens = levels.filter((_, i) => i % 4 == 1), due = parseInt(color.slice(3, 5), 16)
    return greens.filter(green => Math.abs(green - due) < 90).length / greens.length
  };
"""

SIGNS = ["RIDING BOOTS", "WORK BOOTS", "HEELED BOOTS", "GLADIATORS", "SANDALS", "DANCING SANDALS",
         "PLATFORMS", "PUMPS", "SNEAKERS", "FLATS", "ODD HYBRIDS"]


def check_words(tab, marks, faded=()):
    """The signs that have `faded` away under the glass aren't painted."""
    tab.pass_frames()
    words = tab.value_of("marks.words.map(word => word.text)")
    assert sorted(words) == sorted([sign for sign in SIGNS if sign not in faded] + marks), words


def remark_in_row(tab, row):
    tab.pass_frames()
    return "“" + tab.value_of(f"document.querySelectorAll('.refusals .words')[{row}].innerText") + "”"


def holds(outer, inner):
    return outer[0] <= inner[0] < inner[2] <= outer[2] and outer[1] <= inner[1] < inner[3] <= outer[3]


def check_plates(tab, marks):
    """Each sign's and remark's words show whole on their plate, and a remark is by the pair in hand."""
    canvas = tab.value_of("[0, 0, wall.clientWidth, wall.clientHeight]")
    remarks = remarks_in(marks)
    for word in signs_in(marks) + remarks:
        assert holds(canvas, word["plate"]) and holds(word["plate"], word["ink"]), (word, canvas)
        left, top, right, bottom = word["ink"]
        assert bottom - top >= 5 and right - left >= 4 * len(word["text"]), word
        assert word["opacity"] < 1 or 0.1 < tab.value_of(f"shareInked({word})") < 0.6, word

    left, top, right, bottom = marks["held"]
    for plate in [word["plate"] for word in remarks]:
        is_above, is_below = abs(top - plate[3]) <= 10, abs(plate[1] - bottom) <= 10
        assert plate[0] < (left + right) / 2 < plate[2] and (is_above or top <= 40 and is_below), plate
    return [word["text"] for word in remarks]


def check_regions(tab, marks):
    for sign in signs_in(marks):
        hold_pair_under(tab, sign["plate"])
        pair = text_of(tab, ".ticket h2")
        assert pair.upper().endswith(sign["text"].removeprefix("ODD ")), (sign, pair)


def offer(tab, shelf, place):
    offer_each(tab, [(shelf, place)])
    return marks_at(tab, shelf, place)


with open_shop(NOTE_MARKS + LOOK_CLOSELY) as tab:
    check_words(tab, [], faded=["PUMPS"])
    tab.press("Enter")
    check_words(tab, ["1", remark_in_row(tab, 0)], faded=["PUMPS"])
    tab.press("n")
    check_words(tab, ["1"])
    tab.press("Enter")
    check_words(tab, ["1", "2", remark_in_row(tab, 0)])

    # The list has the newest first, so this goes back to the first pair.
    tab.value_of("document.querySelectorAll('.refusals button')[1].click()")
    check_words(tab, ["1", "2", remark_in_row(tab, 1)], faded=["PUMPS"])

    open_kept(tab, kept_visit(), 1440, 900)
    marks = offer(tab, 51, 21)
    assert check_plates(tab, marks) == ["“a much lower heel”"]
    assert "WORK BOOTS" in [sign["text"] for sign in signs_in(marks) if sign["opacity"] == 1]
    check_regions(tab, marks)
    assert check_plates(tab, offer(tab, 1, 1)) == [remark_in_row(tab, 0)]

    # The first of these windows is a phone at twice the zoom.
    draw = random.Random(1)
    offers = FIVE_OFFERS + [(1, 1), (1, 100), (100, 100), (100, 1)]
    for width, height, density in [(195, 400, 2), (390, 800, 2), (1440, 900, 1)]:
        open_kept(tab, kept_visit(offers), width, height, density)
        for place in draw.sample(offers, len(offers)) * 2:
            assert len(check_plates(tab, marks_at(tab, *place))) == 1
            tab.press("-")

    # This window has the narrowest wall that's beside the counter.
    open_kept(tab, kept_visit([(4, 31)], wanted=(4, 32)), 601, 400)
    assert check_plates(tab, marks_at(tab, 4, 31)) == ["“slightly shorter on the leg”"]

#!/usr/bin/env -S python3 -B
"""An empty place has a card that can be read under the glass, and has no ring and no remark."""
from chromium import open_shop
from marks import NOTE_MARKS, marks_at, remarks_in
from shop import hold_pair_under, kept_day, kept_turn, open_kept

GAP = (85, 89)
OFFERS = [(70, 30), (32, 82), (28, 82), (30, 84)]
FITS = [(32, 84), (34, 83), (37, 78), (85, 88), (89, 43), (89, 44), (90, 43)]


def open_after_sale(tab, width, height, offers):
    """Mrs. Okafor has bought her pair, and Captain Pike has refused these."""
    begun = [kept_turn(GAP, is_sold=True), kept_turn(FITS[0], offers)]
    open_kept(tab, kept_day(begun, day_id=f"{width}/{len(offers)}"), width, height)


with open_shop(NOTE_MARKS) as tab:
    open_after_sale(tab, 1280, 800, OFFERS)
    tab.press("l")
    rings = marks_at(tab, 20, 20)["rings"]
    assert [hold_pair_under(tab, ring) for ring in rings] == FITS

    for size in [(1280, 800), (390, 800)]:
        # A day from before the gaps may have refused the pair that was sold.
        open_after_sale(tab, *size, [GAP] + OFFERS)
        assert len(remarks_in(marks_at(tab, *OFFERS[0]))) == 1
        marks = marks_at(tab, *GAP)
        assert remarks_in(marks) == []

        [card] = [word for word in marks["words"] if word["text"] == "Sold"]
        left, top, right, bottom = card["ink"]
        assert bottom - top >= 9 and right - left >= 25, card
        for box in [card["plate"], marks["held"]]:
            assert box[0] < left and box[1] < top and right < box[2] and bottom < box[3], (card, box)

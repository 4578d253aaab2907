#!/usr/bin/env -S python3 -B
"""Patience turns from brass to red at three points, and a sale after that earns one star."""
from chromium import open_shop
from shop import WISHES, kept_day, offer_each, open_kept, text_of

BRASS, RED = "rgb(226, 182, 89)", "rgb(255, 122, 107)"


def patience(tab):
    """The figure, and the color that it's written in."""
    tab.pass_frames()
    color = tab.value_of("getComputedStyle(document.querySelector('.patience strong')).color")
    return text_of(tab, ".patience strong"), color


with open_shop() as tab:
    open_kept(tab, kept_day())
    offer_each(tab, [(1, place) for place in range(1, 12)])
    assert patience(tab) == ("4", BRASS)
    offer_each(tab, [(1, 12)])
    assert patience(tab) == ("3", RED)

    offer_each(tab, WISHES[:1])
    tab.wait_for("document.querySelector('.receipt[open]') != null")
    assert text_of(tab, ".stars") == "★☆☆"
    assert text_of(tab, ".rating p") == "Got there in the end: found in 13 offers."
    assert text_of(tab, ".pay") == "13 points spent. Mrs. Okafor pays 20 coins."

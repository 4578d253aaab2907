#!/usr/bin/env -S python3 -B
"""In a high-contrast theme, the gauges can be read from a picture of the window."""
import json
import random
import re
from chromium import open_shop
from shop import WISHES, go_to, kept_day, kept_turn, kept_visit, offer_each, open_kept

# For each step of each gauge, this gives the colors of the space before it, of its left edge, of its
# inside and of its middle, where a dot would be.
READ_STEPS = """async png => {
  const bytes = Uint8Array.from(atob(png), letter => letter.charCodeAt())
  const picture = await createImageBitmap(new Blob([bytes]))
  const pen = new OffscreenCanvas(picture.width, picture.height).getContext('2d')
  pen.drawImage(picture, 0, 0)
  return [...document.querySelectorAll('.scale')].map(scale => [...scale.children].map(step => {
    const { left, width, top, height } = step.getBoundingClientRect()
    const edge = Math.round(left)
    return [[edge - 1, 0.5], [edge, 0.5], [left + width / 2, 0.15], [left + width / 2, 0.5]]
      .map(([x, down]) => [...pen.getImageData(x, top + down * height, 1, 1).data.slice(0, 3)])
  }))
}"""


def luminance(color):
    shares = [level / 255 for level in color]
    red, green, blue = [it / 12.92 if it <= 0.04045 else ((it + 0.055) / 1.055) ** 2.4 for it in shares]
    return 0.2126 * red + 0.7152 * green + 0.0722 * blue


def stands_out(color, other):
    """Whether they have the contrast that WCAG asks of text."""
    darker, paler = sorted([luminance(color), luminance(other)])
    return (paler + 0.05) / (darker + 0.05) >= 4.5


def seen_gauges(tab):
    """For each gauge, the steps that are filled and those that have a dot, counting from 1."""
    png = tab.call("Page.captureScreenshot")["data"]
    gauges = []
    for steps in tab.value_of(f"({READ_STEPS})({json.dumps(png)})"):
        assert len(steps) == 10 and all(stands_out(edge, space) for space, edge, _, _ in steps), steps
        filled = [i for i, (space, _, inside, _) in enumerate(steps, 1) if stands_out(inside, space)]
        dots = [i for i, (_, _, inside, middle) in enumerate(steps, 1) if stands_out(middle, inside)]
        gauges.append((filled, dots))
    return gauges


def force_colors(tab, scheme):
    features = {"forced-colors": "active", "prefers-color-scheme": scheme, "prefers-reduced-motion": "reduce"}
    tab.call("Emulation.setEmulatedMedia",
             features=[{"name": name, "value": value} for name, value in features.items()])


def open_pikes_turn(tab, width, height):
    open_kept(tab, kept_day([kept_turn(WISHES[0], is_sold=True), kept_turn(WISHES[1])]), width, height)
    offer_each(tab, [(70, 30), (32, 82)])
    tab.pass_frames()


def steps(first, last):
    return list(range(first, last + 1))


def spoken_gauges(tab):
    """What `seen_gauges` should give, going by the words that a screen reader gets."""
    gauges = []
    for label in tab.value_of("[...document.querySelectorAll('.scale')].map(it => it.ariaLabel)"):
        left = re.search(r"from (\d+) to (\d+)", label).groups()
        gauges.append((steps(*map(int, left)), [int(dot) for dot in re.findall(r"(\d+) of 10", label)]))
    return gauges


def check_drawn_searches(tab, rng):
    places = [(shelf, place) for shelf in range(1, 101) for place in range(1, 101)]
    for width, height in [(1366, 650), (390, 1000), (rng.randint(700, 1600), rng.randint(850, 1000))]:
        wanted, *offers = rng.sample(places, rng.randint(2, 9))
        open_kept(tab, kept_visit(offers, wanted), width, height)
        for place in [wanted, *rng.sample(places, 2)]:
            go_to(tab, *place)
            tab.value_of("document.querySelector('.gauges').scrollIntoView({ block: 'nearest' })")
            assert seen_gauges(tab) == spoken_gauges(tab), (width, wanted, offers, place)

            # The next picture has this trait mapped.
            tab.value_of(f"document.querySelectorAll('.gauge button')[{rng.randrange(6)}].click()")


with open_shop() as tab:
    for scheme in ["dark", "light"]:
        force_colors(tab, scheme)
        for width, height in [(1366, 650), (390, 800)]:
            open_pikes_turn(tab, width, height)
            assert seen_gauges(tab) == [
                (steps(6, 10), [3]), (steps(1, 10), [4]), (steps(1, 6), [3]),
                (steps(1, 5), [9]), (steps(6, 10), [7]), (steps(1, 10), [4]),
            ], (scheme, width)

        # An empty place has no dots.
        go_to(tab, *WISHES[0])
        assert seen_gauges(tab) == spoken_gauges(tab)
        check_drawn_searches(tab, random.Random(scheme))

#!/usr/bin/env -S python3 -B
"""No mark on the wall hides a sign or a ring."""
import random
from itertools import combinations

from chromium import open_shop
from marks import NOTE_MARKS, marks_at, overlap, remarks_in, signs_in
from shop import FIVE_OFFERS, kept_visit, open_kept

# This keeps a second picture, of just the wall and its rings. The wall is finished by the first line
# that's drawn with a level pen.
PAINT_BARE_WALL = """
  const bare = document.createElement('canvas').getContext('2d', { alpha: false })
  watch('stroke', pen => {
    if (!marks.isCopied && pen.getTransform().isIdentity) {
      marks.isCopied = true
      Object.assign(bare.canvas, { width: wall.width, height: wall.height })
      bare.drawImage(wall, 0, 0)
      bare.scale(devicePixelRatio, devicePixelRatio)
    }
    if (pen.strokeStyle != '#ffe9a8') return
    for (const style of ['fillStyle', 'strokeStyle', 'lineWidth', 'lineJoin']) bare[style] = pen[style]
    bare.beginPath()
    bare.arc(shape[0] + 7, shape[1] + 7, 7, 0, 2 * Math.PI)
    bare.fill()
    bare.stroke()
  })

  // The rings that have a pixel unlike that picture's, on them or inside, apart from in these boxes.
  window.spoiledRings = spared => marks.rings.filter(([left, top]) => {
    const scale = devicePixelRatio, side = 17 * scale
    const [x0, y0] = [left, top].map(edge => Math.floor((edge - 1) * scale))
    const [seen, due] = [wall.getContext('2d'), bare].map(it => it.getImageData(x0, y0, side, side).data)
    return seen.some((level, i) => {
      const x = (x0 + (i >> 2) % side + 0.5) / scale, y = (y0 + Math.floor(i / 4 / side) + 0.5) / scale
      return level != due[i] && Math.hypot(x - left - 7, y - top - 7) < 7.6
        && !spared.some(box => box[0] < x && x < box[2] && box[1] < y && y < box[3])
    })
  });
"""


def grown(box, by):
    return [box[0] - by, box[1] - by, box[2] + by, box[3] + by]


def hidden_marks(tab, marks):
    hidden = [(a["text"], b["text"]) for a, b in combinations(marks["words"], 2)
              if overlap(a["plate"], b["plate"]) and (a in signs_in(marks) or b in signs_in(marks))]

    # Only the remark, and the frame round the pair in hand, may meet a ring.
    remarks = [grown(word["plate"], 1) for word in remarks_in(marks)]
    spoiled = tab.value_of(f"spoiledRings({remarks + [grown(marks['held'], 4)]}).length")
    return hidden + ([f"{spoiled} rings"] if spoiled else [])


# The second search leaves 37 rings in a crowd round its last two refusals.
SEARCHES = [
    (FIVE_OFFERS, (85, 89)),
    ([(51, 51), (43, 47), (63, 40), (70, 45), (81, 48), (83, 47), (57, 18), (57, 14)], (52, 7)),
]

with open_shop(NOTE_MARKS + PAINT_BARE_WALL) as tab:
    open_kept(tab, kept_visit(FIVE_OFFERS), 390, 800)
    marks = marks_at(tab, 23, 23)
    assert len(marks["rings"]) == 21 and len(signs_in(marks)) == 11
    faults = {"the phone at 23, 23": hidden_marks(tab, marks)}

    draw = random.Random(1)
    for width, height, density in [(390, 800, 2), (640, 360, 1), (1440, 900, 1)]:
        for offers, wanted in SEARCHES:
            open_kept(tab, kept_visit(offers, wanted), width, height, density)
            places = [(draw.randint(1, 100), draw.randint(1, 100)) for _ in range(20)] + offers
            for place in draw.sample(places, len(places)):
                tab.press(draw.choice("-+-"))
                marks = marks_at(tab, *place)
                numbers = [int(word["text"]) for word in marks["words"] if word["text"].isdigit()]
                assert numbers == list(range(1, len(offers) + 1)) and len(signs_in(marks)) >= 5
                faults[width, wanted, place] = hidden_marks(tab, marks)

    found = {where: hidden for where, hidden in faults.items() if hidden}
    assert not found, f"marks are hidden in {len(found)} of {len(faults)} pictures: {found}"

#!/usr/bin/env python3
"""Renders maps that are large enough to print."""
from hashlib import sha256
from math import cos, sin, tau

from inputs import feature, write_coast
from program import draw
from renderers import RENDERERS
from seams import check_drawn_whole
from sheets import Sheet

ROWS = ["Winter,0,60,45,10", "Summer,0,60,225,10"]

assert draw(ROWS, "--size 1700 --view 40,-20,80,20") == [
    "1-winter.svg: 1 reading, wind on 5.6% of the map, 0 whirls",
    "2-summer.svg: 1 reading, wind on 5.6% of the map, 0 whirls",
    "reversal.svg: 100.0% reversing, 0.0% turning, 0.0% steady, 0.0% calm",
]
for render in RENDERERS:
    for name in ("1-winter", "2-summer", "reversal"):
        picture = render(f"maps/{name}.svg", 335, 366)
        assert picture.color(167, 181) != picture.color(60, 60), "the paint isn't drawn"

# With this reach, there's paint everywhere.
for size, view in ((8000, "40,-0.6,80,0.6"), (1700, "40,-20,80,20")):
    draw(ROWS, f"--size {size} --view {view} --reach 9000")
    check_drawn_whole("maps/reversal.svg")

# However the file holds the paint, its pixels are the same.
assert sha256(Sheet("maps/reversal.svg").rows).hexdigest().startswith("208a12e15cc69b30")


def write_islands(count, corners):
    angles = [tau * step / corners for step in range(corners + 1)]
    islands = [
        [[(round(44 + 4 * at + cos(angle), 5), round(9 * sin(angle), 5)) for angle in angles]]
        for at in range(count)
    ]
    write_coast(feature("MultiPolygon", islands))


# Neither the paint nor any island is too large alone, but together they come to over 10 MB. In a
# calm, no arrows come between them in the file.
write_islands(3, 60_000)
draw(ROWS, "--view 40,-20,80,20 --coast coast.geojson --calm 20")
for render in RENDERERS:
    render("maps/reversal.svg", 335, 366)

#!/usr/bin/env python3
"""Renders maps that are large enough to print."""
from checks import draw
from renderers import RENDERERS

ROWS = ["Winter,0,60,45,10", "Summer,0,60,225,10"]

assert draw(ROWS, "--size 1700 --view 40,-20,80,20") == [
    "1-winter.svg: 1 reading, wind on 5.6% of the map, 0 whirls",
    "2-summer.svg: 1 reading, wind on 5.6% of the map, 0 whirls",
    "reversal.svg: 100.0% reversing, 0.0% turning, 0.0% steady, 0.0% calm",
]
for render in RENDERERS:
    for name in ("1-winter", "2-summer", "reversal"):
        picture = render(f"maps/{name}.svg", 335, 366)
        assert picture.color(167, 181) != picture.color(60, 60), "the paint isn't drawn"

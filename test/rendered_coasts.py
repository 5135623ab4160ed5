#!/usr/bin/env python3
"""Renders coasts that strain a renderer's limits."""
import shutil
from math import dist
from pathlib import Path

from checks import draw
from renderers import RENDERERS
from sheets import Sheet

LAND = (233, 217, 182)


def check_land(view, expected):
    """`expected` says whether some points of the map are land. The sea is left blank."""
    draw(["Winter,70,0,45,10", "Summer,70,0,225,10"], f"--size 16 --view {view} --coast coast.json")
    sheet = Sheet("maps/1-winter.svg")
    for render in RENDERERS:
        picture = render("maps/1-winter.svg", *map(round, sheet.size))
        for point, is_land in expected.items():
            color = picture.color(*sheet.on_sheet(point))
            wanted = LAND if is_land else sheet.swatches()["Blank"]
            assert dist(color, wanted) < 12, (render.__name__, view, point, color)


# These views are some 400 m wide, off Mayotte and in the middle of Kenya.
shutil.copy(Path(__file__).resolve().parent.parent / "example/coast.geojson", "coast.json")
check_land("45.24,-12.782,45.244,-12.78", {(0.5, 0.5): False})
check_land("38,0,38.004,0.002", {(0.5, 0.5): True})

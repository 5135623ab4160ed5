#!/usr/bin/env python3
"""Renders coasts that strain a renderer's limits."""
from math import cos, dist, sin, tau

from inputs import copy_example, feature, write_coast
from program import draw
from renderers import RENDERERS, Rendering
from sheets import Sheet

LAND = (233, 217, 182)
FAR_WINDS = ["Winter,70,0,45,10", "Summer,70,0,225,10"]


def check_land(view, expected):
    """`expected` says whether some points of the map are land. The sea is left blank."""
    draw(FAR_WINDS, f"--size 16 --view {view} --coast coast.geojson")
    sheet = Sheet("maps/1-winter.svg")
    for render in RENDERERS:
        shown = Rendering(render, sheet, zoom=1)
        for point, is_land in expected.items():
            color = shown.color(sheet.in_units(point))
            wanted = LAND if is_land else sheet.swatches()["Blank"]
            assert dist(color, wanted) < 12, (render.__name__, view, point, color)


# These views are some 400 m wide, off Mayotte and in the middle of Kenya.
copy_example("coast.geojson")
check_land("45.24,-12.782,45.244,-12.78", {(0.5, 0.5): False})
check_land("38,0,38.004,0.002", {(0.5, 0.5): True})

# A full survey of a continent has about this many corners.
angles = (tau * step / 1_000_000 for step in range(1_000_001))
ring = [(round(60 + 10 * cos(angle), 6), round(10 * sin(angle), 6)) for angle in angles]
lake = [(59, -1), (61, -1), (60, 1), (59, -1)]
write_coast(feature("Polygon", [ring, lake]))
check_land("40,-20,80,20", {(0.247, 0.5): False, (0.253, 0.5): True, (0.5, 0.5): False})

#!/usr/bin/env python3
"""Renders crowded voyages, and checks that no day's mark or line covers an arrowhead."""
import random
import re
from math import dist
from statistics import mean

from inputs import copy_example, example_readings, write_voyages
from program import draw
from renderers import RENDERERS, Rendering
from sheets import Sheet

WORLD = "--size 120 --view -180,-70,180,70 --voyages voyages.csv"
PINK = (255, 111, 177)


def colors_over(head, rendering):
    """The colors all over an arrowhead, but for its very edge."""
    a, b, c = head
    shares = [(i / 10, j / 10) for i in range(1, 9) for j in range(1, 10 - i)]
    return [rendering.color(a + (b - a) * i + (c - a) * j) for i, j in shares]


def check_heads(path, least_count, least_pink=0.5):
    """Each looks just as it would with no lines or days' marks, and has this share of pink."""
    sheet = Sheet(path)
    heads = sheet.route_parts("head")
    assert len(heads) >= least_count, (sheet.title, len(heads))
    heads_only = re.sub("<path class='(route|day|tie).*?/>", "", sheet.path.read_text())
    for render in RENDERERS:
        renderings = Rendering(render, sheet), Rendering(render, sheet, heads_only)
        for head in heads:
            shown, bare = (colors_over(head, rendering) for rendering in renderings)
            assert shown == bare, ("an arrowhead is covered", render.__name__, sheet.title, head)
            assert mean(dist(color, PINK) < 20 for color in shown) >= least_pink, (path, head)


# In a view of the world, a day's sailing is shorter than its mark.
write_voyages(["West,,15,62", "West,,-5,48", "East,,15,48", "East,,-5,62"])
assert draw(["Winter,5,55,0,9", "Summer,5,55,180,9"], f"{WORLD} --reach 2000")[3:] == [
    line for name in ("West", "East") for line in (
        f"{name}: 2,707 km",
        "  Winter: out in 20.3 days, home stopped by headwind after 0 km",
        "  Summer: out stopped by headwind after 0 km, home in 20.3 days",
    )
]
check_heads("maps/1-winter.svg", 2)
check_heads("maps/2-summer.svg", 2)

copy_example("coast.geojson", "voyages.csv")
draw(example_readings(), f"{WORLD} --coast coast.geojson")
check_heads("maps/1-north-east-monsoon.svg", 4)

# These cross each other at every scale, and sail one way or both, in a strong wind and a light one.
# In such a crowd, a number or a wind's arrow may have nowhere to go but over an arrowhead.
rng = random.Random(1)
write_voyages(
    f"{number},,{rng.uniform(-5, 5)},{rng.uniform(50, 60)}"
    for number in range(25) for _ in range(2)
)
for view in ("49,-6,61,6", "20,-10,90,10", "-180,-20,180,20"):
    options = f"--size 60 --view {view} --reach 2000 --calm 1 --voyages voyages.csv"
    draw(["Strong,0,55,0,20", "Light,0,55,90,1.5"], options)
    for file in ("1-strong.svg", "2-light.svg"):
        check_heads(f"maps/{file}", 25, least_pink=0)

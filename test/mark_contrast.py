#!/usr/bin/env python3
"""Renders maps with and without their wind's marks, and checks that each stands out 3 to 1."""
import re
from cmath import rect
from collections import defaultdict
from itertools import pairwise
from math import radians

from inputs import copy_example, example_readings, feature, harbor, write_coast, write_voyages
from program import draw
from renderers import RENDERERS, Rendering, contrast
from sheets import Sheet, numbers, outlines

# Contrast depends on nothing but luminance, so these waves from black to white stand for any paint.
GRAYS = """
<linearGradient id="grays" gradientUnits="userSpaceOnUse" x2="53" y2="17" spreadMethod="reflect">
<stop stop-color="black"/><stop offset="1" stop-color="white"/></linearGradient>
<rect width="100%" height="100%" fill="url(#grays)"/>
"""


def cross_sections(sheet):
    """Points all along each shaft, barb and ring, and the way across it, as x + y * 1j in units."""
    for ink in ("pale", "dark"):
        for path in sheet.frame.findall(f"path[@class='arrow {ink}']"):
            for corners in outlines(path):
                for start, end in pairwise(complex(*corner) for corner in corners):
                    yield ink, (start + end) / 2, (end - start) / abs(end - start) * 1j
    for mark in sheet.frame.findall("g/path[@class='whirl']/.."):
        center = complex(*numbers(mark.get("transform")))

        # The ring has a gap on each side.
        for angle in (*range(35, 150, 10), *range(215, 330, 10)):
            outward = rect(1, radians(angle))
            yield "whirl", center + 20 * outward, outward


def with_only(kind, svg):
    """Leaves out the wind's other marks, since the two arrows of a pair may cross."""
    return re.sub(f"<path class='(?!(arrow )?{kind})(arrow|whirl).*?/>", "", svg)


def best_contrast(marked, bare, middle, across):
    """This looks 5 units each way, to reach the edge of an arrow's head."""
    points = (middle + across * step / 4 for step in range(-20, 21))
    ratios = [contrast(marked.color(at), bare.color(at)) for at in points]
    return max(max(ratios), 1 / min(ratios))


def check_contrast(path, kinds, paint=None):
    """`kinds` are the marks that the map has to have, and `paint` takes the place of its own.
    Harbors are left off, as they go on top."""
    sheet = Sheet(path)
    sections = defaultdict(list)
    for kind, *section in cross_sections(sheet):
        sections[kind].append(section)
    assert sections.keys() == kinds, sheet.title
    svg = re.sub('<g class="harbor".*?</g>', "", sheet.path.read_text(), flags=re.S)
    if paint:
        svg, count = re.subn("<g class='paint'.*?</g>", paint, svg, flags=re.S)
        assert count == 1
    for render in RENDERERS:
        bare = Rendering(render, sheet, with_only(None, svg))
        for kind in sorted(kinds):
            marked = Rendering(render, sheet, with_only(kind, svg))
            for middle, across in sections[kind]:
                best = best_contrast(marked, bare, middle, across)
                assert best >= 3, (render.__name__, sheet.title, kind, middle, round(best, 2))


def storm(season, lat, lon, knots):
    offsets = ((step, rect(1, radians(step))) for step in range(0, 360, 45))
    return [
        f"{season},{lat + at.real:.2f},{lon + at.imag:.2f},{(step + 90) % 360},{knots}"
        for step, at in offsets
    ]


# One storm is on the gold of the fastest winds, and the other is on land.
mainland = [[35, 12], [85, 12], [85, 28], [35, 28], [35, 12]]
write_coast(feature("Polygon", [mainland]))
rows = [*storm("Sea", 0, 60, 29), "Sea,20,45,45,25", "Sea,-12,75,45,25"]
rows += [*storm("Land", 20, 75, 10), "Land,20,45,225,25", "Land,-12,75,225,25"]
assert draw(rows, "--size 600 --view 30,-22,92,31 --reach 200 --coast coast.geojson") == [
    "1-sea.svg: 10 readings, wind on 1.3% of the map, 1 whirl",
    "2-land.svg: 10 readings, wind on 1.4% of the map, 1 whirl",
    "reversal.svg: 100.0% reversing, 0.0% turning, 0.0% steady, 0.0% calm",
]
check_contrast("maps/1-sea.svg", {"whirl"})
check_contrast("maps/2-land.svg", {"pale", "whirl"})

# From Lamu to Kilwa, the south-west monsoon has arrows on land, and on fast colors at sea.
copy_example("coast.geojson")
draw(example_readings(), "--size 300 --view 38,-10,42,-2 --nearby --coast coast.geojson")
check_contrast("maps/2-south-west-monsoon.svg", {"pale"})

# Here the marks are on every gray, at sea, on land, in a lake, and under or over whatever else is
# drawn. In winter a shore line runs along a row of arrows at sea, and a route along one on land.
rows = ["Winter,0,56,90,12", *storm("Storms", 0, 52, 29), *storm("Storms", 0, 60, 4)]
write_coast(
    feature("Polygon", [[[56, -3], [63, -3], [63, 3], [56, 3]], [[57, 1], [59, 1], [57, 2.5]]]),
    feature("LineString", [[50, 1.52], [55, 1.52]]),
    feature("LineString", [[50, 1.6], [55, 1.6]]),
    harbor("East", 60.33, 1.52),
    harbor("West", 59.83, 1.52),
)
write_voyages(["Upriver,East,,", "Upriver,West,,"])
draw(
    rows,
    "--size 200 --view 50,-2,62,2 --reach 800 --calm 1 --coast coast.geojson --voyages voyages.csv",
)
winter = Sheet("maps/1-winter.svg")
middles = [winter.in_units(point) for point, _ in winter.arrows("pale")]
[(start, end)] = winter.route_parts("route")
assert any(abs(middle - (start + end) / 2) < 0.5 for middle in middles)
for file, kinds in {
    "1-winter": {"pale"}, "2-storms": {"pale", "whirl"}, "reversal": {"pale", "dark"},
}.items():
    check_contrast(f"maps/{file}.svg", kinds)
    check_contrast(f"maps/{file}.svg", kinds, paint=GRAYS)

# The key's marks are made of the same strokes as the map's, in the same order.
storms = Sheet("maps/2-storms.svg")
for mark in ("arrow", "whirl"):
    on_map, in_key = (
        [path.get("class") for path in part.iter("path") if path.get("class").startswith(mark)]
        for part in (storms.frame, storms.root[-1])
    )
    assert in_key and on_map == in_key * (len(on_map) // len(in_key)), mark

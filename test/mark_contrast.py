#!/usr/bin/env python3
"""Renders maps with and without their wind's marks, and checks that each stands out 3 to 1."""
import json
import re
import shutil
from cmath import rect
from itertools import pairwise
from math import radians
from pathlib import Path

from checks import draw
from renderers import RENDERERS, contrast
from sheets import Sheet, numbers, outlines

EXAMPLE = Path(__file__).resolve().parent.parent / "example"


def cross_sections(sheet):
    """Points all along each shaft, barb and ring, and the way across it, as x + y * 1j in units."""
    for ink in ("pale", "dark"):
        for path in sheet.frame.findall(f"path[@class='arrow {ink}']"):
            for corners in outlines(path):
                for start, end in pairwise(complex(*corner) for corner in corners):
                    yield ink, (start + end) / 2, (end - start) / abs(end - start) * 1j
    for mark in sheet.frame.findall("g/path[@class='whirl']/.."):
        center = complex(*numbers(mark.get("transform")))

        # The ring has a gap on each side.
        for angle in (*range(35, 150, 10), *range(215, 330, 10)):
            outward = rect(1, radians(angle))
            yield "whirl", center + 20 * outward, outward


def check_contrast(path, kinds, zoom=2):
    """`kinds` are the marks that the map has to have. Harbors are left off, as they go on top."""
    sheet = Sheet(path)
    sections = list(cross_sections(sheet))
    assert {kind for kind, *_ in sections} == kinds, sheet.title
    svg = re.sub('<g class="harbor".*?</g>', "", Path(path).read_text(), flags=re.S)
    Path("marked.svg").write_text(svg)
    Path("bare.svg").write_text(re.sub("<path class='(arrow|whirl).*?/>", "", svg))
    size = [round(side * zoom) for side in sheet.size]
    for render in RENDERERS:
        marked, bare = render("marked.svg", *size), render("bare.svg", *size)
        for kind, middle, across in sections:
            points = (complex(*sheet.corner) + middle + across * step / 4 for step in range(-12, 13))
            pixels = {(int(at.real * zoom), int(at.imag * zoom)) for at in points}
            ratios = [contrast(marked.color(*at), bare.color(*at)) for at in pixels]
            best = max(max(ratios), 1 / min(ratios))
            assert best >= 3, (render.__name__, sheet.title, kind, middle, round(best, 2))


def storm(season, lat, lon, knots):
    offsets = ((step, rect(1, radians(step))) for step in range(0, 360, 45))
    return [
        f"{season},{lat + at.real:.2f},{lon + at.imag:.2f},{(step + 90) % 360},{knots}"
        for step, at in offsets
    ]


# One storm is on the gold of the fastest winds, and the other is on land.
mainland = [[35, 12], [85, 12], [85, 28], [35, 28], [35, 12]]
Path("coast.json").write_text(json.dumps({"type": "Polygon", "coordinates": [mainland]}))
rows = [*storm("Sea", 0, 60, 29), "Sea,20,45,45,25", "Sea,-12,75,45,25"]
rows += [*storm("Land", 20, 75, 10), "Land,20,45,225,25", "Land,-12,75,225,25"]
assert draw(rows, "--size 600 --view 30,-22,92,31 --reach 200 --coast coast.json") == [
    "1-sea.svg: 10 readings, wind on 1.3% of the map, 1 whirl",
    "2-land.svg: 10 readings, wind on 1.4% of the map, 1 whirl",
    "reversal.svg: 100.0% reversing, 0.0% turning, 0.0% steady, 0.0% calm",
]
check_contrast("maps/1-sea.svg", {"whirl"})
check_contrast("maps/2-land.svg", {"pale", "whirl"})

# From Lamu to Kilwa, the south-west monsoon has arrows on land, and on fast colors at sea.
shutil.copy(EXAMPLE / "coast.geojson", "coast.json")
rows = (EXAMPLE / "winds.csv").read_text().splitlines()[1:]
draw(rows, "--size 300 --view 38,-10,42,-2 --nearby --coast coast.json")
check_contrast("maps/2-south-west-monsoon.svg", {"pale"})

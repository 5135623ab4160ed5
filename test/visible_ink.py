#!/usr/bin/env python3
"""Renders maps, and checks that a visitor can see their arrows, whirls, routes and words."""
import re
from cmath import rect
from math import dist, radians
from statistics import mean

import model
from checks import check_arrows, check_whirls
from inputs import feature, harbor, write_coast, write_voyages
from program import draw
from renderers import RENDERERS, Rendering, contrast, luminance
from sheets import Sheet, numbers, outlines, texts


def check_arrows_show(sheet, shown):
    """Every piece of each shaft, and both barbs, are in the arrow's ink."""
    for ink, tone in (("pale", (255, 255, 255)), ("dark", (0, 0, 0))):
        for path in sheet.frame.findall(f"path[@class='arrow {ink}']"):
            for corners in outlines(path):
                for start, end in zip(corners, corners[1:]):
                    color = shown.color((complex(*start) + complex(*end)) / 2)
                    assert dist(color, tone) < 80, ("an arrow doesn't show", sheet.title, ink)


def check_whirls_show(sheet, shown):
    """A gold ring goes most of the way round."""
    for heads in sheet.whirls():
        center = sum(sheet.in_units(point) for point, _ in heads) / len(heads)
        colors = (shown.color(center + rect(20, radians(angle))) for angle in range(0, 360, 5))
        gold = mean(dist(color, (255, 210, 90)) < 50 for color in colors)
        assert gold > 0.7, ("a whirl doesn't show", sheet.title)


def check_leaders_show(sheet, shown):
    """Each is a dark line that stands out from its ground, and ends at its harbor's name."""
    for mark in sheet.frame.findall("g/path[@class='leader']/.."):
        [[_, end]] = outlines(mark.find("path[@class='leader']"))
        [(_, _, name_x, baseline)] = texts(mark.find("text"))
        assert dist(end, (name_x, baseline - 5)) <= 11
        along = complex(*numbers(mark.get("transform"))) + 0.7 * complex(*end)
        steps = (-1, -0.5, 0, 0.5, 1)
        near = [shown.color(along + complex(a, b)) for a in steps for b in steps]
        darkest, *_, lightest = sorted(near, key=luminance)
        assert contrast(lightest, darkest) >= 4.5, ("a leader doesn't show", sheet.title)


def check_routes_show(sheet, shown):
    """Each line, arrowhead and day's mark is bright, and has a dark edge."""
    def tones(center, outward, reach):
        points = (center + outward / abs(outward) * step / 4 for step in range(4 * reach))
        colors = [shown.color(point) for point in points]
        return colors[0], contrast(colors[0], min(colors, key=luminance))

    def is_pink(color, against_edge):
        return dist(color, (255, 110, 180)) < 20 and against_edge >= 4.5

    # These are the middles of what may lie over a line, and how far each can reach.
    covers = [(center, 12) for _, center in sheet.voyage_numbers()]
    covers += [(sum(corners) / 3, 13) for corners in sheet.route_parts("head")]
    covers += [(center, 6) for [center] in sheet.route_parts("day")]
    for points, reach in ((dict(sheet.arrows("pale")), 24), (sheet.harbors().values(), 50)):
        covers += [(sheet.in_units(point), reach) for point in points]
    for start, end in sheet.route_parts("route"):
        points = (start + (end - start) * step / 200 for step in range(2, 199))
        bare = [at for at in points if all(abs(at - center) > reach for center, reach in covers)]
        assert len(bare) > 50
        for point in bare:
            assert is_pink(*tones(point, (end - start) * 1j, 4)), ("a route doesn't show", point)
    for corners in sheet.route_parts("head"):
        center = sum(corners) / 3
        wing = (center + corners[0]) / 2
        assert is_pink(*tones(wing, wing - center, 7)), ("a route's head doesn't show", sheet.title)
    for [center] in sheet.route_parts("day"):
        assert tones(center, 1j, 5)[1] >= 10, ("a day's mark doesn't show", sheet.title)


def check_words_show(sheet, shown, wordless):
    """Each text has dark letters on a light ground, in a box that it would fill in any font."""
    for text, anchor, x, y in texts(sheet.root):
        size = float(text.get("font-size", 14))
        width = 0.38 * size * len(text.text)
        left = x - width * {"start": 0, "middle": 0.5, "end": 1}[anchor]
        edges = left, y - 0.6 * size, left + width, y
        box = list(zip(shown.colors_in(*edges), wordless.colors_in(*edges)))
        lightest = max((color for color, _ in box), key=luminance)
        letters = mean(color != bare and contrast(lightest, color) >= 4.5 for color, bare in box)
        ground = mean(contrast(lightest, color) < 1.5 for color, _ in box)
        assert letters > 0.05 and ground > 0.3, ("can't be read", sheet.title, text.text)


def check_ink(path):
    sheet = Sheet(path)
    wordless = re.sub("<text.*?</text>", "", sheet.path.read_text())
    for render in RENDERERS:
        shown = Rendering(render, sheet)
        check_arrows_show(sheet, shown)
        check_whirls_show(sheet, shown)
        check_leaders_show(sheet, shown)
        check_routes_show(sheet, shown)
        check_words_show(sheet, shown, Rendering(render, sheet, wordless))


rows = ["Storm,2,60,90,20", "Storm,0,58,0,20", "Storm,-2,60,270,20", "Storm,0,62,180,20"]
printed = draw([*rows, "Lull,0,60,90,1"], "--size 200 --view 56,-4,64,4")
assert printed == [
    "1-storm.svg: 4 readings, wind on 100.0% of the map, 1 whirl",
    "2-lull.svg: 1 reading, wind on 99.5% of the map, 0 whirls",
    "reversal.svg: 0.0% reversing, 0.0% turning, 0.0% steady, 100.0% calm",
]
sheet = Sheet("maps/1-storm.svg")
storm = model.Season(rows, "Storm", model.View(56, -4, 64, 4), 600)
check_arrows(sheet, "pale", storm)
check_whirls(sheet, storm, printed[0], 1)
check_ink("maps/1-storm.svg")

# This has what the storm's map lacks: dark arrows, and a harbor's name on the paint between them.
write_coast(harbor("Mombasa", 59, 1.37))
rows = ["Winter,0,60,45,10", "Summer,0,60,225,10"]
draw(rows, "--size 100 --view 56,-2,64,2 --coast coast.geojson")
sheet = Sheet("maps/reversal.svg")
assert list(sheet.arrows("dark")) and "Mombasa" in sheet.harbors()
check_ink("maps/reversal.svg")

# Where harbors crowd, some names are on leaders. In a calm, there are no arrows for them to hide.
write_coast(feature("MultiPoint", [[59, 0]] * 6, name="Lamu"))
rows = ["Winter,0,60,45,1", "Summer,0,60,225,1"]
draw(rows, "--size 100 --view 56,-1,64,1 --coast coast.geojson")
assert Sheet("maps/reversal.svg").frame.findall("g/path[@class='leader']")
check_ink("maps/reversal.svg")

# One route runs from the darkest paint to the brightest, and under a harbor's name. Another runs
# right along an arrow, and a third is all on land, between two harbors.
write_coast(
    harbor("Sur", 60.3, -0.012),
    harbor("East", 60.75, -0.29),
    harbor("West", 60.25, -0.29),
    feature("Polygon", [[[60.2, -0.25], [60.8, -0.25], [60.8, -0.4], [60.2, -0.4]]]),
)
write_voyages([
    "Across,,0,59.1", "Across,,0,61.5",
    "Downwind,,0.3,59.56", "Downwind,,0.05,59.56",
    "Upriver,West,,", "Upriver,East,,",
])
draw(
    ["Winter,0,59,0,2", "Winter,0,61,0,29", "Summer,0,60,180,10"],
    "--size 100 --view 59,-0.35,61,0.3 --reach 160 --calm 1 "
    "--coast coast.geojson --voyages voyages.csv",
)
sheet = Sheet("maps/1-winter.svg")
assert len(sheet.route_parts("route")) == 3 and sheet.route_parts("day")
assert any(abs(x * 1200 - 336) < 0.1 and y < 0.3 for (x, y), _ in sheet.arrows("pale"))
check_ink("maps/1-winter.svg")

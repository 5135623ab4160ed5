#!/usr/bin/env python3
"""Renders maps with crowded harbors, and checks that their names' letters are clear."""
from copy import deepcopy
from xml.etree.ElementTree import Element, ElementTree, SubElement

from inputs import EXAMPLE, example_readings, harbor, harbors_in, read_coast, write_coast
from program import draw
from renderers import RENDERERS
from sheets import Sheet

NEAR_HARBORS = [
    harbor("Pate", 41.0, -2.1), harbor("Malindi", 40.12, -3.22), harbor("Gedi", 40.02, -3.31),
    harbor("Sur", 59.53, 22.57), harbor("Qalhat", 59.37, 22.7),
]


def check_clear(sheet, font):
    """Draws each name in half-black, and so too the dots, the lines and all that's off the map,
    taken together. Only an overlap is darker than that."""
    width, height = (round(side) + 200 for side in sheet.extent)
    root = Element("svg", xmlns="http://www.w3.org/2000/svg", viewBox=f"-100 -100 {width} {height}")
    SubElement(root, "style").text = (
        sheet.root.find("style").text.replace("Georgia", f'"{font}"')
        + ".harbor text { fill: #000; stroke: none } .harbor circle { fill: #000; stroke: #000 }"
    )
    everywhere = f"M-100 -100h{width}v{height}H-100Z"
    SubElement(root, "path", d=everywhere, fill="#fff")
    taken = SubElement(root, "g", opacity="0.5")
    SubElement(taken, "path", d=f"{everywhere}M0 0V{sheet.extent[1]}H{sheet.extent[0]}V0Z")
    for mark in deepcopy(sheet.frame.findall("g[@class='harbor']")):
        name = mark.find("text")
        mark.remove(name)
        taken.append(mark)
        SubElement(root, "g", mark.attrib, opacity="0.5").append(name)
    ElementTree(root).write("names.svg")
    for render in RENDERERS:
        darkest = min(render("names.svg", width, height).bgra)
        assert 120 < darkest < 135, ("a name isn't clear", render.__name__, font, darkest)


def check_named(rows, features, options):
    write_coast(*features)
    printed = draw(rows, f"--size 100 --coast coast.geojson {options}")
    sheet = Sheet("maps/reversal.svg")
    assert list(sheet.harbors()) == [name for name, _ in harbors_in(features)]
    for font in ("Georgia", "DejaVu Serif"):
        check_clear(sheet, font)
    return printed


check_named(example_readings(), read_coast(EXAMPLE / "coast.geojson") + NEAR_HARBORS, "")

rows = ["Winter,-3,42,45,10", "Winter,21,61,45,10", "Summer,-3,42,225,10", "Summer,21,61,225,10"]
harbors = [
    harbor("Mombasa", 39.67, -4.05), harbor("Lamu", 40.9, -2.27), harbor("Muscat", 58.59, 23.61),
]
assert check_named(rows, harbors + NEAR_HARBORS, "--view 35,-19,85,31") == [
    "1-winter.svg: 2 readings, wind on 7.6% of the map, 0 whirls",
    "2-summer.svg: 2 readings, wind on 7.6% of the map, 0 whirls",
    "reversal.svg: 100.0% reversing, 0.0% turning, 0.0% steady, 0.0% calm",
]

#!/usr/bin/env python3
"""Renders maps with crowded harbors, and checks that their names' letters are clear."""
import json
from copy import deepcopy
from pathlib import Path
from xml.etree.ElementTree import Element, ElementTree, SubElement

from program import draw
from renderers import RENDERERS
from sheets import Sheet

EXAMPLE = Path(__file__).resolve().parent.parent / "example"
NEAR_HARBORS = {
    "Pate": (41.0, -2.1), "Malindi": (40.12, -3.22), "Gedi": (40.02, -3.31),
    "Sur": (59.53, 22.57), "Qalhat": (59.37, 22.7),
}


def check_clear(sheet, font):
    """Draws each name in half-black, and so too the dots, the lines and all that's off the map,
    taken together. Only an overlap is darker than that."""
    width, height = (round(side) + 200 for side in sheet.extent)
    root = Element("svg", xmlns="http://www.w3.org/2000/svg", viewBox=f"-100 -100 {width} {height}")
    SubElement(root, "style").text = (
        sheet.root.find("style").text.replace("Georgia", f'"{font}"')
        + ".harbor text { fill: #000; stroke: none } .harbor circle { fill: #000; stroke: #000 }"
    )
    everywhere = f"M-100 -100h{width}v{height}H-100Z"
    SubElement(root, "path", d=everywhere, fill="#fff")
    taken = SubElement(root, "g", opacity="0.5")
    SubElement(taken, "path", d=f"{everywhere}M0 0V{sheet.extent[1]}H{sheet.extent[0]}V0Z")
    for harbor in deepcopy(sheet.frame.findall("g[@class='harbor']")):
        name = harbor.find("text")
        harbor.remove(name)
        taken.append(harbor)
        SubElement(root, "g", harbor.attrib, opacity="0.5").append(name)
    ElementTree(root).write("names.svg")
    for render in RENDERERS:
        darkest = min(render("names.svg", width, height).bgra)
        assert 120 < darkest < 135, ("a name isn't clear", render.__name__, font, darkest)


def check_named(rows, features, options):
    Path("coast.json").write_text(json.dumps({"type": "FeatureCollection", "features": features}))
    printed = draw(rows, f"--size 100 --coast coast.json {options}")
    sheet = Sheet("maps/reversal.svg")
    harbors = [feature for feature in features if feature["geometry"]["type"] == "Point"]
    assert list(sheet.harbors()) == [harbor["properties"]["name"] for harbor in harbors]
    for font in ("Georgia", "DejaVu Serif"):
        check_clear(sheet, font)
    return printed


def as_features(harbors):
    return [
        {
            "type": "Feature",
            "properties": {"name": name},
            "geometry": {"type": "Point", "coordinates": at},
        }
        for name, at in harbors.items()
    ]


example = json.loads((EXAMPLE / "coast.geojson").read_text())["features"]
rows = (EXAMPLE / "winds.csv").read_text().splitlines()[1:]
check_named(rows, example + as_features(NEAR_HARBORS), "")

rows = ["Winter,-3,42,45,10", "Winter,21,61,45,10", "Summer,-3,42,225,10", "Summer,21,61,225,10"]
harbors = {"Mombasa": (39.67, -4.05), "Lamu": (40.9, -2.27), "Muscat": (58.59, 23.61)}
assert check_named(rows, as_features(harbors | NEAR_HARBORS), "--view 35,-19,85,31") == [
    "1-winter.svg: 2 readings, wind on 7.6% of the map, 0 whirls",
    "2-summer.svg: 2 readings, wind on 7.6% of the map, 0 whirls",
    "reversal.svg: 100.0% reversing, 0.0% turning, 0.0% steady, 0.0% calm",
]

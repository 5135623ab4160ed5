#!/usr/bin/env python3
"""Runs the built program on the example, and compares the saved maps with a plain model."""
import base64
import csv
import os
import re
import struct
import subprocess
import zlib
from cmath import phase, rect
from math import asin, asinh, atan, cos, degrees, dist, radians, sin, sinh, sqrt, tan
from pathlib import Path
from xml.etree import ElementTree

EXAMPLE = Path(__file__).resolve().parent.parent / "example"
WEST, SOUTH, EAST, NORTH = 30, -22, 92, 31
REACH_KM = 600
SVG = "{http://www.w3.org/2000/svg}"


class Map:
    def __init__(self, name):
        self.root = ElementTree.parse(f"maps/{name}").getroot()
        frame = self.root.find(f".//{SVG}svg")
        self.extent = float(frame.get("width")), float(frame.get("height"))
        png = base64.b64decode(frame.find(f"{SVG}image").get("href").split(",")[1])
        self.width, self.height = struct.unpack(">II", png[16:24])
        self.rows = zlib.decompress(png[41:-16])
        assert len(self.rows) == self.height * (1 + 3 * self.width)

    def pixels(self):
        """Each pixel's place, from (0, 0) at the top left to (1, 1), and its color."""
        for y in range(self.height):
            for x in range(self.width):
                at = y * (1 + 3 * self.width) + 1 + 3 * x
                yield ((x + 0.5) / self.width, (y + 0.5) / self.height), tuple(self.rows[at:at + 3])

    def key(self):
        """The color beside each name in the key."""
        return {
            entry[1].text: tuple(map(int, re.findall(r"\d+", entry[0].get("fill"))))
            for entry in self.root[-1].findall(f"{SVG}g[{SVG}rect]")
        }

    def arrows(self, ink):
        """The place of each arrow's middle, and its direction there as north + east * 1j."""
        for path in self.root.findall(f".//{SVG}svg/{SVG}path[@class='arrow {ink}']"):
            shaft = path.get("d").split("M")[1].split("L")
            middle = len(shaft) // 2
            (x0, y0), (x, y), (x1, y1) = (map(float, p.split()) for p in shaft[middle - 1:middle + 2])
            yield (x / self.extent[0], y / self.extent[1]), complex(y0 - y1, x1 - x0)


def model_wind(readings, place):
    """Where the air is going, as north + east * 1j in knots, or None out of reach."""
    top, bottom = asinh(tan(radians(NORTH))), asinh(tan(radians(SOUTH)))
    lon = radians(WEST + place[0] * (EAST - WEST))
    lat = atan(sinh(top + place[1] * (bottom - top)))
    total = weights = 0
    for other_lat, other_lon, wind in readings:
        across = cos(lat) * cos(other_lat) * sin((lon - other_lon) / 2) ** 2
        share = 2 * 6371 * asin(sqrt(sin((lat - other_lat) / 2) ** 2 + across)) / REACH_KM
        if share < 1:
            weight = (1 - share**2) ** 2 / (share**2 + 0.03)
            total += weight * wind
            weights += weight
    return total / weights if weights else None


def model_classes(a, b):
    """The class, or both classes within rounding of the line between them."""
    speed, turn = min(abs(a), abs(b)), abs(degrees(phase(a / b)))
    return {
        "Calm" if s < 3 else "Reversing" if t >= 120 else "Steady" if t <= 45 else "Turning"
        for s in (speed - 0.01, speed + 0.01)
        for t in (round(turn - 0.1), round(turn + 0.1))
    }


def check_arrows(sheet, ink, readings):
    arrows = list(sheet.arrows(ink))
    assert len(arrows) > 50
    for place, direction in arrows:
        assert abs(degrees(phase(direction / model_wind(readings, place)))) < 10, (ink, place)


def season(rows, name):
    return [
        (radians(float(lat)), radians(float(lon)), -rect(float(knots), radians(float(bearing))))
        for season_name, lat, lon, bearing, knots in csv.reader(rows)
        if season_name == name
    ]


# Each season loses a few readings, so that some pixels have a wind in only one of them.
header, *rows = (EXAMPLE / "winds.csv").read_text().splitlines()
rows = rows[3:-5]
Path("winds.csv").write_text("\n".join([header, *rows]))
subprocess.run(
    [os.environ["PROGRAM"], "winds.csv", "--coast", EXAMPLE / "coast.geojson", "--out", "maps",
     "--size", "300", "--view", f"{WEST},{SOUTH},{EAST},{NORTH}"],
    check=True,
)
winter, summer = season(rows, "North-east monsoon"), season(rows, "South-west monsoon")

for name, readings in ("1-north-east-monsoon.svg", winter), ("2-south-west-monsoon.svg", summer):
    sheet = Map(name)
    blank = sheet.key()["Blank"]
    for place, color in sheet.pixels():
        assert (color == blank) == (model_wind(readings, place) is None), (name, place)
    check_arrows(sheet, "pale", readings)

sheet = Map("reversal.svg")
key, seen = sheet.key(), set()
for place, color in sheet.pixels():
    a, b = model_wind(winter, place), model_wind(summer, place)
    if color == key["Blank"]:
        shown = "Blank"
    else:
        shown = min(key.keys() - {"Blank"}, key=lambda name: dist(key[name], color))
    assert shown in ({"Blank"} if a is None or b is None else model_classes(a, b)), (place, shown)
    seen.add(shown)
assert seen == {"Reversing", "Turning", "Steady", "Calm", "Blank"}
check_arrows(sheet, "pale", winter)
check_arrows(sheet, "dark", summer)

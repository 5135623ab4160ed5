"""Reads a saved map as a visitor would. A point goes from (0, 0) at the top left to (1, 1)."""
import base64
import re
import struct
import zlib
from collections import defaultdict
from itertools import accumulate
from math import dist
from pathlib import Path
from xml.etree import ElementTree


def numbers(text):
    return tuple(map(float, re.findall(r"-?[\d.]+", text)))


def outlines(path):
    """The corners of each part of a path of straight lines."""
    return [list(map(numbers, part.split("L"))) for part in path.get("d").split("M")[1:]]


def arc_head(part):
    """The three corners of the head on an arc round the origin, each as x + y * 1j."""
    start, arc, *moves = map(numbers, re.fullmatch("(.*)A(.*)m(.*)l(.*)l(.*)", part).groups())
    start, end = complex(*start), complex(*arc[5:])
    radius, is_clockwise = arc[0], arc[4] == 1
    assert abs(abs(start) - radius) < 0.1 and abs(abs(end) - radius) < 0.1
    assert ((end / start).imag > 0) == is_clockwise
    _, barb, tip, other_barb = accumulate((complex(*move) for move in moves), initial=end)
    assert abs(tip - end) < 0.1
    return barb, tip, other_barb


def texts(element, x=0, y=0, anchor="start"):
    """Each text in an element, with its anchor and where that is."""
    anchor = element.get("text-anchor", anchor)
    if element.get("transform", "").startswith("translate"):
        right, down = numbers(element.get("transform"))
        x, y = x + right, y + down
    if element.tag == "text":
        yield element, anchor, x + float(element.get("x", 0)), y + float(element.get("y"))
    for child in element:
        yield from texts(child, x, y, anchor)


def oklab(color):
    """A color's lightness, which the strokes vary, and its tint as a + b * 1j, which they don't."""
    r, g, b = (v / 3294.6 if v <= 10 else ((v / 255 + 0.055) / 1.055) ** 2.4 for v in color)
    long = (0.41222 * r + 0.53633 * g + 0.05145 * b) ** (1 / 3)
    medium = (0.21190 * r + 0.68070 * g + 0.10740 * b) ** (1 / 3)
    short = (0.08830 * r + 0.28172 * g + 0.62998 * b) ** (1 / 3)
    return 0.21045 * long + 0.79362 * medium - 0.00407 * short, complex(
        1.97800 * long - 2.42859 * medium + 0.45059 * short,
        0.02590 * long + 0.78277 * medium - 0.80868 * short,
    )


def read_paint(group):
    """Joins the tiles, which have to agree where they overlap. Returns the width, the height and
    the rows as a PNG has them."""
    rows = defaultdict(bytearray)
    for image in group.iter("image"):
        left, top, width, height = (int(image.get(name)) for name in ("x", "y", "width", "height"))
        png = base64.b64decode(image.get("href").removeprefix("data:image/png;base64,"))
        assert struct.unpack(">II", png[16:24]) == (width, height)
        lines, stride = zlib.decompress(png[41:-16]), 1 + 3 * width
        assert len(lines) == height * stride
        for y in range(height):
            row, line = rows[top + y], lines[y * stride + 1:(y + 1) * stride]
            assert len(row) >= 3 * left and line.startswith(row[3 * left:3 * (left + width)])
            row[3 * left:3 * (left + width)] = line
    [width] = {len(row) // 3 for row in rows.values()}
    assert max(rows) == len(rows) - 1
    return width, len(rows), b"".join(b"\0" + rows[y] for y in range(len(rows)))


class Sheet:
    def __init__(self, path):
        self.path = Path(path)
        self.root = ElementTree.parse(path).getroot()
        for element in self.root.iter():
            element.tag = element.tag.split("{http://www.w3.org/2000/svg}")[1]
        self.title = self.root.find("title").text
        self.subtitle = self.root.find("g/text[@class='subtitle']").text
        self.frame = self.root.find(".//svg")
        self.extent = float(self.frame.get("width")), float(self.frame.get("height"))
        self.size = numbers(self.root.get("viewBox"))[2:]
        self.corner = numbers(self.root.find("g[svg]").get("transform"))
        self.width, self.height, self.rows = read_paint(self.frame[0])
        scale = numbers(self.frame[0].get("transform"))
        assert dist((scale[0] * self.width, scale[1] * self.height), self.extent) < 1e-6

    def point(self, x, y):
        return x / self.extent[0], y / self.extent[1]

    def in_units(self, point):
        """A point as x + y * 1j in the sheet's units, from the map's top left corner."""
        return complex(point[0] * self.extent[0], point[1] * self.extent[1])

    def color(self, x, y):
        at = y * (1 + 3 * self.width) + 1 + 3 * x
        return tuple(self.rows[at:at + 3])

    def pixels(self):
        """Each pixel's point and its color."""
        for y in range(self.height):
            for x in range(self.width):
                yield ((x + 0.5) / self.width, (y + 0.5) / self.height), self.color(x, y)

    def slope(self, point):
        """Which way and how fast the paint brightens at a pixel, as north + east * 1j. These are
        Scharr's weights, which favor no direction."""
        x, y = int(point[0] * self.width), int(point[1] * self.height)
        return sum(
            weight * complex(
                sum(self.color(x + aside, y - 1)) - sum(self.color(x + aside, y + 1)),
                sum(self.color(x + 1, y + aside)) - sum(self.color(x - 1, y + aside)),
            )
            for aside, weight in ((-1, 3), (0, 10), (1, 3))
        )

    def swatches(self):
        """The color beside each name in the key."""
        entries = self.root[-1].findall("g[rect]")
        return {entry.find("text").text: numbers(entry[0].get("fill")) for entry in entries}

    def meanings(self):
        """The words below each name in the key."""
        entries = self.root[-1].findall("g[rect]")
        return dict([text.text for text in entry.findall("text")] for entry in entries)

    def speed_scale(self):
        """The knots and the color at each stop of the key's bar, going by the labels below it."""
        key = self.root[-1]
        labels = [
            (numbers(tick.get("transform"))[0], float(tick.find("text").text))
            for tick in key.findall("g/path[@class='rule']/..")
        ]
        knots_per_unit = labels[-1][1] / labels[-1][0]
        assert all(abs(x * knots_per_unit - knots) < 0.05 for x, knots in labels)
        top = float(key.find("rect").get("width")) * knots_per_unit
        return [
            (float(stop.get("offset")) * top, numbers(stop.get("stop-color")))
            for stop in key.iter("stop")
        ]

    def style(self, name):
        """The properties that the style sheet gives to a class."""
        rule = re.search(rf"\.{name} {{ (.*) }}", self.root.find("style").text)[1]
        return dict(part.split(": ") for part in rule.split("; "))

    def pointer(self, start, end):
        """The point halfway along a line, and the line's direction as north + east * 1j."""
        (x0, y0), (x1, y1) = start, end
        return self.point((x0 + x1) / 2, (y0 + y1) / 2), complex(y0 - y1, x1 - x0)

    def head(self, barb, tip, other_barb):
        return self.pointer([(a + b) / 2 for a, b in zip(barb, other_barb)], tip)

    def arrows(self, ink):
        """The point at each arrow's middle, and its direction there as north + east * 1j."""
        for path in self.frame.findall(f"path[@class='arrow {ink}']"):
            shaft = path.get("d").split("M")[1].split("L")
            middle = len(shaft) // 2
            (x0, y0), (x, y), (x1, y1) = map(numbers, shaft[middle - 1:middle + 2])
            yield self.point(x, y), complex(y0 - y1, x1 - x0)

    def arrowheads(self, ink):
        """The direction of each arrow's head, and that of the end of its shaft."""
        for path in self.frame.findall(f"path[@class='arrow {ink}']"):
            shaft, head = outlines(path)
            yield self.head(*head)[1], self.pointer(*shaft[-2:])[1]

    def whirls(self):
        """For each whirl's mark, the point and the direction of each of its arrowheads."""
        for mark in self.frame.findall("g/path[@class='whirl']/.."):
            x, y = numbers(mark.get("transform"))
            ring = mark.find("path[@class='whirl']")
            x_scale, y_scale = numbers(ring.get("transform"))
            yield [
                self.head(*((x + at.real * x_scale, y + at.imag * y_scale) for at in corners))
                for corners in map(arc_head, ring.get("d").split("M")[1:])
            ]

    def coasts(self, kind):
        """The points of each ring of land, or of each shore."""
        return [
            [self.point(*corner) for corner in outline]
            for path in self.frame.findall(f".//path[@class='{kind}']")
            for outline in outlines(path)
        ]

    def harbors(self):
        return {
            harbor.find("text").text: self.point(*numbers(harbor.get("transform")))
            for harbor in self.frame.findall("g[@class='harbor']")
        }

    def route_parts(self, kind):
        """The corners of each of the routes' lines, heads, days or ties, as x + y * 1j in units."""
        return [
            [complex(*corner[:2]) for corner in part]
            for path in self.frame.findall(f"path[@class='{kind}']")
            for part in outlines(path)
        ]

    def voyage_numbers(self):
        """Each number on the map, and its center as x + y * 1j in units."""
        for tag in self.frame.findall("g[@class='number']"):
            yield int(tag.find("text").text), complex(*numbers(tag.get("transform")))

    def graduations(self, anchor):
        """The point and the label of each tick on the border whose text has this anchor."""
        return [
            (self.point(*numbers(tick.get("transform"))), tick.find("text").text)
            for tick in self.root.findall(f"g[svg]/g/text[@text-anchor='{anchor}']/..")
        ]

"""Reads a saved map as a visitor would. A point goes from (0, 0) at the top left to (1, 1)."""
import base64
import re
import struct
import zlib
from xml.etree import ElementTree


def numbers(text):
    return tuple(map(float, re.findall(r"-?[\d.]+", text)))


def oklab(color):
    """A color's lightness, which the strokes vary, and its tint as a + b * 1j, which they don't."""
    r, g, b = (v / 3294.6 if v <= 10 else ((v / 255 + 0.055) / 1.055) ** 2.4 for v in color)
    long = (0.41222 * r + 0.53633 * g + 0.05145 * b) ** (1 / 3)
    medium = (0.21190 * r + 0.68070 * g + 0.10740 * b) ** (1 / 3)
    short = (0.08830 * r + 0.28172 * g + 0.62998 * b) ** (1 / 3)
    return 0.21045 * long + 0.79362 * medium - 0.00407 * short, complex(
        1.97800 * long - 2.42859 * medium + 0.45059 * short,
        0.02590 * long + 0.78277 * medium - 0.80868 * short,
    )


class Sheet:
    def __init__(self, path):
        self.root = ElementTree.parse(path).getroot()
        for element in self.root.iter():
            element.tag = element.tag.split("{http://www.w3.org/2000/svg}")[1]
        self.title = self.root.find("title").text
        self.frame = self.root.find(".//svg")
        self.extent = float(self.frame.get("width")), float(self.frame.get("height"))
        png = base64.b64decode(self.frame.find("image").get("href").split(",")[1])
        self.width, self.height = struct.unpack(">II", png[16:24])
        self.rows = zlib.decompress(png[41:-16])
        assert len(self.rows) == self.height * (1 + 3 * self.width)

    def point(self, x, y):
        return x / self.extent[0], y / self.extent[1]

    def color(self, x, y):
        at = y * (1 + 3 * self.width) + 1 + 3 * x
        return tuple(self.rows[at:at + 3])

    def pixels(self):
        """Each pixel's point and its color."""
        for y in range(self.height):
            for x in range(self.width):
                yield ((x + 0.5) / self.width, (y + 0.5) / self.height), self.color(x, y)

    def slope(self, point):
        """Which way and how fast the paint brightens at a pixel, as north + east * 1j. These are
        Scharr's weights, which favor no direction."""
        x, y = int(point[0] * self.width), int(point[1] * self.height)
        return sum(
            weight * complex(
                sum(self.color(x + aside, y - 1)) - sum(self.color(x + aside, y + 1)),
                sum(self.color(x + 1, y + aside)) - sum(self.color(x - 1, y + aside)),
            )
            for aside, weight in ((-1, 3), (0, 10), (1, 3))
        )

    def swatches(self):
        """The color beside each name in the key."""
        entries = self.root[-1].findall("g[rect]")
        return {entry.find("text").text: numbers(entry[0].get("fill")) for entry in entries}

    def meanings(self):
        """The words below each name in the key."""
        entries = self.root[-1].findall("g[rect]")
        return dict([text.text for text in entry.findall("text")] for entry in entries)

    def speed_scale(self):
        """The knots and the color at each stop of the key's bar, going by the labels below it."""
        key = self.root[-1]
        labels = [
            (numbers(tick.get("transform"))[0], float(tick.find("text").text))
            for tick in key.findall("g/path[@class='rule']/..")
        ]
        knots_per_unit = labels[-1][1] / labels[-1][0]
        assert all(abs(x * knots_per_unit - knots) < 0.05 for x, knots in labels)
        top = float(key.find("rect").get("width")) * knots_per_unit
        return [
            (float(stop.get("offset")) * top, numbers(stop.get("stop-color")))
            for stop in key.iter("stop")
        ]

    def arrows(self, ink):
        """The point at each arrow's middle, and its direction there as north + east * 1j."""
        for path in self.frame.findall(f"path[@class='arrow {ink}']"):
            shaft = path.get("d").split("M")[1].split("L")
            middle = len(shaft) // 2
            (x0, y0), (x, y), (x1, y1) = map(numbers, shaft[middle - 1:middle + 2])
            yield self.point(x, y), complex(y0 - y1, x1 - x0)

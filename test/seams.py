"""Compares how a map is rendered with how it would be if its paint were a single picture."""
import base64
import struct
import zlib
from copy import deepcopy
from pathlib import Path
from xml.etree.ElementTree import Element, ElementTree

from renderers import RENDERERS
from sheets import Sheet


def as_png(sheet):
    def chunk(kind, body):
        checksum = struct.pack(">I", zlib.crc32(kind + body))
        return struct.pack(">I", len(body)) + kind + body + checksum

    header = struct.pack(">IIBBBBB", sheet.width, sheet.height, 8, 2, 0, 0, 0)
    chunks = (b"IHDR", header), (b"IDAT", zlib.compress(sheet.rows, 0)), (b"IEND", b"")
    return b"\x89PNG\r\n\x1a\n" + b"".join(chunk(*parts) for parts in chunks)


def with_single_picture(sheet):
    root = deepcopy(sheet.root)
    root.set("xmlns", "http://www.w3.org/2000/svg")
    href = "data:image/png;base64," + base64.b64encode(as_png(sheet)).decode()
    whole = Element("image", width="100%", height="100%", preserveAspectRatio="none", href=href)
    root.find(".//svg")[0] = whole
    return root


def windows(sheet):
    """Parts of the map, each with a zoom and how far a color may be off: the map inside its border
    from afar and from nearer, and then close looks along bands right across it and right down it.
    From afar, how Chromium averages the strokes depends a little on the size of their picture."""
    (left, top), (width, height) = sheet.corner, sheet.extent
    close = min(3.7 * max(sheet.width, sheet.height), 15_000) / 1200
    inside = left + 5, top + 5, width - 10, height - 10
    yield inside, 0.23, 12
    yield inside, 0.71, 12
    yield (left, top + height / 3, width, 60 / close), close, 2
    yield (left + width / 3, top, 60 / close, height), close, 2


def flaws(shown, expected, tolerance):
    """Each pixel that's off, and by how much. A renderer samples pictures of different sizes at
    slightly different points, so a sharp edge, as between classes, may move a third of a pixel."""
    stride = 4 * expected.width
    for at, (a, b) in enumerate(zip(shown.bgra, expected.bgra, strict=True)):
        if abs(a - b) > tolerance:
            near = (at, at - 4, at + 4, at - stride, at + stride)
            edge = [expected.bgra[i] for i in near if 0 <= i < len(expected.bgra)]
            if abs(a - b) > (max(edge) - min(edge)) / 3:
                yield at % stride // 4, at // stride, abs(a - b)


def check_drawn_whole(path):
    sheet, saved = Sheet(path), Path(path).read_text()
    single = with_single_picture(sheet)
    for (left, top, *extent), zoom, tolerance in windows(sheet):
        size = [int(side * zoom) for side in extent]
        view_box = f"{left} {top} {size[0] / zoom} {size[1] / zoom}"
        Path("saved.svg").write_text(saved.replace(sheet.root.get("viewBox"), view_box, 1))
        single.set("viewBox", view_box)
        ElementTree(single).write("single.svg")
        for render in RENDERERS:
            shown = render("saved.svg", *size)
            expected = render("single.svg", *size, unlimited=True)
            flaw = next(flaws(shown, expected, tolerance), None)
            assert flaw is None, (path, render.__name__, view_box, flaw)

#!/usr/bin/env python3
"""Renders maps with room around the sheet, and checks that no word strays into it."""
from pathlib import Path

from inputs import write_voyages
from program import draw
from renderers import RENDERERS
from sheets import Sheet, texts

ROWS = ["Winter,-12.78,45.23,20,10", "Summer,-12.78,45.23,165,10"]
ROOM = 40


def check_on_sheet(view, font, path="maps/reversal.svg"):
    sheet, saved = Sheet(path), Path(path).read_text()
    width, height = (round(side) + 2 * ROOM for side in sheet.size)
    roomy = saved.replace(sheet.root.get("viewBox"), f"{-ROOM} {-ROOM} {width} {height}", 1)
    roomy = roomy.replace("<rect ", f'<rect x="{-ROOM}" y="{-ROOM}" ', 1)
    Path("roomy.svg").write_text(roomy.replace("Georgia", f'"{font}"'))
    for render in RENDERERS:
        picture = render("roomy.svg", width, height)
        beyond = {
            picture.color(x, y) for y in range(height) for x in range(width)
            if not (ROOM <= x < width - ROOM and ROOM <= y < height - ROOM)
        }
        assert beyond == {sheet.swatches()["Blank"]}, ("off the sheet", render.__name__, view, font)


view = "45.228,-12.782,45.232,-12.78"
assert draw(ROWS, f"--size 100 --view {view}") == [
    "1-winter.svg: 1 reading, wind on 100.0% of the map, 0 whirls",
    "2-summer.svg: 1 reading, wind on 100.0% of the map, 0 whirls",
    "reversal.svg: 100.0% reversing, 0.0% turning, 0.0% steady, 0.0% calm",
]
assert "12.7805°S" in [label for _, label in Sheet("maps/reversal.svg").graduations("end")]
check_on_sheet(view, "Georgia")

# The longest labels, a map that's a little narrower than its sheet and the thinnest maps, all in a
# font that's wider than the one that the maps ask for.
for view in (
    "-179.9999,84.8887,-179.9877,84.8898",
    "-179.9999,10,-179.9988,10.00105",
    "45,-12.782,45.0019,-12.78",
    "60,20.1,60.5,20.45",
    "0,-80.0011,360,-80",
    "-179.9999,-85,-179.9988,85",
):
    draw(ROWS, f"--size 16 --view {view}")
    check_on_sheet(view, "DejaVu Serif")

# The list of voyages is whole, however long it is and however wide its names are.
names = ["W" * 300, "mw" * 150, "Щ" * 200, "The long way round to Kilwa " * 12, *"ABCDEFGHIJKL"]
write_voyages(f"{name},,{lat},45" for name in names for lat in (-12, -13))
view = "40,-13,50,-12"
draw(ROWS, f"--size 16 --view {view} --voyages voyages.csv")
entries = Sheet("maps/1-winter.svg").root.findall("g/g[@class='listed']")
baselines = []
for name, entry in zip(names, entries, strict=True):
    _, *lines = texts(entry)
    assert "".join(text.text for text, *_ in lines[:-1]).replace(" ", "") == name.replace(" ", "")
    baselines += [y for *_, y in lines]
assert all(below - above >= 18 for above, below in zip(baselines, baselines[1:]))
check_on_sheet(view, "DejaVu Serif", "maps/1-winter.svg")

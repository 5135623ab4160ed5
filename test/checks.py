"""Runs the built program, and compares the maps that it saves with the model."""
import os
import subprocess
from math import dist
from pathlib import Path

import model
from sheets import Sheet


def check_blanks(sheet, season):
    blank = sheet.swatches()["Blank"]
    for point, color in sheet.pixels():
        assert (color == blank) == (season.wind(point) is None), (sheet.title, point)


def check_arrows(sheet, ink, season):
    arrows = list(sheet.arrows(ink))
    assert len(arrows) > 50
    for point, direction in arrows:
        assert model.turn(direction, season.wind(point)) < 10, (sheet.title, ink, point)


def check_classes(sheet, first, second, calm_knots):
    key, seen = sheet.swatches(), set()
    for point, color in sheet.pixels():
        if color == key["Blank"]:
            shown = "Blank"
        else:
            shown = min(key.keys() - {"Blank"}, key=lambda name: dist(key[name], color))
        expected = model.classes(first.wind(point), second.wind(point), calm_knots)
        assert shown in expected, (point, shown)
        seen.add(shown)
    assert seen == {"Reversing", "Turning", "Steady", "Calm", "Blank"}


def check_run(rows, coast, view, options, reach_km, calm_knots, pair):
    """`reach_km`, `calm_knots` and `pair` are what the command line's `options` should come to."""
    Path("winds.csv").write_text("\n".join(["season,lat,lon,from,knots", *rows]))
    printed = subprocess.check_output(
        [os.environ["PROGRAM"], "winds.csv", "--coast", coast, "--out", "maps", "--size", "300",
         "--view", ",".join(map(str, view)), *options],
        text=True,
    )
    files = [line.split(": ")[0] for line in printed.splitlines()]
    names = dict.fromkeys(row.split(",")[0] for row in rows)
    seasons = {name: model.Season(rows, name, view, reach_km) for name in names}

    for season, file in zip(seasons.values(), files[:-1], strict=True):
        sheet = Sheet(f"maps/{file}")
        assert sheet.title == season.name
        check_blanks(sheet, season)
        check_arrows(sheet, "pale", season)

    sheet = Sheet("maps/reversal.svg")
    first, second = (seasons[name] for name in pair)
    check_classes(sheet, first, second, calm_knots)
    check_arrows(sheet, "pale", first)
    check_arrows(sheet, "dark", second)

"""Runs the built program, and compares the maps that it saves with the model."""
import os
import subprocess
from collections import Counter, defaultdict
from math import dist
from pathlib import Path
from statistics import mean, median

import model
from sheets import Sheet, oklab

# The paint doesn't begin to thin within this share of the reach.
FULL_PAINT = 0.75


def check_blanks(sheet, season, summary):
    blank = sheet.swatches()["Blank"]
    for point, color in sheet.pixels():
        assert (color == blank) == (season.wind(point) is None), (sheet.title, point)
    covered = mean(color != blank for _, color in sheet.pixels())
    assert summary.startswith(f"{len(season.readings)} readings, wind on {covered:.1%} of the map, ")


def check_wash(sheet, season):
    blank, full, wash = sheet.swatches()["Blank"], [], []
    for point, color in sheet.pixels():
        if season.remoteness(point) < FULL_PAINT:
            full.append(dist(color, blank))
        elif 0.95 < season.remoteness(point) < 1:
            wash.append(dist(color, blank))
    assert 0.05 < mean(wash) / mean(full) < 0.4, sheet.title


def check_speeds(sheet, season, top_knots):
    """Looks up each pixel's tint in the key. A very dark or light stroke can't keep its tint, so
    this judges the median of the pixels at each speed."""
    scale = [(knots, oklab(color)[1]) for knots, color in sheet.speed_scale()]
    assert round(scale[-1][0], 1) == top_knots, sheet.title
    errors = defaultdict(list)
    for point, color in sheet.pixels():
        if season.remoteness(point) < FULL_PAINT:
            speed, tint = abs(season.wind(point)), oklab(color)[1]
            shown, _ = min(scale, key=lambda stop: abs(stop[1] - tint))
            errors[round(speed)].append(shown - speed)
    medians = {speed: median(found) for speed, found in errors.items() if len(found) > 100}
    assert len(medians) >= 5
    for speed, error in medians.items():
        assert abs(error) < top_knots / len(scale), (sheet.title, speed, error)


def check_arrows(sheet, ink, season):
    arrows = list(sheet.arrows(ink))
    assert len(arrows) > 50
    for point, direction in arrows:
        assert model.turn(direction, season.wind(point)) < 10, (sheet.title, ink, point)


def check_classes(sheet, first, second, calm_knots, summary):
    key, seen = sheet.swatches(), Counter()
    for point, color in sheet.pixels():
        if color == key["Blank"]:
            shown = "Blank"
        else:
            shown = min(key.keys() - {"Blank"}, key=lambda name: dist(key[name], color))
        expected = model.classes(first.wind(point), second.wind(point), calm_knots)
        assert shown in expected, (point, shown)
        seen[shown] += 1
    names = ["Reversing", "Turning", "Steady", "Calm"]
    assert seen.keys() == {*names, "Blank"}
    classed = seen.total() - seen["Blank"]
    assert summary == ", ".join(f"{seen[name] / classed:.1%} {name.lower()}" for name in names)


def check_run(rows, coast, view, options, reach_km, calm_knots, pair):
    """`reach_km`, `calm_knots` and `pair` are what the command line's `options` should come to."""
    Path("winds.csv").write_text("\n".join(["season,lat,lon,from,knots", *rows]))
    printed = subprocess.check_output(
        [os.environ["PROGRAM"], "winds.csv", "--coast", coast, "--out", "maps", "--size", "300",
         "--view", ",".join(map(str, view)), *options],
        text=True,
    )
    *season_lines, reversal_line = (line.split(": ") for line in printed.splitlines())
    names = dict.fromkeys(row.split(",")[0] for row in rows)
    seasons = {name: model.Season(rows, name, view, reach_km) for name in names}
    top_knots = max(float(row.split(",")[-1]) for row in rows) // 5 * 5 + 5
    blank_meaning = f"no reading within {reach_km} km"

    for season, (file, summary) in zip(seasons.values(), season_lines, strict=True):
        sheet = Sheet(f"maps/{file}")
        assert sheet.title == season.name
        assert sheet.meanings()["Blank"] == blank_meaning
        check_blanks(sheet, season, summary)
        check_wash(sheet, season)
        check_speeds(sheet, season, top_knots)
        check_arrows(sheet, "pale", season)

    file, summary = reversal_line
    assert file == "reversal.svg"
    sheet = Sheet(f"maps/{file}")
    assert sheet.meanings() == {
        "Reversing": "turns by 120° or more",
        "Turning": "turns by 46° to 119°",
        "Steady": "turns by 45° or less",
        "Calm": f"under {calm_knots} knots in either season",
        "Blank": blank_meaning,
    }
    first, second = (seasons[name] for name in pair)
    check_classes(sheet, first, second, calm_knots, summary)
    check_arrows(sheet, "pale", first)
    check_arrows(sheet, "dark", second)

"""Compares saved maps with the model. `check_run` draws a set of them, and makes every check."""
import os
from cmath import rect
from collections import Counter, defaultdict
from itertools import chain
from math import dist, radians
from pathlib import Path
from statistics import mean, median

import model
from inputs import read_coast
from program import draw
from sheets import Sheet, oklab

# The paint doesn't begin to thin within this share of the reach.
FULL_PAINT = 0.75


def check_blanks(sheet, season, summary):
    blank = sheet.swatches()["Blank"]
    for point, color in sheet.pixels():
        assert (color == blank) == (season.wind(point) is None), (sheet.title, point)
    covered = mean(color != blank for _, color in sheet.pixels())
    assert summary.startswith(f"{len(season.readings)} readings, wind on {covered:.1%} of the map")


def check_blank_meaning(sheet, seasons):
    """What the key says of a blank is true of every blank pixel, and of no other."""
    blank, meaning = sheet.swatches()["Blank"], sheet.meanings()["Blank"]
    of_seasons = {"no reading": all, "a season has no reading": any}[meaning.split(" within ")[0]]
    for point, color in sheet.pixels():
        is_true = of_seasons(season.wind(point) is None for season in seasons)
        assert (color == blank) == is_true, (sheet.title, meaning, point)


def check_wash(sheet, season):
    blank, full, wash = sheet.swatches()["Blank"], [], []
    for point, color in sheet.pixels():
        if season.remoteness(point) < FULL_PAINT:
            full.append(dist(color, blank))
        elif 0.95 < season.remoteness(point) < 1:
            wash.append(dist(color, blank))
    assert 0.05 < mean(wash) / mean(full) < 0.4, sheet.title


def check_speeds(sheet, season, top_knots, distinct_speeds=5):
    """Looks up each pixel's tint in the key. A very dark or light stroke can't keep its tint, so
    this judges the median of the pixels at each speed."""
    scale = [(knots, oklab(color)[1]) for knots, color in sheet.speed_scale()]
    assert round(scale[-1][0], 1) == top_knots, sheet.title
    errors = defaultdict(list)
    for point, color in sheet.pixels():
        if season.remoteness(point) < FULL_PAINT:
            speed, tint = abs(season.wind(point)), oklab(color)[1]
            shown, _ = min(scale, key=lambda stop: abs(stop[1] - tint))
            errors[round(speed)].append(shown - speed)
    medians = {speed: median(found) for speed, found in errors.items() if len(found) > 100}
    assert len(medians) >= distinct_speeds
    for speed, error in medians.items():
        assert abs(error) < top_knots / len(scale), (sheet.title, speed, error)


def has_strokes(season, point):
    is_inside = all(0.01 < part < 0.99 for part in point)
    return is_inside and season.remoteness(point) < FULL_PAINT and abs(season.wind(point)) > 1


def slopes(sheet, twin, season, points):
    """The brushwork's slopes, as along the wind + across it * 1j. Taking away the same map with
    another seed cancels the changes of color that come from speed or class."""
    return [
        (sheet.slope(point) - twin.slope(point)) / season.wind(point) * abs(season.wind(point))
        for point in points
    ]


def roughness(slopes, angle):
    """How much the paint changes at this angle to the wind, in degrees."""
    return sum((slope / rect(1, radians(angle))).real ** 2 for slope in slopes)


def check_strokes(sheet, twin, season):
    """In every part of the map there are streaks, and they lie within 7 degrees of the wind."""
    tiles = defaultdict(list)
    for point, _ in sheet.pixels():
        if has_strokes(season, point):
            tiles[int(point[0] * 10), int(point[1] * 10)].append(point)
    painted = [points for points in tiles.values() if len(points) > 400]
    assert len(painted) > 50
    for points in painted:
        tile = slopes(sheet, twin, season, points)
        along, left, right, across = (roughness(tile, angle) for angle in (0, -14, 14, 90))
        assert along < min(left, right, across / 2), (sheet.title, points[0])


def check_weave(sheet, twin, first, second):
    """Where the winds cross, both seasons' strokes show. Where they line up, the strokes do."""
    crossed, in_line = [], []
    for point, _ in sheet.pixels():
        if has_strokes(first, point) and has_strokes(second, point):
            turn = model.turn(first.wind(point), second.wind(point))
            if 70 < turn < 110:
                crossed.append(point)
            elif not 10 < turn < 170:
                in_line.append(point)
    assert min(len(crossed), len(in_line)) > 500
    crossed, in_line = slopes(sheet, twin, first, crossed), slopes(sheet, twin, first, in_line)
    assert 1 / 2 < roughness(crossed, 0) / roughness(crossed, 90) < 2
    assert roughness(in_line, 0) < roughness(in_line, 90) / 4


def check_arrows(sheet, ink, season):
    arrows = list(sheet.arrows(ink))
    assert len(arrows) > 50
    for point, direction in arrows:
        assert model.turn(direction, season.wind(point)) < 10, (sheet.title, ink, point)
    assert all(model.turn(head, shaft) < 5 for head, shaft in sheet.arrowheads(ink))
    assert (mean(bytes.fromhex(sheet.style(ink)["stroke"][1:])) > 128) == (ink == "pale")


def check_whirls(sheet, season, summary, count):
    marks = list(sheet.whirls())
    assert len(marks) == count and f", {count} whirl" in summary, sheet.title
    for heads in marks:
        assert len(heads) == 2
        for point, direction in heads:
            # A mark is a circle, and the wind may spiral across it.
            assert model.turn(direction, season.wind(point)) < 60, (sheet.title, point)


def check_classes(sheet, first, second, calm_knots, summary):
    key, seen = sheet.swatches(), Counter()
    for point, color in sheet.pixels():
        if color == key["Blank"]:
            shown = "Blank"
        else:
            shown = min(key.keys() - {"Blank"}, key=lambda name: dist(key[name], color))
        expected = model.classes(first.wind(point), second.wind(point), calm_knots)
        assert shown in expected, (point, shown)
        seen[shown] += 1
    names = ["Reversing", "Turning", "Steady", "Calm"]
    assert seen.keys() == {*names, "Blank"}
    classed = seen.total() - seen["Blank"]
    assert summary == ", ".join(f"{seen[name] / classed:.1%} {name.lower()}" for name in names)


def read_degrees(label, positive, negative):
    size, side = label.split("°")
    assert float(size) <= 180 and (side == "") == (size in ("0", "180")), label
    return float(size) * {positive: 1, "": 1, negative: -1}[side]


def check_border(sheet, view):
    assert abs(sheet.extent[0] / sheet.extent[1] - view.width_over_height()) < 1e-4
    latitudes, longitudes = sheet.graduations("end"), sheet.graduations("middle")
    assert min(len(latitudes), len(longitudes)) >= 4
    for point, label in latitudes:
        assert view.is_at(point, read_degrees(label, "N", "S"), view.west), (sheet.title, label)
    for point, label in longitudes:
        assert view.is_at(point, view.south, read_degrees(label, "E", "W")), (sheet.title, label)


def check_coasts(sheet, view):
    """Every feature of coast.geojson has to be in view."""
    outlines, harbors = {"land": [], "shore": []}, {}
    for feature in read_coast():
        kind, coordinates = feature["geometry"]["type"], feature["geometry"]["coordinates"]
        if kind == "Point":
            harbors[feature["properties"]["name"]] = coordinates
        elif kind == "LineString":
            outlines["shore"].append(coordinates)
        else:
            outlines["land"] += coordinates

    assert sheet.frame[0].get("class") == "paint", "the paint would hide what's drawn before it"
    assert float(sheet.style("veil")["opacity"]) < 0.95, "the strokes show through the land"
    assert sheet.style("land")["fill-rule"] == "evenodd", "a lake is a hole, whichever way it runs"
    for kind, given in outlines.items():
        drawn = sheet.coasts(kind)
        assert list(map(len, drawn)) == list(map(len, given)), (sheet.title, kind)
        for point, (lon, lat) in zip(chain(*drawn), chain(*given)):
            assert view.is_at(point, lat, lon), (sheet.title, lat, lon)
    assert sheet.harbors().keys() == harbors.keys(), sheet.title
    for name, (lon, lat) in harbors.items():
        assert view.is_at(sheet.harbors()[name], lat, lon), (sheet.title, name)


def read_twins(file):
    """The same map from two seeds, which may differ in nothing but the shades of its pixels."""
    sheet, twin = Sheet(f"maps/{file}"), Sheet(f"twins/{file}")
    lines = (Path(folder, file).read_text().splitlines() for folder in ("maps", "twins"))
    assert [a.split()[0] for a, b in zip(*lines, strict=True) if a != b] == ["<image"]
    return sheet, twin


def check_run(rows, view, options, reach_km, calm_knots, pair, whirls):
    """`reach_km`, `calm_knots` and `pair` are what the command line's `options` should come to.
    `whirls` has the number of them in each season that has any. The coast is coast.geojson."""
    options = f"--coast coast.geojson --size 300 --view {','.join(map(str, view))} {options}"
    printed = draw(rows, options)
    assert draw(rows, f"{options} --seed 7", out="twins") == printed
    *season_lines, reversal_line = (line.split(": ") for line in printed)
    names = dict.fromkeys(row.split(",")[0] for row in rows)
    seasons = {name: model.Season(rows, name, view, reach_km) for name in names}
    top_knots = max(float(row.split(",")[-1]) for row in rows) // 5 * 5 + 5
    blank_meaning = f"no reading within {reach_km} km"

    for season, (file, summary) in zip(seasons.values(), season_lines, strict=True):
        sheet, twin = read_twins(file)
        assert sheet.title == season.name
        assert sheet.meanings()["Blank"] == blank_meaning
        check_blanks(sheet, season, summary)
        check_blank_meaning(sheet, [season])
        check_wash(sheet, season)
        check_speeds(sheet, season, top_knots)
        check_strokes(sheet, twin, season)
        check_arrows(sheet, "pale", season)
        check_whirls(sheet, season, summary, whirls.get(season.name, 0))
        check_border(sheet, view)
        check_coasts(sheet, view)

    file, summary = reversal_line
    assert file == "reversal.svg"
    sheet, twin = read_twins(file)
    assert sheet.meanings() == {
        "Reversing": "turns by 120° or more",
        "Turning": "turns by 46° to 119°",
        "Steady": "turns by 45° or less",
        "Calm": f"under {calm_knots} knots in either season",
        "Blank": f"a season has {blank_meaning}",
    }
    first, second = (seasons[name] for name in pair)
    check_classes(sheet, first, second, calm_knots, summary)
    check_blank_meaning(sheet, [first, second])
    check_weave(sheet, twin, first, second)
    assert sheet.subtitle == f"{first.name} (pale arrows) and {second.name} (dark arrows)"
    check_arrows(sheet, "pale", first)
    check_arrows(sheet, "dark", second)
    check_border(sheet, view)
    check_coasts(sheet, view)

    # The work is split among the cores, and the maps mustn't depend on how many there are.
    if hasattr(os, "sched_setaffinity"):
        os.sched_setaffinity(0, {min(os.sched_getaffinity(0))})
    assert draw(rows, options, out="again") == printed
    for path in Path("maps").iterdir():
        assert path.read_bytes() == Path("again", path.name).read_bytes(), path

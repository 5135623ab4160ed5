#!/usr/bin/env python3
"""Compares the counts and scales of maps that are drawn with --nearby with the model's."""
import csv
import random
from pathlib import Path

import model
from checks import check_speeds
from inputs import example_readings
from program import draw
from sheets import Sheet


def check_nearby(rows, view, reach_km, size):
    """Returns the seasons' sheets."""
    options = f"--size {size} --view {','.join(map(str, view))} --reach {reach_km}"
    *plain_lines, plain_shares = draw(rows, options)
    reversal = Path("maps/reversal.svg").read_bytes()
    *lines, shares = draw(rows, f"{options} --nearby")
    assert shares == plain_shares and Path("maps/reversal.svg").read_bytes() == reversal, options

    left = [
        (name, float(knots)) for name, lat, lon, _, knots in csv.reader(rows)
        if view.km_from(float(lat), float(lon)) <= reach_km
    ]
    top_knots = max((knots for _, knots in left), default=0) // 5 * 5 + 5
    sheets = []
    for line, plain in zip(lines, plain_lines, strict=True):
        file = plain.split(": ")[0]
        sheet = Sheet(f"maps/{file}")
        count = sum(name == sheet.title for name, _ in left)
        source = "1 reading" if count == 1 else f"{count} readings"
        assert line == f"{file}: {source}, {plain.split(', ', 1)[1]}", (options, line, count)
        assert sheet.subtitle == f"Each stroke follows the wind, filled in from {source}", options
        assert round(sheet.speed_scale()[-1][0], 1) == top_knots, options
        sheets.append(sheet)
    return sheets


# The coast from Lamu to Kilwa, where the south-west monsoon only runs from 13 knots to 16.
rows = example_readings()
view = model.View(38, -10, 42, -2)
for sheet in check_nearby(rows, view, 600, size=300):
    assert sheet.subtitle.endswith(" 7 readings")
    check_speeds(sheet, model.Season(rows, sheet.title, view, 600), top_knots=20, distinct_speeds=4)

# These readings and views are all over the world, and their longitudes are written either way.
rng = random.Random(1)
for _ in range(40):
    rows = [
        f"{name},{rng.uniform(-90, 90)},{rng.uniform(-360, 360)},{rng.randrange(360)},{knots}"
        for name in ("Wet", "Dry") for knots in rng.sample(range(100), 20)
    ]
    width, height = rng.choice((1, 30, 200, 360)), rng.choice((1, 30, 120))
    west, south = rng.randint(-360, 360 - width), rng.randint(-85, 85 - height)
    view = model.View(west, south, west + width, south + height)
    check_nearby(rows, view, rng.choice((600, 3000, 8000, 12000, 17000)), size=16)

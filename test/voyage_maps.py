#!/usr/bin/env python3
"""Sails voyages, and compares what's printed and what's saved with the model."""
import csv
import random
import shutil
from collections import defaultdict
from pathlib import Path
from xml.etree.ElementTree import tostring

import model
from inputs import copy_example, example_readings, harbors_in, read_coast, write_voyages
from program import draw
from sheets import Sheet
from voyage_model import Passage, legs


def on_map(sheet, view, place):
    """In the sheet's units, as x + y * 1j, and at the longitude that's nearest the view's."""
    lat, lon = place
    turns = round((lon - (view.west + view.east) / 2) / 360)
    return sheet.in_units(view.locate(lat, lon - 360 * turns))


def is_on(point, start, end):
    along = (point - start) / (end - start)
    return abs(along - min(max(along.real, 0), 1)) * abs(end - start) < 0.3


def check_routes(sheet, view, arrivals):
    """`arrivals` has each one's number, stops and two passages. They have to be wholly in view."""
    lines, day_ends = [], []
    tags = dict(sheet.voyage_numbers())
    ties = {end: start for start, end in sheet.route_parts("tie")}
    heads = [(tip, tip - (a + b) / 2) for a, tip, b in sheet.route_parts("head")]
    unexplained = set(heads)
    assert list(tags) == [number for number, *_ in arrivals], sheet.title
    for number, stops, out, home in arrivals:
        own = [[on_map(sheet, view, end) for end in (leg.start, leg.end)] for leg in legs(stops)]
        lines += own
        day_ends += [[on_map(sheet, view, at)] for at in (home if out.stopped_by else out).day_ends]
        assert any(is_on(ties.get(tags[number], tags[number]), *line) for line in own), number
        for passage, sense in ((out, 1), (home, -1)):
            if not passage.stopped_by:
                along = {
                    (tip, way) for tip, way in heads for start, end in own
                    if is_on(tip - 9 * way / abs(way), start, end)
                    and model.turn(way, sense * (end - start)) < 2
                }
                assert along, ("no arrowhead", sheet.title, number)
                unexplained -= along
    assert not unexplained, sheet.title
    for kind, expected in (("route", lines), ("day", day_ends)):
        for drawn, points in zip(sheet.route_parts(kind), expected, strict=True):
            assert all(abs(a - b) < 0.3 for a, b in zip(drawn, points, strict=True)), (kind, drawn)


def all_but_routes(sheet):
    kinds = ("route", "day", "head", "tie", "number")
    others = (part for part in sheet.frame if not part.get("class", "").startswith(kinds))
    return sorted(tostring(part).strip() for part in others)


def check_voyages(rows, voyages, view, options):
    """voyages.csv has to hold these voyages. Returns how each ended, out and home."""
    options = f"--size 60 --view {','.join(map(str, view))} {options}"
    expected = draw(rows, options)
    shutil.copytree("maps", "plain", dirs_exist_ok=True)
    printed = draw(rows, f"{options} --voyages voyages.csv")
    assert Path("maps/reversal.svg").read_bytes() == Path("plain/reversal.svg").read_bytes()

    files = [line.split(": ")[0] for line in expected[:-1]]
    seasons = {file: model.Season(rows, Sheet(f"maps/{file}").title, view, 600) for file in files}
    arrivals, endings = defaultdict(list), set()
    for number, (name, stops) in enumerate(voyages.items(), 1):
        expected.append(f"{name}: {sum(leg.km for leg in legs(stops)):,.0f} km")
        for file, season in seasons.items():
            out, home = Passage(stops, season, 3), Passage(stops[::-1], season, 3)
            expected.append(f"  {season.name}: out {out}, home {home}")
            endings.add((out.stopped_by, home.stopped_by))
            if not (out.stopped_by and home.stopped_by):
                arrivals[file].append((number, stops, out, home))
    for line, wanted in zip(printed, expected, strict=True):
        assert line == wanted, (line, wanted)
    for file in files:
        sheet = Sheet(f"maps/{file}")
        check_routes(sheet, view, arrivals[file])
        assert all_but_routes(sheet) == all_but_routes(Sheet(f"plain/{file}"))
    return endings


copy_example("coast.geojson", "voyages.csv")
harbors = {name: (lat, lon) for name, (lon, lat) in harbors_in(read_coast())}
voyages = defaultdict(list)
for name, harbor, lat, lon in csv.reader(Path("voyages.csv").read_text().splitlines()[1:]):
    voyages[name].append(harbors[harbor] if harbor else (float(lat), float(lon)))
rows = example_readings()
endings = check_voyages(rows, voyages, model.View(30, -22, 92, 31), "--coast coast.geojson")
assert "Muscat to Zanzibar" in voyages
assert endings == {(None, "headwind"), ("headwind", None), ("calm", "headwind")}

# These wander over the date line, far to the south, among winds that have calms and blanks.
rng = random.Random(1)
rows = [
    f"{name},{lat},{lon},{rng.randrange(360)},{rng.randrange(2, 30)}"
    for name in ("Wet", "Dry") for lat in (-62, -56, -50) for lon in (168, 177, -174)
]
voyages = {}
for number in range(60):
    lat, lon = rng.uniform(-64, -46), rng.uniform(165, 195)
    voyages[f"Voyage {number}"] = [
        (lat + rng.uniform(-2, 2), lon + rng.uniform(-4, 4) - rng.choice((0, 360)))
        for _ in range(rng.choice((2, 2, 3)))
    ]
write_voyages(f"{name},,{lat},{lon}" for name, stops in voyages.items() for lat, lon in stops)
endings = check_voyages(rows, voyages, model.View(155, -68, 205, -42), "")
assert {out for out, _ in endings} == {None, "blank", "calm", "headwind"}
assert (None, None) in endings

#!/usr/bin/env python3
"""Checks the example's maps, with the default reach and calm."""
import shutil
from pathlib import Path

from checks import check_run
from model import View

EXAMPLE = Path(__file__).resolve().parent.parent / "example"

# Each season loses a few readings, so that some pixels have a wind in only one of them.
header, *rows = (EXAMPLE / "winds.csv").read_text().splitlines()
assert header == "season,lat,lon,from,knots"
shutil.copy(EXAMPLE / "coast.geojson", "coast.geojson")
check_run(
    rows[3:-5],
    View(30, -22, 92, 31),
    options="",
    reach_km=600,
    calm_knots=3,
    pair=("North-east monsoon", "South-west monsoon"),
    whirls={"North-east monsoon": 1},
)

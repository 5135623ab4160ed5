#!/usr/bin/env python3
"""Checks the example's maps, with the default reach and calm."""
from checks import check_run
from inputs import copy_example, example_readings
from model import View

copy_example("coast.geojson")

# Each season loses a few readings, so that some pixels have a wind in only one of them.
check_run(
    example_readings()[3:-5],
    View(30, -22, 92, 31),
    options="",
    reach_km=600,
    calm_knots=3,
    pair=("North-east monsoon", "South-west monsoon"),
    whirls={"North-east monsoon": 1},
)

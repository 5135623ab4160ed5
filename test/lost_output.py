#!/usr/bin/env python3
"""Runs the built program when its printed lines can't be delivered."""
import json
import os
from pathlib import Path
from subprocess import PIPE, run

Path("winds.csv").write_text("season,lat,lon,from,knots\nWinter,10,60,45,15\nSummer,10,60,225,25\n")


def draw(folder, stdout):
    command = [os.environ["PROGRAM"], "winds.csv", "--size", "16", "--out", folder]
    ran = run(command, stdout=stdout, stderr=PIPE, text=True)
    return ran.returncode, ran.stderr


# As after `| head -1`, nobody is reading.
reader, writer = os.pipe()
os.close(reader)
ending = draw("unread", writer)
assert sorted(os.listdir("unread")) == ["1-winter.svg", "2-summer.svg", "reversal.svg"]
assert ending == (0, ""), ending

if os.path.exists("/dev/full"):
    with open("/dev/full", "w") as full:
        ending = draw("full", full)
    assert ending == (3, "monsoon: standard output: the disk is full\n"), ending

# Nor does it matter if nobody reads that a harbor's name was left out.
harbor = {"type": "Point", "coordinates": [60, 10]}
Path("coast.json").write_text(
    json.dumps({"type": "Feature", "properties": {"name": "a" * 200}, "geometry": harbor})
)
command = [os.environ["PROGRAM"], *"winds.csv --size 16 --out unheard --coast coast.json".split()]
assert run(command, stdout=writer, stderr=writer).returncode == 0
assert len(os.listdir("unheard")) == 3

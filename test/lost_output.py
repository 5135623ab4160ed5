#!/usr/bin/env python3
"""Runs the built program when its printed lines can't be delivered."""
import os
from pathlib import Path
from subprocess import PIPE, run

Path("winds.csv").write_text("season,lat,lon,from,knots\nWinter,10,60,45,15\nSummer,10,60,225,25\n")


def draw(folder, stdout):
    command = [os.environ["PROGRAM"], "winds.csv", "--size", "16", "--out", folder]
    ran = run(command, stdout=stdout, stderr=PIPE, text=True)
    return ran.returncode, ran.stderr


# As after `| head -1`, nobody is reading.
reader, writer = os.pipe()
os.close(reader)
ending = draw("unread", writer)
assert sorted(os.listdir("unread")) == ["1-winter.svg", "2-summer.svg", "reversal.svg"]
assert ending == (0, ""), ending

if os.path.exists("/dev/full"):
    with open("/dev/full", "w") as full:
        ending = draw("full", full)
    assert ending == (3, "monsoon: standard output: the disk is full\n"), ending

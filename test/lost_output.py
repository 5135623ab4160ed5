#!/usr/bin/env python3
"""Runs the built program when its printed lines can't be delivered."""
import os
from subprocess import PIPE

from inputs import harbor, write_coast
from program import run

ROWS = ["Winter,10,60,45,15", "Summer,10,60,225,25"]

# As after `| head -1`, nobody is reading.
reader, writer = os.pipe()
os.close(reader)
ran = run(ROWS, "--size 16", out="unread", stdout=writer, stderr=PIPE)
assert sorted(os.listdir("unread")) == ["1-winter.svg", "2-summer.svg", "reversal.svg"]
assert (ran.returncode, ran.stderr) == (0, ""), ran

if os.path.exists("/dev/full"):
    with open("/dev/full", "w") as full:
        ran = run(ROWS, "--size 16", out="full", stdout=full, stderr=PIPE)
    assert (ran.returncode, ran.stderr) == (3, "monsoon: standard output: the disk is full\n"), ran

# Nor does it matter if nobody reads that a harbor's name was left out.
write_coast(harbor("a" * 200, 60, 10))
ran = run(ROWS, "--size 16 --coast coast.geojson", out="unheard", stdout=writer, stderr=writer)
assert ran.returncode == 0
assert len(os.listdir("unheard")) == 3

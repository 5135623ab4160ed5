"""Runs the built program. Each script starts in an empty folder, and its files go there."""
import os
import subprocess
from pathlib import Path

HEADER = "season,lat,lon,from,knots"


def run(rows, options, out="maps", stdout=subprocess.PIPE, stderr=None):
    """Runs it on these rows of readings, and returns the finished process, even if it failed."""
    Path("winds.csv").write_text("\n".join([HEADER, *rows]))
    command = [os.environ["PROGRAM"], "winds.csv", "--out", out, *options.split()]
    return subprocess.run(command, stdout=stdout, stderr=stderr, text=True)


def draw(rows, options, out="maps"):
    """The run has to succeed. Returns the printed lines."""
    ran = run(rows, options, out)
    ran.check_returncode()
    return ran.stdout.splitlines()

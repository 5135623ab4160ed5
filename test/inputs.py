"""Sets up the program's inputs, from the example or made up, as coast.geojson and voyages.csv."""
import json
import shutil
from pathlib import Path

from program import HEADER

EXAMPLE = Path(__file__).resolve().parent.parent / "example"
COAST = Path("coast.geojson")


def example_readings():
    header, *rows = (EXAMPLE / "winds.csv").read_text().splitlines()
    assert header == HEADER
    return rows


def copy_example(*files):
    for file in files:
        shutil.copy(EXAMPLE / file, file)


def feature(kind, coordinates, name=""):
    geometry = {"type": kind, "coordinates": coordinates}
    return {"type": "Feature", "properties": {"name": name}, "geometry": geometry}


def harbor(name, lon, lat):
    return feature("Point", [lon, lat], name)


def write_coast(*features):
    COAST.write_text(json.dumps({"type": "FeatureCollection", "features": features}))


def read_coast(path=COAST):
    return json.loads(path.read_text())["features"]


def harbors_in(features):
    """Each harbor's name, with its longitude and latitude, in the file's order."""
    return [
        (each["properties"]["name"], each["geometry"]["coordinates"])
        for each in features if each["geometry"]["type"] == "Point"
    ]


def write_voyages(rows):
    Path("voyages.csv").write_text("\n".join(["voyage,harbor,lat,lon", *rows, ""]))

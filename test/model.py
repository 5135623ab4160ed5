"""A slow, plain model of the winds. A wind is where the air goes, as north + east * 1j in knots."""
import csv
from cmath import phase, rect
from functools import cache
from math import asin, asinh, atan, cos, degrees, radians, remainder, sin, sinh, sqrt, tan
from typing import NamedTuple


def northing(lat):
    return asinh(tan(radians(lat)))


def km_between(lat, lon, other_lat, other_lon):
    """The angles are in radians."""
    across = cos(lat) * cos(other_lat) * sin((lon - other_lon) / 2) ** 2
    return 2 * 6371 * asin(sqrt(sin((lat - other_lat) / 2) ** 2 + across))


class View(NamedTuple):
    west: float
    south: float
    east: float
    north: float

    def width_over_height(self):
        return radians(self.east - self.west) / (northing(self.north) - northing(self.south))

    def is_at(self, point, lat, lon):
        """Whether a point is drawn at a place, as nearly as a saved map's numbers can say."""
        shown_lat, shown_lon = self.place_at(point)
        return abs(shown_lat - lat) < 0.01 and abs(remainder(shown_lon - lon, 360)) < 0.01

    def locate(self, lat, lon):
        top, bottom = northing(self.north), northing(self.south)
        return (lon - self.west) / (self.east - self.west), (northing(lat) - top) / (bottom - top)

    def place_at(self, point):
        """The latitude and longitude, in degrees."""
        top, bottom = northing(self.north), northing(self.south)
        lat = degrees(atan(sinh(top + point[1] * (bottom - top))))
        return lat, self.west + point[0] * (self.east - self.west)

    def km_from(self, lat, lon):
        """How far a place is from the view, found by walking round its edges."""
        if self.south <= lat <= self.north and (lon - self.west) % 360 <= self.east - self.west:
            return 0
        shares = [step / 1000 for step in range(1001)]
        edges = [point for at in shares for point in ((at, 0), (at, 1), (0, at), (1, at))]
        return min(km_between(*map(radians, (lat, lon, *self.place_at(point)))) for point in edges)


class Season:
    def __init__(self, rows, name, view, reach_km):
        self.name, self.view, self.reach_km = name, view, reach_km
        self.readings = [
            (radians(float(lat)), radians(float(lon)), -rect(float(knots), radians(float(bearing))))
            for season_name, lat, lon, bearing, knots in csv.reader(rows)
            if season_name == name
        ]

    @cache
    def within_reach(self, point):
        """Each nearby reading's distance, as a share of the reach, and its wind."""
        lat, lon = map(radians, self.view.place_at(point))
        found = []
        for other_lat, other_lon, wind in self.readings:
            share = km_between(lat, lon, other_lat, other_lon) / self.reach_km
            if share < 1:
                found.append((share, wind))
        return found

    def remoteness(self, point):
        """The nearest reading's distance as a share of the reach, or 1 if it's out of reach."""
        return min((share for share, _ in self.within_reach(point)), default=1)

    @cache
    def wind(self, point):
        """The wind at a point of the map, or None out of reach."""
        total = weights = 0
        for share, wind in self.within_reach(point):
            weight = (1 - share**2) ** 2 / (share**2 + 0.03)
            total += weight * wind
            weights += weight
        return total / weights if weights else None


def turn(a, b):
    """The angle between two winds, in degrees."""
    return abs(degrees(phase(a / b)))


def classes(a, b, calm_knots):
    """The class, or both classes within rounding of the line between them."""
    if a is None or b is None:
        return {"Blank"}
    speed = min(abs(a), abs(b))
    return {
        "Calm" if s < calm_knots
        else "Reversing" if t >= 120 else "Steady" if t <= 45 else "Turning"
        for s in (speed - 0.01, speed + 0.01)
        for t in (round(turn(a, b) - 0.1), round(turn(a, b) + 0.1))
    }

"""A slow, plain model of sailing. A place is a latitude and a longitude, in degrees."""
from cmath import rect
from math import atan2, ceil, cos, degrees, radians, remainder

from model import northing, turn


class Leg:
    def __init__(self, start, end):
        self.start, self.north = start, end[0] - start[0]
        self.east = remainder(end[1] - start[1], 360)
        self.end = end[0], start[1] + self.east
        self.rise = northing(end[0]) - northing(start[0])
        self.course = atan2(radians(self.east), self.rise)
        if self.north:
            self.km = 6371 * radians(self.north) / cos(self.course)
        else:
            self.km = 6371 * radians(abs(self.east)) * cos(radians(start[0]))

    def place_after(self, km):
        lat = self.start[0] + degrees(km * cos(self.course) / 6371)
        risen = northing(lat) - northing(self.start[0])
        share = risen / self.rise if self.north else km / self.km
        return lat, self.start[1] + share * self.east


def legs(stops):
    return [Leg(start, end) for start, end in zip(stops, stops[1:])]


class Passage:
    def __init__(self, stops, season, calm_knots):
        self.km = self.hours = 0
        self.day_ends = []
        self.stopped_by = self.sail(stops, season, calm_knots)

    def sail(self, stops, season, calm_knots):
        for leg in legs(stops):
            count = ceil(leg.km / 10)
            length = leg.km / count
            for step in range(count):
                wind = season.wind(season.view.locate(*leg.place_after((step + 0.5) * length)))
                if wind is None:
                    return "blank"
                if abs(wind) < calm_knots:
                    return "calm"
                off_bow = round(turn(-wind, rect(1, leg.course)))
                if off_bow < 60:
                    return "headwind"
                speed = 1.852 * min(abs(wind) / 3, 6) / (2 if off_bow < 90 else 1)
                while (km := speed * (24 * (len(self.day_ends) + 1) - self.hours)) <= length:
                    self.day_ends.append(leg.place_after(step * length + km))
                self.km += length
                self.hours += length / speed

    def __str__(self):
        if self.stopped_by:
            return f"stopped by {self.stopped_by} after {self.km:,.0f} km"
        return f"in {self.hours / 24:,.1f} days"

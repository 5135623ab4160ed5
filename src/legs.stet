// A leg joins two places on one compass course, so it's straight in Mercator's projection.
import ./globe { Place }
import ./view
import ./wind { Bearing }

// The ends' longitudes are under 180 degrees apart as they're written, even across the date line.
pub type Leg {
  pub readonly start: Place,
  pub readonly end: Place,
  pub readonly km: F64,
  pub readonly course: Bearing,
}

pub type NoCourse = same_place | opposite_longitudes

const max_step_km = 10.0

// Between latitudes this close, the difference of their northings would be mostly rounding error.
fn is_level(start: Place, end: Place) -> Bool { (end.lat - start.lat).abs() < 1e-6 }

fn rise(from_lat: F64, to_lat: F64) -> F64 { view.northing(to_lat) - view.northing(from_lat) }

// Goes the shorter way round the world.
pub fn Leg.new(from: Place, to: Place) -> Leg {
  start = Place { ..from, lon: globe.written_near(from.lon, 0.0) }
  end = Place { ..to, lon: globe.written_near(to.lon, start.lon) }
  (east, north) = (end.lon - start.lon, end.lat - start.lat)

  // Rounding errors mustn't tell 359.9 from -0.1, or choose a way round between opposite places.
  apart = east.abs().round_to(10)
  if apart == 0.0 and north.round_to(10) == 0.0 { fail NoCourse.same_place }
  if apart == 180.0 { fail NoCourse.opposite_longitudes }

  // This is how long a degree of longitude is, on average, beside one of latitude.
  shrink = if is_level(start, end) {
    start.lat.to_radians().cos()
  } else {
    north / rise(start.lat, end.lat)
  }

  Leg {
    start,
    end,
    km: north.hypot(east * shrink).to_radians() * globe.radius_km,
    course: (east * shrink).atan2(north).to_degrees().floor_mod(360.0),
  }
}

pub fn Leg.reversed(self) -> Leg {
  Leg { start: @end, end: @start, km: @km, course: (@course + 180.0).floor_mod(360.0) }
}

// Where a dhow is after this share of the distance. Its latitude changes evenly, but on the map it
// speeds up toward a pole.
pub fn Leg.place_at(self, share: F64) -> Place {
  lat = @start.lat + share * (@end.lat - @start.lat)
  drawn = if is_level(@start, @end) {
    share
  } else {
    rise(@start.lat, lat) / rise(@start.lat, @end.lat)
  }

  Place { lat, lon: @start.lon + drawn * (@end.lon - @start.lon) }
}

// The part between two shares of the distance.
pub fn Leg.part(self, from: F64, to: F64) -> Leg {
  require 0.0 <= from <= to <= 1.0

  Leg { start: @place_at(from), end: @place_at(to), km: @km * (to - from), course: @course }
}

// The fewest equal parts of at most 10 km.
pub fn Leg.steps(self) -> List<Leg> {
  count = (@km / max_step_km).ceil().to_int() else panic("a length is finite")
  List.filled_by(count, at => @part(F64(at) / F64(count), F64(at + 1) / F64(count)))
}

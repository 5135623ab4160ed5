// Places on the Earth, which is taken to be a sphere, and the ways to write one longitude.
import math { pi }
import vectors { Vec3, vec3 }

pub const radius_km = 6371.0

pub type Latitude = F64 where -90.0 <= it <= 90.0, "must be -90 to 90 degrees"

// Longitudes go on past 180, so that a map can cross the date line.
pub type Longitude = F64 where -360.0 <= it <= 360.0, "must be -360 to 360 degrees"

// Longitudes run from -360 to 360, so two for the same place are at most two turns apart. These are
// the degrees to add to one, from west to east, to get every other that it could stand for.
pub const whole_turns = [-720.0, -360.0, 0.0, 360.0, 720.0]

// The same meridian as `lon`, written within half a turn of `other`. That may be past 360.
pub fn written_near(lon: F64, other: F64) -> F64 { lon - 360.0 * ((lon - other) / 360.0).round() }

pub data Place { lat: Latitude, lon: Longitude }

// The place on a sphere of radius 1.
pub fn Place.position(self) -> Vec3<F64> {
  (lat, lon) = (@lat.to_radians(), @lon.to_radians())
  vec3(lat.cos() * lon.cos(), lat.cos() * lon.sin(), lat.sin())
}

// The straight distance between the positions of two places that are `km` apart along the surface.
// Comparing these needs no trigonometry for each pair of places.
pub fn chord(km: F64) -> F64 {
  require 0.0 <= km <= pi * radius_km

  2.0 * (km / radius_km / 2.0).sin()
}

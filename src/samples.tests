// Made-up wind fields, outlines and views for tests.
import random
import vectors { Vec2, vec2 }
import ./blend { Estimate }
import ./field { Field }
import ./flow { Flow }
import ./globe { Place }
import ./grid
import ./legs { Leg }
import ./view { View }
import ./wind { Wind }

// A square field. `knots_at` is given how far east and north of the middle a pixel is, and returns
// the wind's speed toward the east and the north, or none for a blank.
pub fn square(side: Size, knots_at: pure fn(F64, F64) -> Vec2<F64>?) -> Field {
  grid.filled_by<Estimate?>(side, side, (x, y) => {
    offset = grid.center(x, y) - Vec2 { x: F64(side), y: F64(side) } / 2.0
    knots = try knots_at(offset.x, -offset.y)
    air = Wind { east: wind.to_units(knots.x), north: wind.to_units(knots.y) }
    Estimate { wind: air, support: 1.0 }
  })
}

// The streamlines of such a field, on a map whose pixels are square.
pub fn square_flow(side: Size, knots_at: pure fn(F64, F64) -> Vec2<F64>?) -> Flow {
  Flow(square(side, knots_at), vec2(1.0, 1.0))
}

// Each corner is a longitude and a latitude, as in GeoJSON.
pub fn line(corners: [(F64, F64)]) -> List<Place> {
  corners.map(((lon, lat)) => Place { lat, lon })
}

// Its west side is the one that closes the ring.
pub fn block(west: F64, south: F64, east: F64, north: F64) -> List<Place> {
  line([(west, south), (east, south), (east, north), (west, north)])
}

pub fn leg(from: (F64, F64), to: (F64, F64)) -> Leg {
  ends = line([from, to])
  Leg(ends[0], ends[1]) catch _ { panic("there's a course between them") }
}

pub fn any_place(edit rng: random.Rng) -> Place {
  Place { lat: 180.0 * rng.float() - 90.0, lon: 720.0 * rng.float() - 360.0 }
}

// Its edges are whole degrees, and it may be of any size up to the whole world.
pub fn any_view(edit rng: random.Rng) -> View {
  (width, height) = (1 + rng.below(360), 1 + rng.below(170))
  (west, south) = (rng.below(721 - width) - 360, rng.below(171 - height) - 85)
  View { west: F64(west), south: F64(south), east: F64(west + width), north: F64(south + height) }
}

// Evenly spaced places all over a view, with its edges and corners.
pub fn lattice(area: View, steps: Size) -> List<Place> {
  List.filled_by((steps + 1) * (steps + 1), index => Place {
    lat: area.south + (area.north - area.south) * F64(index / (steps + 1)) / F64(steps),
    lon: area.west + (area.east - area.west) * F64(index % (steps + 1)) / F64(steps),
  })
}

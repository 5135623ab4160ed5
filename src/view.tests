import random
import ./samples

const ocean = View { west: 30.0, south: -20.0, east: 90.0, north: 30.0 }

test "north is up and east is right" {
  expect ocean.locate(Place { lat: 30.0, lon: 30.0 }) == vec2(0.0, 0.0)
  expect ocean.locate(Place { lat: -20.0, lon: 90.0 }) == vec2(1.0, 1.0)
  expect ocean.pixels(600) == (600, 519)
}

test "the place at a point is located at that point" (x: u8, y: u8) {
  point = vec2(F64(x), F64(y)) / 255.0
  expect (ocean.locate(ocean.place_at(point)) - point).length() < 1e-12
}

test "north-east is drawn at 45 degrees, even far from the equator" {
  north_sea = View { west: -10.0, south: 40.0, east: 20.0, north: 70.0 }
  step = north_sea.locate(Place { lat: 60.001, lon: 0.002 })
    - north_sea.locate(Place { lat: 60.0, lon: 0.0 })
  drawn = step * north_sea.extent(1000.0)
  expect (drawn.y / drawn.x).is_near(-1.0, 0.001)
}

test "a coast may run to the pole" {
  expect ocean.locate(Place { lat: each(-90.0, 90.0), lon: 0.0 }).is_finite()
}

test "a view is read from its four edges" {
  expect View.read("30, -20, 90, 30") == ocean
  expect View.read(
    each("", "30,-20,90", "30,-20,90,x", "90,-20,30,30", "30,5,90,5", "30,0,90,86", "-200,0,200,9")
  ) is none
}

test "a view is fitted around places" {
  places = [Place { lat: 10.0, lon: 40.0 }, Place { lat: -5.0, lon: 70.0 }]
  fitted = around(places, 111.195) else panic("no view")
  expect [fitted.west, fitted.south, fitted.east, fitted.north].map(edge => edge.round_to(3))
    == [39.0, -6.0, 71.0, 11.0]
  expect around(places, 20_000.0) == View { west: -125.0, south: -85.0, east: 235.0, north: 85.0 }
  expect around([], 100.0) is none
  expect around([Place { lat: 90.0, lon: 0.0 }], 100.0) is none
}

test "any places have a view, if one of them is clear of the poles" (places: List<Place>) {
  if places.any(place => place.lat.abs() <= 85.0) {
    expect around(places, each(0.5, 300.0, 10_000.0)) is not none
  }
}

type Tenths = Int where 0 <= it < 1800

// A longitude in tenths of a degree, written either from 0 to 360 or from -360 to 0.
fn written(tenths: Int, is_negative: Bool) -> Place {
  Place { lat: 0.0, lon: F64(tenths % 3600 - if is_negative { 3600 } else { 0 }) / 10.0 }
}

test "a band under 180 degrees wide is fitted with its whole margin, however it's written" (
  first: (Tenths, Bool),
  rest: List<(Tenths, Bool)>,
) {
  offsets = [first] + rest
  (least, most) = (offsets.map(at => at.0).min() else 0, offsets.map(at => at.0).max() else 0)
  for start in 0..3600 by 123 {
    places = offsets.map(((offset, is_negative)) => written(start + offset, is_negative))
    for margin in [0.01, 2.7, 89.9] {
      fitted = around(places, margin.to_radians() * globe.radius_km) else panic("no view")
      turns = (fitted.west + margin - F64(start + least) / 10.0) / 360.0
      expect (turns - turns.round()).abs() < 1e-12
      expect (fitted.east - fitted.west - F64(most - least) / 10.0 - 2.0 * margin).abs() < 1e-9
    }
  }
}

test "places that are exactly half the world apart are fitted as they're written" {
  for tenths in -3500..1700 {
    (west, east) = (F64(tenths) / 10.0, F64(tenths + 1800) / 10.0)
    expect around([Place { lat: 0.0, lon: east }, Place { lat: 1.0, lon: west }], 0.0)
      == View { west, south: 0.0, east, north: 1.0 }
  }
}

test "a fitted view shows every place within 85 degrees of the equator" (places: List<Place>) {
  fitted = around(places, each(0.5, 300.0, 10_000.0))
  for place in places.filter(place => place.lat.abs() <= 85.0) {
    area = fitted else panic("no view")
    expect area.south <= place.lat <= area.north
    expect [-720.0, -360.0, 0.0, 360.0, 720.0].any(
      shift => area.west <= place.lon + shift <= area.east
    )
  }
}

fn nearest(area: View, lat: F64, lon: F64) -> (F64, F64) {
  found = area.nearest_to(Place { lat, lon })
  (found.lat.round_to(2), found.lon.round_to(2))
}

test "a place in the view is its own nearest, however it's written" {
  expect nearest(ocean, 12.0, each(45.0, -315.0)) == (12.0, 45.0)
  far_west = View { west: -360.0, south: -5.0, east: -350.0, north: 5.0 }
  expect nearest(far_west, 5.0, each(-360.0, 0.0, 360.0)) == (5.0, -360.0)
}

test "from outside, the nearest place is on an edge or at a corner" {
  expect nearest(ocean, each(31.0, 90.0), 45.0) == (30.0, 45.0)
  expect nearest(ocean, each(-21.0, -90.0), 45.0) == (-20.0, 45.0)
  expect nearest(ocean, 0.0, each(20.0, 350.0)) == (0.0, 30.0)
  expect nearest(ocean, -25.0, 95.0) == (-20.0, 90.0)
}

test "the nearest place on a side is toward the pole" {
  arctic = View { west: 0.0, south: 55.0, east: 20.0, north: 80.0 }
  expect nearest(arctic, 70.0, 62.0) == (74.86, 20.0)
}

test "from the far side of the world, the nearest corner may be in the other hemisphere" {
  southern = View { west: 0.0, south: -80.0, east: 10.0, north: 20.0 }
  expect nearest(southern, 10.0, 170.0) == (-80.0, 10.0)
}

test "the nearest place is in the view, and no place there is nearer" (seed: Int) {
  var rng = random.new(seed)
  (area, place) = (samples.any_view(edit rng), samples.any_place(edit rng))
  found = area.nearest_to(place)
  expect area.west <= found.lon <= area.east and area.south <= found.lat <= area.north

  least = (found.position() - place.position()).length()
  for other in samples.lattice(area, 24) {
    expect least <= (other.position() - place.position()).length() + 1e-14
  }
}

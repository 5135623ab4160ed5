const ocean = View { west: 30.0, south: -20.0, east: 90.0, north: 30.0 }

test "north is up and east is right" {
  expect ocean.locate(Place { lat: 30.0, lon: 30.0 }) == vec2(0.0, 0.0)
  expect ocean.locate(Place { lat: -20.0, lon: 90.0 }) == vec2(1.0, 1.0)
  expect ocean.pixels(600) == (600, 519)
}

test "the place at a point is located at that point" (x: u8, y: u8) {
  point = vec2(F64(x), F64(y)) / 255.0
  expect (ocean.locate(ocean.place_at(point)) - point).length() < 1e-12
}

test "north-east is drawn at 45 degrees, even far from the equator" {
  north_sea = View { west: -10.0, south: 40.0, east: 20.0, north: 70.0 }
  step = north_sea.locate(Place { lat: 60.001, lon: 0.002 })
    - north_sea.locate(Place { lat: 60.0, lon: 0.0 })
  drawn = step * north_sea.extent(1000.0)
  expect (drawn.y / drawn.x).is_near(-1.0, 0.001)
}

test "a coast may run to the pole" {
  expect ocean.locate(Place { lat: each(-90.0, 90.0), lon: 0.0 }).is_finite()
}

test "a view is read from its four edges" {
  expect View.read("30, -20, 90, 30") == ocean
  expect View.read(
    each("", "30,-20,90", "30,-20,90,x", "90,-20,30,30", "30,5,90,5", "30,0,90,86", "-200,0,200,9")
  ) is none
}

test "a view is fitted around places" {
  places = [Place { lat: 10.0, lon: 40.0 }, Place { lat: -5.0, lon: 70.0 }]
  fitted = around(places, 111.195) else panic("no view")
  expect [fitted.west, fitted.south, fitted.east, fitted.north].map(edge => edge.round_to(3))
    == [39.0, -6.0, 71.0, 11.0]
  expect around(places, 20_000.0) == View { west: -125.0, south: -85.0, east: 235.0, north: 85.0 }
  expect around([], 100.0) is none
  expect around([Place { lat: 90.0, lon: 0.0 }], 100.0) is none
}

test "any places have a view, if one of them is clear of the poles" (places: List<Place>) {
  if places.any(place => place.lat.abs() <= 85.0) {
    expect around(places, each(0.5, 300.0, 10_000.0)) is not none
  }
}

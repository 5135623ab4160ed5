fn is_km_apart(a: Place, b: Place, km: F64) -> Bool {
  chord(km - 1.0) < (a.position() - b.position()).length() < chord(km + 1.0)
}

test "a degree of longitude is half as long at 60 north" {
  expect is_km_apart(Place { lat: 0.0, lon: 50.0 }, Place { lat: 0.0, lon: 51.0 }, 111.2)
  expect is_km_apart(Place { lat: 60.0, lon: 50.0 }, Place { lat: 60.0, lon: 51.0 }, 55.6)
}

test "distances follow the surface, and cross the date line" {
  expect is_km_apart(Place { lat: 0.0, lon: 50.0 }, Place { lat: 90.0, lon: 0.0 }, 10_007.5)
  expect is_km_apart(Place { lat: 0.0, lon: 179.5 }, Place { lat: 0.0, lon: -179.5 }, 111.2)
}

test "a longitude is written within half a turn of another, even if that's past 360" {
  expect written_near(each(-350.0, 10.0), 0.0) == 10.0
  expect written_near(-179.0, 179.0) == 181.0
  expect written_near(-355.0, 350.0) == 365.0
}

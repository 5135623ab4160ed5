test "a wind is named for where it comes from" {
  expect Wind.blowing_from(each(0.0, 360.0), 10.0) == Wind { east: 0, north: -10_000_000 }
  expect Wind.blowing_from(90.0, 10.0) == Wind { east: -10_000_000, north: 0 }
  expect Wind.blowing_from(225.0, 10.0) == Wind { east: 7_071_068, north: 7_071_068 }
}

test "a south-west wind blows up the map and to the right" {
  expect Wind.blowing_from(225.0, 10.0).on_map() == vec2(7.071068, -7.071068)
}

test "a wind keeps its speed" (bearing: Bearing, knots: Knots) {
  expect (Wind.blowing_from(bearing, knots).knots() - knots).abs() < 1e-6
}

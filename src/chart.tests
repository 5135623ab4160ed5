test "ticks fall on round numbers" {
  expect ticks(33.0, 82.0) == [35.0, 40.0, 45.0, 50.0, 55.0, 60.0, 65.0, 70.0, 75.0, 80.0]
  expect ticks(-0.25, 0.35) == [-0.2, -0.1, 0.0, 0.1, 0.2, 0.3]
}

test "degrees are labeled as on a chart" {
  expect [-4.5, 0.0, 10.0].map(latitude_label) == ["4.5°S", "0°", "10°N"]
  expect [-30.0, 40.1, 180.0, 190.0].map(longitude_label) == ["30°W", "40.1°E", "180°", "170°W"]
}

test "only a long heading is shrunk" {
  expect fitting_size("North-east monsoon", 38.0) == 38.0
  expect fitting_size("a".repeat(100), 38.0) == 20.0
}

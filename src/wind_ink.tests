import vectors { vec2 }
import ./land { Land }
import ./samples
import ./view { View }
import ./wind_marks { arrows_at }

test "a north wind's arrow has its head at the bottom" {
  square = View { west: 0.0, south: -0.1, east: 0.2, north: 0.1 }
  north_wind = samples.square_flow(24, (_, _) => vec2(0.0, -9.0))
  expect arrow(arrows_at([vec2(300.0, 100.0)], north_wind, square, Land([]))[0], :pale)
    .text()
    .contains("L300 117.5L300 121M303.6 114L300 121L296.4 114'")
}

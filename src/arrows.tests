import ./samples

test "an arrow runs from upwind to downwind" {
  north_east_wind = samples.square_flow(20, (_, _) => vec2(-3.0, -4.0))
  arrow = through(north_east_wind, vec2(10.0, 10.0), 10.0) else panic("no arrow")
  expect (arrow[0] - vec2(13.0, 6.0)).length() < 0.001
  expect (arrow[arrow.size - 1] - vec2(7.0, 14.0)).length() < 0.001
}

test "no arrow runs into a blank or into an opposite wind" {
  beyond: Vec2<F64>? = each(none, vec2(-7.0, 0.0))
  flow = samples.square_flow(20, (east, _) => if east < 0.0 { vec2(7.0, 0.0) } else { beyond })
  expect through(flow, vec2(4.0, 10.0), 6.0) is not none
  expect through(flow, vec2(8.0, 10.0), 6.0) is none
}

test "sites are staggered" {
  expect sites(vec2(21.0, 15.0), 10.0).map(site => site.x) == [5.0, 15.0, 10.0, 20.0]
}

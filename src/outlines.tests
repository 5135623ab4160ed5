import vectors { vec2 }

test "a ring is cut on its closing side too, and a line has none" {
  corners: Corners = [vec2(0.0, 0.0), vec2(0.0, 8.0), vec2(20.0, 8.0)]
  line: Corners = [vec2(0.0, 0.0), vec2(0.0, 8.0), vec2(10.0, 8.0)]
  expect clipped(corners, 10.0, is_ring: false) == line
  expect clipped(corners, 10.0, is_ring: true) == [vec2(10.0, 4.0)] + line
  expect clipped(corners, 20.0, is_ring: each(false, true)) == corners
}

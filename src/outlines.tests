test "a ring is cut on its closing side too, and a line has none" {
  corners: Corners = [vec2(0.0, 0.0), vec2(0.0, 8.0), vec2(20.0, 8.0)]
  line: Corners = [vec2(0.0, 0.0), vec2(0.0, 8.0), vec2(10.0, 8.0)]
  expect clipped(corners, 10.0, is_ring: false) == line
  expect clipped(corners, 10.0, is_ring: true) == [vec2(10.0, 4.0)] + line
  expect clipped(corners, 20.0, is_ring: each(false, true)) == corners
}

test "thinning leaves a corner near each that it takes, unless the whole outline is that small" {
  line: Corners = List.filled_by(8, x => vec2(F64(x), 0.0))
  expect thinned(line, 1.0) == line
  expect thinned(line, 2.5) == [line[0], line[3], line[6]]
  expect thinned(line, 8.0).is_empty()
}

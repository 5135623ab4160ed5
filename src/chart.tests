import ./readback { number_between, translation }

test "ticks fall on round numbers" {
  expect ticks(33.0, 82.0) == [35.0, 40.0, 45.0, 50.0, 55.0, 60.0, 65.0, 70.0, 75.0, 80.0]
  expect ticks(-0.25, 0.35) == [-0.2, -0.1, 0.0, 0.1, 0.2, 0.3]
}

test "degrees are labeled as on a chart" {
  expect [-4.5, 0.0, 10.0].map(latitude_label) == ["4.5°S", "0°", "10°N"]
  expect [-30.0, 40.1, 180.0, 190.0].map(longitude_label) == ["30°W", "40.1°E", "180°", "170°W"]
}

test "only a long heading is shrunk" {
  expect fitting_size("North-east monsoon", 38.0) == 38.0
  expect fitting_size("a".repeat(100), 38.0) == 20.0
}

type Start = Int where 0 <= it < 1700

test "in any view, the border's labels are on the sheet, and clear of each other" (
  west: Start,
  south: Start,
) {
  (width, height) = (each(0.00101, 0.0019, 0.013, 0.4, 19.0), each(0.00101, 0.0029, 0.09))
  (lon, lat) = (F64(west) * 0.4001 - 360.0, F64(south) * 0.0999 - 85.0)
  area = View { west: lon, south: lat, east: lon + width, north: lat + height }
  picture = grid.filled_by(1, 1, (_, _) => paint.paper)
  svg = Sheet { title: "A", subtitle: "B", area, picture, marks: [], key: [] }.svg()

  // The groups are the headings, the map, the ticks and the key.
  groups = svg.split_text("<g transform=").list()[1..]
  map_left = translation(groups[1]).x
  var free_x = 0.0
  for tick in groups[2..groups.size - 1] {
    // Figures in the widest common serif fonts take a little under 9 units each.
    label = tick.cut_text("</text>").0.cut_last('>').1 else panic("no label")
    room = 8.9 * F64(label.char_count())
    x = map_left + translation(tick).x
    if tick.contains(`x="-14"`) {
      expect x - 14.0 - room >= 0.0
    } else {
      expect x - room / 2.0 >= free_x
      free_x = x + room / 2.0
    }
  }

  expect 0.0 < free_x <= number_between(svg, `viewBox="0 0 `, " ")
}

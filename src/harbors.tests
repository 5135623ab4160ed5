import ./readback { number_between }

const equator = View { west: 170.0, south: -1.0, east: 190.0, north: 1.0 }

fn drawn(feature: Feature) -> Text { lay_out([feature], equator).ink.xml() }

test "a harbor is named only if it's in view" {
  expect drawn(:harbor("A & B", Place { lat: 0.0, lon: 175.0 })).contains(">A &amp; B</text>")
  expect not drawn(:harbor("Lamu", Place { lat: 0.0, lon: 41.0 })).contains("Lamu")
}

test "a harbor just south of the map isn't named on it" {
  expect not drawn(:harbor("Kilwa", Place { lat: -1.1, lon: 175.0 })).contains("Kilwa")
}

test "a harbor at the top of the map has its name below it" {
  expect drawn(:harbor("Basra", Place { lat: 1.0, lon: 175.0 })).contains(`y="15"`)
}

test "on every side, a harbor is drawn just if it's in view, and its letters aren't cut off" {
  for twentieths in -24..=24 {
    for lon in [169.9, 170.0, 180.0, 190.0, 190.1] {
      lat = F64(twentieths) / 20.0
      svg = drawn(:harbor("Tanga", Place { lat, lon }))
      expect svg.contains("Tanga") == (lat.abs() <= 1.0 and 170.0 <= lon <= 190.0)
      if not svg.contains("Tanga") { continue }

      dot = number_between(svg, "translate({(lon - 170.0) * 60.0} ", ")")
      baseline = dot + number_between(svg, ` y="`, `"`)

      // The map is 120 high. Letters go 13 above their baseline, and 4 below.
      expect 13.0 <= baseline <= 116.0
    }
  }
}

test "a point with no name has a dot, and isn't reported" {
  feature = Feature.harbor(each("", " \u{a0}"), Place { lat: 0.0, lon: 175.0 })
  layer = lay_out(List.filled(50, feature), equator)
  expect layer.ink.text().count("<circle") == 50 and not layer.ink.text().contains("<text")
  expect layer.left_out.is_empty()
}

test "a harbor on both edges of the world is reported once, and only if neither dot is named" {
  world = View { west: -180.0, south: -3.5, east: 180.0, north: 3.5 }
  place = Place { lat: 0.0, lon: 180.0 }
  name = "a".repeat(100)
  expect lay_out([:harbor(name, place)], world).left_out == [Harbor { name, place }]

  layer = lay_out([:harbor("Taveuni", place), :harbor("", Place { lat: 0.0, lon: 175.0 })], world)
  expect layer.ink.text().count("<circle") == 3 and layer.ink.text().count("Taveuni") == 1
  expect layer.left_out.is_empty()
}

test "a wide character gets twice the room" {
  expect name_width(each("Lamu", "مسقط", "泉州")) == 54
}

import vectors { Vec2, vec2 }
import ./arrows
import ./globe { Place }
import ./readback

const equator = View { west: 170.0, south: -1.0, east: 190.0, north: 1.0 }

fn drawn(feature: Feature) -> Text { draw([feature], equator).into_text() }

test "a coast is drawn where it lies, however its longitudes are written" {
  lon = each(185.0, -175.0)
  outline: Outline = [Place { lat: 1.0, lon }, Place { lat: 0.0, lon: lon + 5.0 }]
  expect drawn(:shore(outline)).count("class='shore' d='M900 0L1200 60'") == 1
  expect drawn(:land([outline])).count("class='land' d='M900 0L1200 60Z'") == 1
}

// The corners of each ring of land that's drawn.
fn drawn_rings(svg: Str) -> List<List<Vec2<F64>>> {
  path = (svg.cut_text("class='land' d='M").1 else return []).cut_text("Z'").0
  path.split_text("ZM").map(readback.corners)
}

fn encloses(ring: [Vec2<F64>], point: Vec2<F64>) -> Bool {
  var is_inside = false
  for at, a in ring {
    b = ring[(at + 1) % ring.size]
    if (a.y > point.y) == (b.y > point.y) { continue }
    if point.x < a.x + (b.x - a.x) * (point.y - a.y) / (b.y - a.y) { is_inside = not is_inside }
  }

  is_inside
}

test "in any view, land covers just what it should, with numbers that a poster can be drawn from" (
  corners: [(i8, i8); 5],
) {
  span = each(0.002, 1.0, 40.0)
  area = View { west: 0.31, south: 0.17, east: 0.31 + span, north: 0.17 + span }
  outline = corners.map(((lat, lon)) => Place { lat: F64(lat) * 90.0 / 128.0, lon: F64(lon) })
  rings = drawn_rings(draw([:land([outline])], area).into_text())
  expect rings.all(ring => ring.all(corner => corner.length() < 10_000.0))

  given = project(outline, area, 0.0)
  for site in arrows.sites(area.extent(chart.map_side), 200.0) {
    // A saved corner is rounded, so a site on the very shore may fall on either side.
    is_land = rings.any(ring => encloses(ring, site))
    expect [vec2(-0.2, 0.0), vec2(0.2, 0.0), vec2(0.0, -0.2), vec2(0.0, 0.2), vec2(0.0, 0.0)].any(
      nudge => encloses(given, site + nudge) == is_land
    )
  }
}

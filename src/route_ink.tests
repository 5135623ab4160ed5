import ./clutter { Clutter }
import ./globe { Place }
import ./harbors
import ./readback
import ./routes { arrivals, equator, sailed }
import ./sailing { Trip }
import ./view { View }

fn drawn(trips: [Trip], taken: Clutter) -> Html {
  shown = arrivals(trips, equator)
  draw(shown, route_marks.place(shown, taken, []))
}

test "a voyage that's stopped both ways isn't drawn, and the others keep their numbers" {
  stopped = "A,,0,175\nA,,0,179\nA,,0.1,175\n"
  expect drawn(sailed(stopped, 270.0), Clutter(vec2(1200.0, 200.0))).text().is_empty()
  expect arrivals(sailed(stopped + "B,,0,175\nB,,0,179", 270.0), equator).map(route => route.number)
    == [2]
}

fn drawn_lines(stops: Str, area: View) -> Text {
  lines(arrivals(sailed(stops, 0.0), area)[0].stretches).into_text()
}

test "a route is cut at the map's edge, even in the closest view" {
  close = View { west: 180.0, south: -0.0005, east: 180.002, north: 0.0005 }
  expect drawn_lines("A,,0,100\nA,,0,-100", close).contains("d='M-2.5 300L1202.5 300'")
}

test "a route leaves a map of the whole world on one side, and comes back on the other" {
  world = View { west: -180.0, south: -3.0, east: 180.0, north: 3.0 }
  expect drawn_lines("A,,0,150\nA,,0,-150", world).contains("d='M-2.5 10L100 10M1100 10L1202.5 10'")
}

fn badge_centers(ink: Html) -> List<Vec2<F64>> {
  ink.text().split_text("class='number'").list()[1..].map(readback.translation)
}

test "voyages that share any line have their numbers on the map, apart and off a harbor" (
  west: u8,
  length: u8,
  south: u8,
) {
  (lon, lat) = (174.0 + F64(west) / 25.0, F64(south) / 127.5 - 1.0)
  stops =
    List.filled_by(5, at => "{at},,{lat},{lon}\n{at},,{lat},{lon + 0.01 + F64(length) / 100.0}\n")
  quay = harbors.lay_out([:harbor("Quay", Place { lat, lon })], equator)
  centers = badge_centers(drawn(sailed(stops.join(""), 0.0), quay.taken))
  expect centers.size == 5
  for at, center in centers {
    expect 9.9 < center.x < 1190.1 and 9.9 < center.y < 190.1
    expect quay.taken.under(center, vec2(19.8, 19.8)) == 0
    expect centers[..at].all(other => (other - center).max_abs_component() > 19.8)
  }
}

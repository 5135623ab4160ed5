import ./globe { Place }
import ./harbors
import ./readback
import ./readings { Reading, Season }
import ./voyages
import ./wind { Wind }

// A degree is 100 units.
const equator = View { west: 174.0, south: -1.0, east: 186.0, north: 1.0 }

// The wind is the same everywhere, and takes a dhow 200 km a day at full pace.
fn sailed(stops: Str, from: F64) -> List<Trip> {
  fleet = voyages.parse("voyage,harbor,lat,lon\n" + stops, []) catch e { panic("they're refused") }
  reading = Reading { place: Place { lat: 0.0, lon: 180.0 }, wind: Wind.blowing_from(from, 13.499) }
  sailing.trips(fleet, Season { name: "Any", readings: [reading] }, 20_000.0, 3.0)
}

fn empty_map() -> Clutter { Clutter(vec2(1200.0, 200.0)) }

test "days are counted outward, unless only the way home arrives" {
  (from, ways, days): (F64, List<Way>, List<F64>) = each(
    (270.0, [:out], [279.9, 459.7, 639.6, 819.5]),
    (90.0, [:home], [720.1, 540.3, 360.4, 180.5]),
    (0.0, [:out, :home], [279.9, 459.7, 639.6, 819.5]),
  )
  route = arrivals(sailed("A,,0,175\nA,,0,179\nA,,0,-177", from), equator)[0]
  expect route.ways == ways and route.day_ends == days.map(x => vec2(x, 100.0))
}

test "a voyage that's stopped both ways isn't drawn, and the others keep their numbers" {
  stopped = "A,,0,175\nA,,0,179\nA,,0.1,175\n"
  expect ink(sailed(stopped, 270.0), equator, empty_map(), []).text().is_empty()
  expect arrivals(sailed(stopped + "B,,0,175\nB,,0,179", 270.0), equator).map(route => route.number)
    == [2]
}

fn drawn_lines(stops: Str, area: View) -> Text {
  lines(arrivals(sailed(stops, 0.0), area)[0].stretches).into_text()
}

test "a route is cut at the map's edge, even in the closest view" {
  close = View { west: 180.0, south: -0.0005, east: 180.002, north: 0.0005 }
  expect drawn_lines("A,,0,100\nA,,0,-100", close).contains("d='M-2.5 300L1202.5 300'")
}

test "a route leaves a map of the whole world on one side, and comes back on the other" {
  world = View { west: -180.0, south: -3.0, east: 180.0, north: 3.0 }
  expect drawn_lines("A,,0,150\nA,,0,-150", world).contains("d='M-2.5 10L100 10M1100 10L1202.5 10'")
}

test "arrowheads point each way that arrives, however little of the line is in view" {
  (from, eastward): (F64, List<F64>) = each((270.0, [1.0]), (90.0, [-1.0]), (0.0, [1.0, -1.0]))
  (last_lon, parts) = each((174.01, 1), (175.0, 1), (190.0, 6))
  route = arrivals(sailed("A,,0,100\nA,,0,{last_lon}", from), equator)[0]
  var taken = empty_map()
  heads = place_heads(route.spots(), route.ways, edit taken)
  expect heads.size == parts * eastward.size
  for at, head in heads {
    expect head.heading.x.round_to(6) == eastward[at % eastward.size]
    expect head.point.y.is_near(equator.extent(1200.0).y / 2.0, 1e-6)
      and -2.5 < head.point.x < (last_lon - 174.0) * 100.0
  }
}

fn badge_centers(drawn: Html) -> List<Vec2<F64>> {
  drawn.text().split_text("class='number'").list()[1..].map(readback.translation)
}

test "voyages that share any line have their numbers on the map, apart and off a harbor" (
  west: u8,
  length: u8,
  south: u8,
) {
  (lon, lat) = (174.0 + F64(west) / 25.0, F64(south) / 127.5 - 1.0)
  stops =
    List.filled_by(5, at => "{at},,{lat},{lon}\n{at},,{lat},{lon + 0.01 + F64(length) / 100.0}\n")
  quay = harbors.lay_out([:harbor("Quay", Place { lat, lon })], equator)
  centers = badge_centers(ink(sailed(stops.join(""), 0.0), equator, quay.taken, []))
  expect centers.size == 5
  for at, center in centers {
    expect 9.9 < center.x < 1190.1 and 9.9 < center.y < 190.1
    expect quay.taken.under(center, vec2(19.8, 19.8)) == 0
    expect centers[..at].all(other => (other - center).max_abs_component() > 19.8)
  }
}

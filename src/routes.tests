import ./globe { Place }
import ./readings { Reading, Season }
import ./voyages
import ./wind { Wind }

// A degree is 100 units.
pub const equator = View { west: 174.0, south: -1.0, east: 186.0, north: 1.0 }

// The wind is the same everywhere, and takes a dhow 200 km a day at full pace.
pub fn sailed(stops: Str, from: F64) -> List<Trip> {
  fleet = voyages.parse("voyage,harbor,lat,lon\n" + stops, []) catch e { panic("they're refused") }
  reading = Reading { place: Place { lat: 0.0, lon: 180.0 }, wind: Wind.blowing_from(from, 13.499) }
  sailing.trips(fleet, Season { name: "Any", readings: [reading] }, 20_000.0, 3.0)
}

test "days are counted outward, unless only the way home arrives" {
  (from, ways, days): (F64, List<Way>, List<F64>) = each(
    (270.0, [:out], [279.9, 459.7, 639.6, 819.5]),
    (90.0, [:home], [720.1, 540.3, 360.4, 180.5]),
    (0.0, [:out, :home], [279.9, 459.7, 639.6, 819.5]),
  )
  route = arrivals(sailed("A,,0,175\nA,,0,179\nA,,0,-177", from), equator)[0]
  expect route.ways == ways and route.day_ends == days.map(x => vec2(x, 100.0))
}

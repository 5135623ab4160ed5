import vectors { Vec2, vec2 }
import ./samples { block, line }

const header = "voyage,harbor,lat,lon\n"

fn harbor(name: Str, lat: F64, lon: F64) -> Feature { :harbor(name, Place { lat, lon }) }

// Returns none if the rows are accepted.
fn refusal(rows: Str, features: [Feature]) -> Text? {
  _ = parse(header + rows, features) catch e { return "{e}" }
  none
}

test "voyages are grouped in the file's order, by names without the spaces around them" {
  rows = "B,,0,50\nA,,1,50\n,,,\n\u{a0}B ,\u{3000}Lamu,,\nb,,0,0\nA, , 2 , 5e1\nb,,85,0\nB,,0,50\n"
  found = parse(header + rows, [harbor(" Lamu\u{a0}", -2.0, 41.0)])
  expect found.map(voyage => "{voyage.name} {voyage.legs.size}") == ["B 2", "A 1", "b 1"]
  expect found[0].legs.map(leg => (leg.start.lon, leg.end.lon)) == [(50.0, 41.0), (41.0, 50.0)]
}

test "columns may come in any order, with others among them" {
  found = parse("\u{feff}lon,note,lat, harbor,voyage\r\n50,x,0,,A\r\n51,,1,,A\r\n", [])
  expect found == parse(header + "A,,0,50\nA,,1,51", [])
}

test "a bad stop is refused, by voyage and row" {
  (stop, reason) = each(
    ("Lamu,1,50", "a stop can't have both a harbor and coordinates"),
    ("Lamu,,50", "a stop can't have both a harbor and coordinates"),
    (",,", "a stop needs a harbor or coordinates"),
    (",1,", "lat and lon must both be numbers"),
    (",1N,50", "lat and lon must both be numbers"),
    ("lamu,,", `no harbor is called "lamu"`),
    ("Sur,,", `2 harbors are called "Sur"`),
    ("Pole,,", "the stop is beyond 85° north or south"),
    (",-85.01,50", "the stop is beyond 85° north or south"),
    (",91,50", "lat must be -85 to 85 degrees"),
    (",1,361", "lon must be -360 to 360 degrees"),
    ("Lamu,,", "the stop is at the same place as row 2's"),
    (",-2,-319", "the stop is at the same place as row 2's"),
    (",9,-139", "the stop is 180° of longitude from row 2's"),
  )
  harbors = [
    harbor("Lamu", -2.0, 41.0),
    harbor("Sur", 22.0, 59.0),
    harbor("Sur ", 33.0, 35.0),
    harbor("Pole", 86.0, 0.0),
  ]
  expect refusal("A,,-2,41\nB,,0,0\n\nB,,1,1\nA,{stop}\n", harbors)
    == "voyage \"A\", row 6: {reason}"
}

test "a voyage needs a name and two stops" {
  expect refusal("A,,0,0\nB,,0,0\nA,,1,1", [])
    == `voyage "B", row 3: a voyage needs two stops or more`
  expect refusal("A,,0,0\n ,,1,1", []) == `voyage "", row 3: a voyage's name can't be blank`
}

const on_land = `voyage "A", row 3: the leg from row 2 lies on land`
const over_shore = `voyage "A", row 3: the leg from row 2 crosses a shore line`

test "a leg is refused on land, however narrow, but not in a lake" {
  rows = "A,,0,55\nA,,0,50"
  (mainland, lake) = (block(40.0, -9.0, 60.0, 9.0), block(49.0, -1.0, 56.0, 1.0))
  expect refusal(rows, [:land([block(54.02, -1.0, each(54.025, 54.02), 1.0)])]) == on_land
  expect refusal(rows, [:land([mainland])]) == on_land
  expect refusal(rows, [:land([mainland, lake])]) is none
  expect refusal(rows, [:land([mainland, lake]), :land([block(52.0, -0.1, 53.0, 0.1)])]) == on_land
}

test "a leg can't slip through a shore's corner, or between polygons that share an edge" {
  expect refusal("A,,0,55\nA,,0,50", [:shore(line([(52.0, 1.0), (53.0, 0.0), (52.0, -1.0)]))])
    == over_shore
  halves: List<Feature> = [
    :land([block(170.0, 0.0, 180.0, 9.0)]),
    :land([block(-180.0, 0.0, -170.0, 9.0)]),
  ]
  expect refusal("A,,-1,180\nA,,10,180", halves) == on_land
}

test "a leg over the date line meets the land there, and not that on the long way round" {
  rows = each("A,,0,175\nA,,0,-175", "A,,0,185\nA,,0,-185")
  west = each(177.0, -183.0, -178.0, 182.0)
  expect refusal(rows, [:land([block(west, -1.0, west + 1.0, 1.0)])]) == on_land
  expect refusal(rows, [:land([block(-170.0, -1.0, 170.0, 1.0)])]) is none
}

test "just the 30 km next to a stop that's given as a harbor are exempt" {
  // The leg is long and far north, where a share of it on the map isn't that share of its length.
  (km, is_exempt) = each((29.9, true), (30.1, false))
  outline = block(9.0, 59.0, 11.0, 60.0 + km / 111.195)
  (obstacle, reason): (Feature, Text) =
    each((:land([outline]), on_land), (:shore(outline), over_shore))
  features = [obstacle, harbor("Inland", 60.0, 10.0)]
  found = refusal(each("A,Inland,,\nA,,84,10", "A,,84,10\nA,Inland,,"), features)
  expect if is_exempt { found is none } else { found == reason }
  expect refusal("A,,60,10\nA,,84,10", features) == reason
}

test "two harbors' exemptions can cover a leg, and neither carries over to the next" {
  features = [
    Feature.land([block(0.0, -1.0, 9.0, 1.0)]),
    harbor("P", 0.0, 1.0),
    harbor("Q", 0.0, 1.53),
    harbor("R", 0.0, 1.55),
  ]
  expect refusal("A,P,,\nA,Q,,", features) is none
  expect refusal("A,P,,\nA,R,,", features) == on_land
  expect refusal("A,,0,1.2\nA,,0,1.1\nA,P,,", features) == on_land
}

fn charted(place: Place) -> Vec2<F64> {
  vec2(place.lon, (45.0 + place.lat / 2.0).to_radians().tan().ln().to_degrees())
}

// How far inside a triangle a point is on the map, which is negative if it's outside.
fn depth_in(corners: [Vec2<F64>], point: Vec2<F64>) -> F64 {
  var nearest = F64.infinity(), lefts = 0
  for at, a in corners {
    side = corners[(at + 1) % 3] - a
    foot = a + side * ((point - a).dot(side) / max(side.length_squared(), 1e-9)).clamp(0.0, 1.0)
    nearest = min(nearest, (point - foot).length())
    lefts += side.cross(point - a).sign().to_int_clamped()
  }

  if lefts.abs() == 3 { nearest } else { -nearest }
}

test "a leg is refused just if a walk along it on the map comes to land" (spots: [(i8, i8); 5]) {
  places = spots.map(((lon, lat)) => Place { lat: F64(lat) * 0.625, lon: F64(lon) * 0.625 })
  if places[0] == places[1] { return }
  rows = places[..2].map(place => "A,,{place.lat},{place.lon}\n").join("")
  points = places.map(charted)
  depths =
    List.filled_by(2001, at => depth_in(points[2..], points[0].mix(points[1], F64(at) / 2000.0)))
  stride = (points[1] - points[0]).length() / 2000.0
  if refusal(rows, [:land([copy places[2..]])]) is some(reason) {
    expect reason == on_land and depths.any(depth => depth > -stride)
  } else {
    expect depths.all(depth => depth < 0.0)
  }
}

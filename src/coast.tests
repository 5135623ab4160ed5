const ring = "[[40,0],[50,0],[50,10]]"

const corners: Outline = [
  Place { lat: 0.0, lon: 40.0 },
  Place { lat: 0.0, lon: 50.0 },
  Place { lat: 10.0, lon: 50.0 },
]

fn geometry(kind: Str, coordinates: Str) -> Text {
  "\{\"type\":\"{kind}\",\"coordinates\":{coordinates}}"
}

test "polygons are land, and lines are shores" {
  expect parse(geometry("Polygon", "[{ring},{ring}]")) == [:land([corners, corners])]
  expect parse(geometry("MultiPolygon", "[[{ring}],[{ring}]]"))
    == [:land([corners]), :land([corners])]
  expect parse(geometry("LineString", ring)) == [:shore(corners)]
  expect parse(geometry("MultiLineString", "[{ring}]")) == [:shore(corners)]
}

test "a point is a harbor, with its feature's name" {
  text = `{"type":"FeatureCollection","features":[{"type":"Feature","geometry":null},`
    + `{"type":"Feature","properties":{"name":"Lamu"},`
    + `"geometry":{"type":"Point","coordinates":[40.9,-2.3,0]}}]}`
  expect parse(text) == [:harbor("Lamu", Place { lat: -2.3, lon: 40.9 })]
}

test "each of several points is a harbor, even with no name" {
  text = `{"type":"Feature","properties":null,"geometry":` + geometry("MultiPoint", ring) + "}"
  expect parse(text) == corners.map(place => Feature.harbor("", place))
}

test "a mistake is refused, with where it is" {
  expect parse(geometry("LineString", "[[40,0],[50,95]]")) fails json.Error {
    path: "coordinates[1]",
    ..,
  }

  expect parse(geometry("Polygon", "[[[40,0]]]")) fails json.Error { path: "coordinates[0]", .. }
  expect parse(geometry("Point", "[361,0]")) fails json.Error { path: "coordinates", .. }
  expect parse(geometry("Circle", "[]")) fails json.Error { path: "type", .. }
}

test "deep nesting is refused before it can use up the stack" {
  text = `{"type":"GeometryCollection","geometries":[`.repeat(50_000) + "]}".repeat(50_000)
  expect parse(text) fails json.Error { .. }
}

// Each geometry that has edges, as its type, what's written round an outline, and whether it
// closes.
table Shape  | kind: Str         | before: Str          | after: Str | is_ring: Bool {
  line       | "LineString"      | ""                   | ""         | false
  later_line | "MultiLineString" | "[{ring},"           | "]"        | false
  island     | "Polygon"         | "["                  | "]"        | true
  lake       | "Polygon"         | "[{ring},"           | "]"        | true
  later_lake | "MultiPolygon"    | "[[{ring}],[{ring}," | "]]"       | true
}

// These are in hundredths of a degree, so that the test's own arithmetic is exact.
fn is_accepted(shape: Shape, points: [(Int, Int)]) -> Bool {
  written = points.map(((lon, lat)) => "[{F64(lon) / 100.0},{F64(lat) / 100.0}]").join(",")
  _ = parse(geometry(shape.kind, "{shape.before}[{written}]{shape.after}")) catch e {
    expect "{e}".ends_with("write longitudes on past 180, or add a corner")
    return false
  }

  true
}

type Step = Int where -4 <= it <= 4
type Nudge = Int where -1 <= it <= 1
type Zone = Int where 0 <= it <= 6

test "a coast is refused just if one of its edges could go either way round the world" (
  steps: [(Step, Nudge, Zone); 4],
  shift: i8,
) {
  shape = each(Shape.all)
  points = steps.map(((step, nudge, zone)) => {
    (6000 * step + nudge + Int(shift), [0, 8499, -8499, 8500, -8500, 9000, -9000][zone])
  })

  var has_one_reading = true
  for at in 0..if shape.is_ring { 4 } else { 3 } {
    ((lon, lat), (next_lon, next_lat)) = (points[at], points[(at + 1) % 4])
    is_at_a_pole = lat.abs() >= 8500 and next_lat.abs() >= 8500 and lat.sign() == next_lat.sign()
    if (lon - next_lon).abs() > 18_000 and not is_at_a_pole { has_one_reading = false }
  }

  expect is_accepted(shape, points) == has_one_reading
}

test "an edge of exactly 180 degrees is accepted wherever it starts, and a longer one isn't" {
  for west in -36_000..18_000 by 7 {
    expect is_accepted(:line, [(west, 0), (west + 18_000, 0), (west, 0)])
    expect not is_accepted(:line, [(west, 0), (west + 18_001, 0)])
  }
}

test "the edge that closes a ring counts, though it isn't written" {
  shape = each(Shape.all)
  expect is_accepted(shape, [(-10_000, 0), (0, 500), (10_000, 0)]) == not shape.is_ring
}

test "a long edge is accepted only if both ends are 85 degrees or more toward the same pole" {
  (lat, other, is_allowed) =
    each((8500, 8500, true), (8500, 9000, true), (8499, 9000, false), (9000, -9000, false))
  (north, east) = (each(1, -1), each(18_000, -18_000))
  expect is_accepted(:line, [(east, north * lat), (-east, north * other)]) == is_allowed
  expect is_accepted(:line, [(east, north * other), (-east, north * lat)]) == is_allowed
}

test "harbors may be any distance apart" {
  expect parse(geometry("MultiPoint", "[[179,0],[-179,0]]")).size == 2
}

// `name` is JSON.
fn named(name: Str, shape: Str) -> Text {
  `{"type":"Feature","properties":{"name":` + name + `},"geometry":` + shape + "}"
}

const dots = [
  geometry("Point", "[40,0]"),
  geometry("MultiPoint", "[[40,0]]"),
  `{"type":"GeometryCollection","geometries":[` + geometry("Point", "[40,0]") + "]}",
]

test "whatever a point's name is, it's kept or refused, unless it's null" (sample: json.Sample) {
  tree = sample.tree()
  name = tree.root()
  features = parse(named(name.json(), dots[each(0..3)])) catch e {
    expect e.path == "properties.name"
    expect name.has_value() and name.as_text() is none and name.as_int() is none
    return
  }

  [:harbor(kept, _)] = features else panic("there's one harbor")
  match name.value() {
    :null => expect kept == ""
    :text(text) => expect kept == text
    :number(number) => expect kept.to_float() == number.to_float() and not kept.has('.')
    else => panic("the name {name.json()} was dropped")
  }
}

test "a whole number is its digits, however it's written" (number: Int, zeros: u8) {
  digits = if number == 0 { "0" } else { "{number}" + "0".repeat(zeros) }
  written = each(digits, "{digits}.00", "{number}e{zeros}", "{number}.0E+{zeros}")
  expect parse(named(written, dots[0])) == [:harbor(digits, corners[0])]
}

test "a number that isn't whole is refused, however nearly it is, and so is an endless one" {
  name = each("7.5", "75e-1", "1e-400", "7.00000000000000000001", "1e999999999999")
  expect parse(named(name, dots[0])) fails json.Error { path: "properties.name", .. }
}

test "the names of land and shores are ignored, whatever they are" (sample: json.Sample) {
  shape = each(geometry("Polygon", "[{ring}]"), geometry("LineString", ring))
  tree = sample.tree()
  expect parse(named(tree.root().json(), shape)) == parse(shape)
}

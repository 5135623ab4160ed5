const ring = "[[40,0],[50,0],[50,10]]"

const corners: Outline = [
  Place { lat: 0.0, lon: 40.0 },
  Place { lat: 0.0, lon: 50.0 },
  Place { lat: 10.0, lon: 50.0 },
]

fn geometry(kind: Str, coordinates: Str) -> Text {
  "\{\"type\":\"{kind}\",\"coordinates\":{coordinates}}"
}

test "polygons are land, and lines are shores" {
  expect parse(geometry("Polygon", "[{ring},{ring}]")) == [:land([corners, corners])]
  expect parse(geometry("MultiPolygon", "[[{ring}],[{ring}]]"))
    == [:land([corners]), :land([corners])]
  expect parse(geometry("LineString", ring)) == [:shore(corners)]
  expect parse(geometry("MultiLineString", "[{ring}]")) == [:shore(corners)]
}

test "a point is a harbor, with its feature's name" {
  text = `{"type":"FeatureCollection","features":[{"type":"Feature","geometry":null},`
    + `{"type":"Feature","properties":{"name":"Lamu"},`
    + `"geometry":{"type":"Point","coordinates":[40.9,-2.3,0]}}]}`
  expect parse(text) == [:harbor("Lamu", Place { lat: -2.3, lon: 40.9 })]
}

test "each of several points is a harbor, even with no name" {
  text = `{"type":"Feature","properties":null,"geometry":` + geometry("MultiPoint", ring) + "}"
  expect parse(text) == corners.map(place => Feature.harbor("", place))
}

test "a mistake is refused, with where it is" {
  expect parse(geometry("LineString", "[[40,0],[50,95]]")) fails json.Error {
    path: "coordinates[1]",
    ..,
  }

  expect parse(geometry("Polygon", "[[[40,0]]]")) fails json.Error { path: "coordinates[0]", .. }
  expect parse(geometry("Point", "[361,0]")) fails json.Error { path: "coordinates", .. }
  expect parse(geometry("Circle", "[]")) fails json.Error { path: "type", .. }
}

test "deep nesting is refused before it can use up the stack" {
  text = `{"type":"GeometryCollection","geometries":[`.repeat(50_000) + "]}".repeat(50_000)
  expect parse(text) fails json.Error { .. }
}

// Reads the curator's coast outlines from GeoJSON (RFC 7946).
import json
import ./globe { Latitude, Longitude, Place }
import ./view

pub type Outline = List<Place>

pub type Feature =
  | land(rings: List<Outline>)  // The first ring is the shore, and any others are lakes.
  | shore(Outline)
  | harbor(name: Text, place: Place)

fn read_place(position: json.Node) -> Place {
  lon = Longitude.of(position.item(0).float())
    else fail position.error("must have a longitude from -360 to 360 degrees")
  lat = Latitude.of(position.item(1).float())
    else fail position.error("must have a latitude from -90 to 90 degrees")
  Place { lat, lon }
}

// An edge by a pole, such as Antarctica's last, is off every map whichever way it goes.
fn could_go_either_way(from: Place, to: Place) -> Bool {
  is_at_a_pole = min(from.lat, to.lat) >= view.max_lat or max(from.lat, to.lat) <= -view.max_lat

  // A rounding error mustn't take exactly 180 degrees over the limit.
  (to.lon - from.lon).abs().round_to(12) > 180.0 and not is_at_a_pole
}

fn read_outline(positions: json.Node, is_ring: Bool) -> Outline {
  corners = positions.list(min_items: if is_ring { 3 } else { 2 }, read_place)
  edge_count = if is_ring { corners.size } else { corners.size - 1 }
  for at in 0..edge_count {
    (from, to) = (corners[at], corners[(at + 1) % corners.size])
    if could_go_either_way(from, to) {
      advice: Literal = "write longitudes on past 180, or add a corner"
      fail positions.error(
        "has an edge from longitude {from.lon} to {to.lon}, which are over 180° apart: {advice}"
      )
    }
  }

  corners
}

fn read_shore(line: json.Node) -> Feature { :shore(read_outline(line, is_ring: false)) }

fn read_land(polygon: json.Node) -> Feature {
  :land(polygon.list(ring => read_outline(ring, is_ring: true)))
}

// The exact digits of a JSON number, or none if it isn't whole. 700, 700.0 and 7e2 are all "700".
fn whole_digits(number: Str) -> Text? {
  shortest = json.normalize(number)
  (mantissa, exponent) = shortest.cut('e')
  (whole, decimals) = mantissa.cut('.')
  fraction = decimals else ""
  zeros = try Size.of((try (exponent else "0").to_int()) - fraction.size)
  whole + fraction + "0".repeat(zeros)
}

fn read_name(given: json.Node?) -> Text {
  name = given else return ""
  text: Text? = match name.value() {
    :missing | :null => ""
    :text(words) => words

    // A few bytes of exponent could otherwise stand for gigabytes of digits.
    :number(_) if name.as_float() is none => fail name.error("is too large a number")
    :number(number) => whole_digits(number)
    :bool(_) | :list(_) | :object(_) | :raw => none
  }

  text else fail name.error("must be text or a whole number")
}

// A point is a harbor, with the name of the feature that it's in, if any. Nothing else reads that.
fn read_features(object: json.Node, name: json.Node?) -> List<Feature> {
  coordinates = object.at("coordinates")
  match object.at("type").text() {
    "FeatureCollection" => read_each(object.at("features"), name)
    "GeometryCollection" => read_each(object.at("geometries"), name)
    "Feature" if not object.at("geometry").has_value() => []
    "Feature" => read_features(object.at("geometry"), object.at("properties").at("name"))
    "Polygon" => [read_land(coordinates)]
    "MultiPolygon" => coordinates.list(read_land)
    "LineString" => [read_shore(coordinates)]
    "MultiLineString" => coordinates.list(read_shore)
    "Point" => [:harbor(read_name(name), read_place(coordinates))]
    "MultiPoint" => coordinates.list(point => Feature.harbor(read_name(name), read_place(point)))
    else => fail object.at("type").error("isn't a GeoJSON type")
  }
}

fn read_each(objects: json.Node, name: json.Node?) -> List<Feature> {
  var features = List<Feature>()
  for object in objects.items() { features.append(read_features(object, name)) }
  features
}

pub fn parse(text: Str) -> List<Feature> { read_features(json.parse(text).root(), none) }

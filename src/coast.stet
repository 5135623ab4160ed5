// Reads the curator's coast outlines from GeoJSON (RFC 7946).
import json
import ./globe { Latitude, Longitude, Place }

pub type Outline = List<Place>

pub type Feature =
  | land(rings: List<Outline>)  // The first ring is the shore, and any others are lakes.
  | shore(Outline)
  | harbor(name: Text, place: Place)

fn read_place(position: json.Node) -> Place {
  lon = Longitude.of(position.item(0).float())
    else fail position.error("must have a longitude from -360 to 360 degrees")
  lat = Latitude.of(position.item(1).float())
    else fail position.error("must have a latitude from -90 to 90 degrees")
  Place { lat, lon }
}

fn read_shore(line: json.Node) -> Feature { :shore(line.list(min_items: 2, read_place)) }

fn read_land(polygon: json.Node) -> Feature {
  :land(polygon.list(ring => ring.list(min_items: 3, read_place)))
}

// A point is a harbor, with the name of the feature that it's in.
fn read_features(object: json.Node, name: Str) -> List<Feature> {
  coordinates = object.at("coordinates")
  match object.at("type").text() {
    "FeatureCollection" => read_each(object.at("features"), name)
    "GeometryCollection" => read_each(object.at("geometries"), name)
    "Feature" if not object.at("geometry").has_value() => []
    "Feature" =>
      read_features(object.at("geometry"), object.at("properties").at("name").as_text() else "")
    "Polygon" => [read_land(coordinates)]
    "MultiPolygon" => coordinates.list(read_land)
    "LineString" => [read_shore(coordinates)]
    "MultiLineString" => coordinates.list(read_shore)
    "Point" => [:harbor(name, read_place(coordinates))]
    "MultiPoint" => coordinates.list(point => Feature.harbor(name, read_place(point)))
    else => fail object.at("type").error("isn't a GeoJSON type")
  }
}

fn read_each(objects: json.Node, name: Str) -> List<Feature> {
  var features = List<Feature>()
  for object in objects.items() { features.append(read_features(object, name)) }
  features
}

pub fn parse(text: Str) -> List<Feature> { read_features(json.parse(text).root(), "") }

// Reads the curator's voyages from CSV, and refuses any that a dhow couldn't follow.
import csv
import unicode
import ./coast { Feature }
import ./globe { Latitude, Longitude, Place }
import ./land { Land }
import ./legs { Leg }
import ./view

// Coasts are rough, so this much of a leg next to a harbor may be on land.
const harbor_km = 30.0

// Only this module can make one, so each has passed its checks.
pub type Voyage { pub readonly name: Text, pub readonly legs: List<Leg> }

pub fn Voyage.km(self) -> F64 { @legs.sum(leg => leg.km) }

// `row` is the number that a spreadsheet shows.
pub data Refusal { voyage: Text, row: Size, reason: Text }

pub Refusal is Shown {
  fn text(self) -> Text { "voyage \"{@voyage}\", row {@row}: {@reason}" }
}

// The numbers are read as text, so that a bad one's refusal can name its voyage.
data Cells { voyage: Text, harbor: Text, lat: Text, lon: Text }
Cells is csv.Csv

data Row { number: Size, cells: Cells }

// The places of the harbors that have each name.
type Harbors = Map<Text, List<Place>>

fn Row.voyage(self) -> Str { unicode.trim(@cells.voyage) }
fn Row.harbor(self) -> Str { unicode.trim(@cells.harbor) }
fn Row.is_harbor(self) -> Bool { not @harbor().is_empty() }

fn Row.refusal(self, reason: Str) -> Refusal { Refusal { voyage: @voyage(), row: @number, reason } }

fn Row.find_harbor(self, harbors: Harbors) -> Place {
  places = harbors.get(@harbor()) else fail @refusal("no harbor is called \"{@harbor()}\"")
  [place] = places else fail @refusal("{places.size} harbors are called \"{@harbor()}\"")
  place
}

fn Row.coordinates(self) -> Place {
  (some(lat), some(lon)) = (@cells.lat.to_float(), @cells.lon.to_float())
    else fail @refusal("lat and lon must both be numbers")
  Place {
    lat: Latitude.of(lat) else fail @refusal("lat must be -85 to 85 degrees"),
    lon: Longitude.of(lon) else fail @refusal("lon must be -360 to 360 degrees"),
  }
}

fn Row.place(self, harbors: Harbors) -> Place {
  has_coordinates = not (@cells.lat.is_empty() and @cells.lon.is_empty())
  place = match (@is_harbor(), has_coordinates) {
    (true, false) => @find_harbor(harbors)
    (false, true) => @coordinates()
    (true, true) => fail @refusal("a stop can't have both a harbor and coordinates")
    (false, false) => fail @refusal("a stop needs a harbor or coordinates")
  }

  if place.lat.abs() > view.max_lat { fail @refusal("the stop is beyond 85° north or south") }
  place
}

// The part of a leg that has to be on water, or none if it's all next to a harbor.
fn offshore(leg: Leg, from: Row, to: Row) -> Leg? {
  first = if from.is_harbor() { harbor_km / leg.km } else { 0.0 }
  last = if to.is_harbor() { 1.0 - harbor_km / leg.km } else { 1.0 }
  if first < last { leg.part(first, last) } else { none }
}

fn obstruction(leg: Leg, ground: Land) -> Text? {
  line = [leg.start, leg.end]

  // A line that meets no edge is either all on land or all on water.
  if ground.edge_meets(line) or ground.covers(leg.start) { return "lies on land" }
  if ground.shore_meets(line) { return "crosses a shore line" }
  none
}

fn read_leg(from: Row, to: Row, harbors: Harbors, ground: Land) -> Leg {
  (start, end) = (from.place(harbors), to.place(harbors))
  leg = Leg(start, end) catch e {
    fail to.refusal(match e {
      :same_place => "the stop is at the same place as row {from.number}'s"
      :opposite_longitudes => "the stop is 180° of longitude from row {from.number}'s"
    })
  }

  if offshore(leg, from, to) is some(part) and obstruction(part, ground) is some(fault) {
    fail to.refusal("the leg from row {from.number} {fault}")
  }

  leg
}

fn read_voyage(rows: [Row], harbors: Harbors, ground: Land) -> Voyage {
  if rows.size < 2 { fail rows[0].refusal("a voyage needs two stops or more") }

  var legs = List<Leg>()
  for at in 1..rows.size { legs.push(read_leg(rows[at - 1], rows[at], harbors, ground)) }
  Voyage { name: rows[0].voyage(), legs }
}

fn rows_by_voyage(text: Str) -> Map<Text, List<Row>> {
  var by_voyage = Map<Text, List<Row>>(), reader = csv.named_reader(text, ',')
  while reader.next() {
    if reader.row.all(cell => cell.is_blank()) { continue }
    cells = reader.decode<Cells>(csv.RecordOptions { trim_cells: true })
    row = Row { number: reader.row_number, cells }
    if row.voyage().is_empty() { fail row.refusal("a voyage's name can't be blank") }
    by_voyage.get_or_insert(row.voyage(), []).push(row)
  }

  by_voyage
}

// Returns the voyages in the order that the file first names them.
pub fn parse(text: Str, features: [Feature]) -> List<Voyage> {
  var harbors: Harbors = Map()
  for feature in features {
    if feature is :harbor(name, place) { harbors.get_or_insert(unicode.trim(name), []).push(place) }
  }

  ground = Land(features)
  var voyages = List<Voyage>()
  for _, rows in rows_by_voyage(text) { voyages.push(read_voyage(rows, harbors, ground)) }
  voyages
}

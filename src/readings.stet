// Reads the curator's wind readings from CSV.
import csv
import unicode
import ./globe { Latitude, Longitude, Place }
import ./wind { Bearing, Knots, Wind }

pub data Reading { place: Place, wind: Wind }
pub data Season { name: Text, readings: List<Reading> }

type SeasonName = Text where not it.is_blank(), "can't be blank"
data Row { season: SeasonName, lat: Latitude, lon: Longitude, from: Bearing, knots: Knots }
Row is csv.Csv

// Returns the seasons in the order that the file first names them.
pub fn parse(text: Str) -> List<Season> {
  var by_season = Map<Text, List<Reading>>()
  for row in csv.decode<Row>(text, ',', csv.RecordOptions { trim_cells: true }) {
    place = Place { lat: row.lat, lon: row.lon }
    reading = Reading { place, wind: Wind.blowing_from(row.from, row.knots) }
    by_season.get_or_insert(unicode.trim(row.season), []).push(reading)
  }

  by_season.map((name, readings) => Season { name, readings })
}

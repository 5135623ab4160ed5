// Puts the voyages' results into words.
import printf
import ./readings { Season }
import ./sailing { Passage, Trip }
import ./voyages { Voyage }

pub fn distance(km: F64) -> Text { "{km.to_fixed(0).with_commas()} km" }

fn outcome(passage: Passage) -> Text {
  if passage.stopped_by is some(hindrance) {
    "stopped by {hindrance.name} after {distance(passage.km)}"
  } else {
    "in {passage.days().to_fixed(1).with_commas()} days"
  }
}

pub fn results(trip: Trip) -> Text { "out {outcome(trip.out)}, home {outcome(trip.home)}" }

// The lines to print. The names in them are the curator's, and mustn't control the terminal.
pub fn lines(fleet: [Voyage], seasons: [Season], trips_by_season: [List<Trip>]) -> List<Text> {
  var written = List<Text>()
  for at, voyage in fleet {
    written.push("{voyage.name}: {distance(voyage.km())}")
    for season_at, season in seasons {
      written.push("  {season.name}: {results(trips_by_season[season_at][at])}")
    }
  }

  written.map(line => printf.replace_control_chars(line))
}

// Sets aside the readings that can't reach a view, for --nearby.
import ./blend { ReachKm }
import ./globe { Place }
import ./readings { Season }
import ./view { View }

// In Earth radii, so under a micrometer. Without it, rounding could lose a reading that's exactly
// its reach from the view.
const rounding_room = 1e-13

fn reaches(place: Place, area: View, reach: ReachKm) -> Bool {
  gap = (place.position() - area.nearest_to(place).position()).length()
  gap <= globe.chord(reach) + rounding_room
}

// The same seasons, each with just the readings that are within reach of some place in the view.
pub fn keep(seasons: [Season], area: View, reach: ReachKm) -> List<Season> uses nothing {
  seasons.map(season => Season {
    name: season.name,
    readings: season.readings.filter(reading => reaches(reading.place, area, reach)),
  })
}

// Sets aside the readings that can't reach a view, for --nearby.
import ./blend { ReachKm }
import ./globe
import ./readings { Reading, Season }
import ./view { View }

// Without this, rounding could lose a reading that's exactly its reach from the view. It's added to
// a squared distance, and lengthens even the shortest reach by under half a millimeter.
const rounding_room = 2e-14

fn reaches(reading: Reading, area: View, reach: ReachKm) -> Bool {
  // No reading is lost that the blend would use at the view's nearest place.
  claim result
    or not blend.is_within(
      blend.Station { position: reading.place.position(), wind: reading.wind },
      globe.chord(reach),
      area.nearest_to(reading.place).position(),
    )

  gap = reading.place.position() - area.nearest_to(reading.place).position()
  limit = globe.chord(reach)
  gap.length_squared() <= limit * limit + rounding_room
}

// The same seasons, each with just the readings that are within reach of some place in the view.
pub fn keep(seasons: [Season], area: View, reach: ReachKm) -> List<Season> uses nothing {
  claim result.size == seasons.size
  claim every at, season in seasons {
    result[at].name == season.name
      and identical(
        result[at].readings,
        season.readings.filter(reading => reaches(reading, area, reach)),
      )
  }

  seasons.map(season => Season {
    name: season.name,
    readings: season.readings.filter(reading => reaches(reading, area, reach)),
  })
}

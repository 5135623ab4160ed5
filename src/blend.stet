// Fills in the wind between readings, as a weighted mean of the vectors that are within reach.
import vectors { Vec3 }
import ./globe
import ./lengths
import ./readings { Reading }
import ./wind { Wind }

// How far a reading's influence goes. Nothing on Earth is much over 20,000 km from anything else.
pub type ReachKm = F64 where 1.0 <= it <= 20_000.0, "must be 1 to 20000 km"

// The weight of a reading at its own place. Weights are whole numbers so that the mean is exact.
const full_weight = 1 << 40
type Weight = Int where 0 <= it <= full_weight

pub data Station { position: Vec3<F64>, wind: Wind }

// One season's readings. `reach` is a straight distance between positions.
pub data Survey { stations: List<Station>, reach: F64 }

// `support` is the readings' total weight: 1 or more at a reading, and near 0 where reach runs out.
pub data Estimate { wind: Wind, support: F32 }

pub fn Survey.new(readings: [Reading], reach: ReachKm) -> Survey {
  claim identical(result.reach, globe.chord(reach))

  // No reading is dropped, moved or altered.
  claim result.stations.size == readings.size
  claim every at, reading in readings {
    identical(result.stations[at].position, reading.place.position())
      and result.stations[at].wind == reading.wind
  }

  stations = readings.map(each => Station { position: each.place.position(), wind: each.wind })
  Survey { stations, reach: globe.chord(reach) }
}

pub spec fn is_within(station: Station, reach: F64, point: Vec3<F64>) -> Bool {
  (station.position - point).length_squared() <= reach * reach
}

// Inverse-square weighting, by the square of the distance as a share of the reach. It tapers to
// nothing so that no seam shows where a reading goes out of reach, and it's rounded off at the
// center so that the strokes don't kink around each reading.
fn falloff(share_squared: F64) -> F64 {
  rounding = 0.03
  taper = 1.0 - share_squared
  taper * taper * rounding / (share_squared + rounding)
}

fn weight(station: Station, reach: F64, point: Vec3<F64>) -> Weight {
  claim (result > 0) == is_within(station, reach, point)

  distance_squared = (station.position - point).length_squared()
  if not (distance_squared <= reach * reach) { return 0 }

  // A reading at the very edge of its reach still counts.
  (falloff(distance_squared / (reach * reach)) * F64(full_weight)).to_int_clamped(1, full_weight)
}

pub spec fn Survey.is_at_most(self, limit: Int) -> Bool {
  every station in @stations { station.wind.is_at_most(limit) }
}

// Returns none where no reading is within reach.
pub fn Survey.estimate(self, point: Vec3<F64>) -> Estimate? {
  claim (result is none) == every station in @stations { not is_within(station, @reach, point) }

  // Each component is the weighted mean of the readings' own.
  claim if result is some(found) {
    found.wind.east
      == @stations.sum(s => weight(s, @reach, point) * s.wind.east)
        / @stations.sum(s => weight(s, @reach, point))
  }

  claim if result is some(found) {
    found.wind.north
      == @stations.sum(s => weight(s, @reach, point) * s.wind.north)
        / @stations.sum(s => weight(s, @reach, point))
  }

  // The blend blows toward the north, south, east or west only if a reading within reach does.
  claim every quarter: wind.Quarter {
    if result is some(found) and found.wind.toward(quarter) > 0 {
      any s in @stations { is_within(s, @reach, point) and s.wind.toward(quarter) > 0 }
    }
  }

  // The blend is no faster than the fastest reading.
  claim every limit: Int {
    if result is some(found) and @is_at_most(limit) { found.wind.is_at_most(limit) }
  }

  var total: i128 = 0, east: i128 = 0, north: i128 = 0
  for at, station in @stations {
    // Weights can't cancel each other out.
    invariant total >= 0

    // So the total is zero only where the place is blank.
    invariant (total == 0) == every s in @stations[..at] { not is_within(s, @reach, point) }
    invariant total == @stations[..at].sum(s => weight(s, @reach, point))

    // This is the weighted sum that the mean divides by the total.
    invariant east == @stations[..at].sum(s => weight(s, @reach, point) * s.wind.east)

    // The prover can find this one alone, but it shows that both components are summed alike.
    invariant north == @stations[..at].sum(s => weight(s, @reach, point) * s.wind.north)
    invariant every quarter: wind.Quarter {
      if wind.part_toward(quarter, east, north) > 0 {
        any s in @stations[..at] { is_within(s, @reach, point) and s.wind.toward(quarter) > 0 }
      }
    }

    invariant every limit: Int {
      if @is_at_most(limit) { lengths.is_at_most(east, north, total * limit) }
    }

    share = weight(station, @reach, point)
    spec (x, y) = (station.wind.east, station.wind.north)
    prove every limit: Int {
      if @is_at_most(limit) {
        lengths.is_at_most(east + share * x, north + share * y, (total + share) * limit)
      }
    } by {
      lengths.sum_stays_short((east, north), total, x, y, share, limit)
    }

    total += share
    east += share * station.wind.east
    north += share * station.wind.north
  }

  if total == 0 { return none }

  mean = Wind { east: Int(east / total), north: Int(north / total) }
  prove every limit: Int {
    if @is_at_most(limit) { mean.is_at_most(limit) }
  } by {
    lengths.mean_stays_short(east, north, total, limit)
  }

  Estimate { wind: mean, support: F32(F64(total) / F64(full_weight)) }
}

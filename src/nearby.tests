import random
import ./blend { Survey }
import ./globe { Place }
import ./samples
import ./wind { Wind }

fn is_kept(place: Place, area: View, reach: ReachKm) -> Bool {
  readings = [Reading { place, wind: Wind.blowing_from(45.0, 10.0) }]
  keep([Season { name: "Any", readings }], area, reach)[0].readings.size == 1
}

test "a reading that's exactly its reach from an edge is kept, but not a millimeter farther" {
  area = View { west: 40.0, south: -5.0, east: 50.0, north: 5.0 }
  for tenths in 1..850 {
    gap = F64(tenths) / 10.0
    reach = gap.to_radians() * 6371.0
    beyond = [(45.0, 5.0 + gap), (45.0, -5.0 - gap), (40.0 - gap, 0.0), (gap - 310.0, 0.0)]
    for place in samples.line(beyond) {
      expect is_kept(place, area, reach) and not is_kept(place, area, reach - 1e-6)
    }
  }
}

test "the longest reach falls just short of the opposite side of the world" {
  area = View { west: 40.0, south: 5.0, east: 40.01, north: 5.01 }
  expect not is_kept(Place { lat: -5.0, lon: -140.0 }, area, 20_000.0)
  expect is_kept(Place { lat: -5.2, lon: -140.0 }, area, 20_000.0)
}

test "setting readings aside changes the wind nowhere in the view" (seed: Int, reach: ReachKm) {
  var rng = random.new(seed)
  area = samples.any_view(edit rng)
  readings = List.filled_by(40, at => {
    Reading { place: samples.any_place(edit rng), wind: Wind.blowing_from(F64(9 * at), F64(at)) }
  })

  kept = keep([Season { name: "Any", readings }], area, reach)[0].readings
  (before, after) = (Survey(readings, reach), Survey(kept, reach))
  for place in samples.lattice(area, 16) {
    expect after.estimate(place.position()) == before.estimate(place.position())
  }
}

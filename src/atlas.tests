import ./arrows
import ./readback
import ./readings { Reading }
import ./samples

fn season_of(from: Int, knots: F64) -> Season {
  place = globe.Place { lat: 10.0, lon: 60.0 }
  Season {
    name: "Any",
    readings: [Reading { place, wind: wind.Wind.blowing_from(F64(from), knots) }],
  }
}

test "the scale ends at the next 5 knots above any season's fastest reading, whatever its bearing" {
  (knots, top) = each((0.0, 5), (9.99, 10), (10.0, 15), (10.01, 15), (250.0, 255))
  still = season_of(0, 0.0)
  for from in 0..360 {
    expect top_of_scale([still, season_of(from, knots), still]) == top
  }
}

test "a season with no readings adds nothing to the scale, which ends at 5 if all are so" {
  empty = Season { name: "Empty", readings: [] }
  expect top_of_scale([empty, season_of(0, 12.0)]) == 15
  expect top_of_scale([empty, empty]) == 5
}

// The shafts of a map's arrows in one ink, each from its tail to its tip.
fn shafts(plate: Plate, ink: wind_ink.Ink) -> List<arrows.Arrow> {
  plate.svg.lines().filter_map(line => {
    if not line.starts_with("<path") { return none }  // This leaves out the key's arrow.
    readback.corners((try line.cut_text("class='arrow {ink.name}' d='M").1).cut('M').0)
  })
}

test "an arrow keeps the wind's bearing on a coarse map, whose pixels aren't square" {
  // This is nearly a pixel and a half high, so its one row of pixels is stretched.
  area = View { west: 58.0, south: 9.82, east: 62.0, north: 10.18 }
  from = 15 * each(0..24)
  season = season_of(from, 10.0)
  maps = Atlas(Plan { area, coast: [], resolution: 16, reach: 600.0, calm: 3.0, seed: 1 }, [season])
  shaft = shafts(maps.season_map(maps.study(season), []), :pale)[0]
  arrow = shaft[shaft.size - 1] - shaft[0]
  downwind = vectors.vec2(-F64(from).to_radians().sin(), F64(from).to_radians().cos())
  expect (arrow / arrow.length() - downwind).length() < 0.01
}

fn reading_at(lat: F64, lon: F64, from: F64, knots: F64) -> Reading {
  Reading { place: globe.Place { lat, lon }, wind: wind.Wind.blowing_from(from, knots) }
}

// The reversal map's arrows have to come in pairs, and lie where there are two winds to compare.
// Returns the number of pairs.
fn check_pairs(winter: List<Reading>, summer: List<Reading>) -> Size {
  area = View { west: 0.0, south: 0.0, east: 12.0, north: 6.0 }
  seasons = [
    Season { name: "Winter", readings: winter },
    Season { name: "Summer", readings: summer },
  ]
  maps = Atlas(Plan { area, coast: [], resolution: 16, reach: 600.0, calm: 3.0, seed: 1 }, seasons)
  (first, second) = (maps.study(seasons[0]), maps.study(seasons[1]))
  changes = change.compare(first.winds, second.winds, calms.calm_limit(3.0))
  pixel = projection.pixel_size(changes, area)
  plate = maps.reversal_map(first, second)
  (pale, dark) = (shafts(plate, :pale), shafts(plate, :dark))

  // A saved point is rounded to a tenth of a unit, which can take it over a pixel's edge.
  roundings = [(-0.05, -0.05), (-0.05, 0.05), (0.05, -0.05), (0.05, 0.05)]
  for shaft in pale + dark {
    for point in shaft {
      beneath = roundings.filter_map(((x, y)) => {
        changes.cells[try changes.index_under((point + vectors.vec2(x, y)) / pixel)]
      })

      expect beneath.any(class => class != :calm)
    }
  }

  expect pale.size == dark.size
  for at, shaft in pale {
    expect (shaft[shaft.size / 2] - dark[at][shaft.size / 2]).length() < 20.0
  }

  pale.size
}

test "no arrow strays into the blank where only one season has a wind" {
  winter = [reading_at(3.0, 2.0, 45.0, 15.0), reading_at(3.0, 9.0, 45.0, 15.0)]
  expect check_pairs(winter, [reading_at(3.0, 2.0, 225.0, 25.0)]) > 40
}

test "no arrow strays into a calm" {
  winter = [reading_at(3.0, 2.0, 45.0, 15.0), reading_at(3.0, 9.0, 45.0, 15.0)]
  summer = [reading_at(1.0, 3.0, 225.0, 9.0), reading_at(5.0, 8.0, 225.0, 1.0)]
  expect check_pairs(winter, summer) > 30
}

// The shafts on a season's map, and the reversal map's pale and dark ones. A degree is 100 units.
fn shafts_by_coast(features: List<coast.Feature>) -> [List<arrows.Arrow>; 3] {
  area = View { west: 54.0, south: 9.0, east: 66.0, north: 11.0 }
  seasons = [season_of(90, 10.0), season_of(20, 10.0)]
  plan = Plan { area, coast: features, resolution: 16, reach: 900.0, calm: 3.0, seed: 1 }
  maps = Atlas(plan, seasons)
  (first, second) = (maps.study(seasons[0]), maps.study(seasons[1]))
  reversal = maps.reversal_map(first, second)
  [shafts(maps.season_map(first, []), :pale), shafts(reversal, :pale), shafts(reversal, :dark)]
}

fn spans(shaft: arrows.Arrow, edges: [F64]) -> Bool {
  edges.any(x => shaft.any(point => point.x < x) and shaft.any(point => point.x > x))
}

test "just the arrows that cross land's edge are left out, and their partners" {
  // The first is a bar that lies between two of a shaft's points, and the second has arrows on it.
  edges = each([255.2, 255.3], [255.2, 670.25])
  strip = samples.block(54.0 + edges[0] / 100.0, 0.0, 54.0 + edges[1] / 100.0, 20.0)
  [single, pale, dark] = shafts_by_coast([])
  [single_kept, pale_kept, dark_kept] = shafts_by_coast([:land([strip])])
  expect single_kept == single.filter(shaft => not spans(shaft, edges))

  whole = List
    .filled_by(pale.size, at => at)
    .filter(at => not spans(pale[at], edges) and not spans(dark[at], edges))
  expect pale_kept == whole.map(at => pale[at]) and dark_kept == whole.map(at => dark[at])
  expect single_kept.size < single.size
    and whole.size < dark.count(shaft => not spans(shaft, edges))
  expect shafts_by_coast([:shore(strip)]) == [single, pale, dark]
}

// A reading in or near the view that `check_pairs` draws, at a speed that may be calm.
data Scattered { north: u8, east: u8, from: wind.Bearing, sixteenths: u8 }

fn Scattered.reading(self) -> Reading {
  reading_at(F64(@north % 7), F64(@east % 13), @from, F64(@sixteenths) / 16.0)
}

test "the reversal map's arrows are in pairs, on pixels that have two winds to compare" (
  winter: [Scattered; 3],
  summer: [Scattered; 2],
) {
  _ = check_pairs(winter.map(spot => spot.reading()), summer.map(spot => spot.reading()))
}

test "any readings can be drawn" (first: Reading, rest: List<Reading>, reach: ReachKm, seed: Int) {
  season = Season { name: "Winter", readings: [first] + rest }
  area = view.around(season.readings.map(reading => reading.place), reach / 2.0) else return
  maps = Atlas(Plan { area, coast: [], resolution: 16, reach, calm: 3.0, seed }, [season])
  winter = maps.study(season)
  summer = maps.study(Season { name: "Summer", readings: season.readings.last_items(2) })
  expect maps.season_map(winter, []).svg.ends_with("</svg>\n")
  expect maps.reversal_map(winter, summer).svg.ends_with("</svg>\n")
}

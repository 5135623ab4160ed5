// Chooses the voyages to draw, and finds what's on the map of each, in the sheet's units.
import vectors { Vec2, vec2 }
import ./chart
import ./legs { Leg }
import ./outlines
import ./projection
import ./sailing { Trip, Way }
import ./view { View }

// The part of a leg that's on the map, in its outward direction.
pub data Stretch { from: Vec2<F64>, to: Vec2<F64> }

// What's on the map of a voyage, and the ways that it arrives.
pub data Route {
  number: Size,
  ways: List<Way>,
  stretches: List<Stretch>,
  day_ends: List<Vec2<F64>>,
}

// A line still shows when its middle is this far off the map.
const half_width = vec2(2.5, 2.5)

fn stretches_of(leg: Leg, area: View) -> List<Stretch> {
  ends = [leg.start, leg.end]
  projection.turns_in_view(ends, area).filter_map(turn => {
    whole = projection.project(ends, area, turn)
    cut = outlines.within(
      whole,
      -half_width,
      area.extent(chart.map_side) + half_width,
      is_ring: false,
    )
    (from, to) = (try cut.first(), try cut.last())
    if from == to { none } else { Stretch { from, to } }
  })
}

fn day_ends_of(trip: Trip, way: Way, area: View) -> List<Vec2<F64>> {
  var points = trip.day_ends(way)
    .flat_map(place => projection.points_in_view(place, area))
    .map(point => point.map(at => at.round_to(1)))

  // In a very light wind, many days end at the same point.
  points.dedup()
  points
}

pub fn arrivals(trips: [Trip], area: View) -> List<Route> {
  // A route is of a voyage that arrives, and has just the ways that do.
  claim every route in result {
    trips.get(route.number - 1) is some(trip)
      and (trip.out.stopped_by is none or trip.home.stopped_by is none)
      and route.ways.has(:out) == (trip.out.stopped_by is none)
      and route.ways.has(:home) == (trip.home.stopped_by is none)
  }

  var found = List<Route>()
  for at, trip in trips {
    ways = trip.ways_arriving()
    counted = ways.first() else continue
    stretches = trip.voyage.legs.flat_map(leg => stretches_of(leg, area))
    if stretches.is_empty() { continue }
    found.push(Route {
      number: at + 1,
      ways,
      stretches,
      day_ends: day_ends_of(trip, counted, area),
    })
  }

  found
}

// Draws the voyages that arrive, in the sheet's units from the map's top left corner.
import markup
import vectors { Vec2, vec2 }
import ./chart
import ./legs { Leg }
import ./marks
import ./outlines
import ./sailing { Trip, Way }
import ./view { View }

// The part of a leg that's on the map, in its outward direction.
data Stretch { from: Vec2<F64>, to: Vec2<F64> }

// What's on the map of a voyage, and the ways that it arrives.
data Route { number: Size, ways: List<Way>, stretches: List<Stretch>, day_ends: List<Vec2<F64>> }

// A line still shows when its middle is this far off the map.
const half_width = vec2(2.5, 2.5)

fn stretches_of(leg: Leg, area: View) -> List<Stretch> {
  ends = [leg.start, leg.end]
  marks.turns_in_view(ends, area).filter_map(turns => {
    whole = marks.project(ends, area, turns)
    cut = outlines.within(
      whole,
      -half_width,
      area.extent(chart.map_side) + half_width,
      is_ring: false,
    )
    (from, to) = (try cut.first(), try cut.last())
    if from == to { none } else { Stretch { from, to } }
  })
}

fn day_ends_of(trip: Trip, way: Way, area: View) -> List<Vec2<F64>> {
  var points = trip.day_ends(way)
    .flat_map(place => marks.points_in_view(place, area))
    .map(point => point.map(at => at.round_to(1)))

  // In a very light wind, many days end at the same point.
  points.dedup()
  points
}

fn arrivals(trips: [Trip], area: View) -> List<Route> {
  var found = List<Route>()
  for at, trip in trips {
    ways = trip.ways_arriving()
    counted = ways.first() else continue
    stretches = trip.voyage.legs.flat_map(leg => stretches_of(leg, area))
    if stretches.is_empty() { continue }
    found.push(Route {
      number: at + 1,
      ways,
      stretches,
      day_ends: day_ends_of(trip, counted, area),
    })
  }

  found
}

// This keeps each path far within librsvg's limit on length, and the paths few enough for it too.
const pieces_per_path = 10_000

// Bright ink in a dark casing stands out on any paint.
fn cased(class: Str, pieces: [Text]) -> Html {
  paths = pieces.chunks(pieces_per_path).map(chunk => chunk.join(""))
  casings: List<Html> = paths.map(path => "<path class='{class}-casing' d='{path}'/>\n")
  cores: List<Html> = paths.map(path => "<path class='{class}' d='{path}'/>\n")
  "{casings}{cores}"
}

fn lines(stretches: [Stretch]) -> Html {
  cased("route", stretches.map(stretch => marks.path_through([stretch.from, stretch.to])))
}

// Each is the round ends of a line with next to no length.
fn day_marks(points: [Vec2<F64>]) -> Html {
  cased("day", points.map(point => marks.path_through([point]) + "h0.01"))
}

// Returns none if no voyage that arrives is in view.
pub fn ink(trips: [Trip], area: View) -> Html? {
  shown = arrivals(trips, area)
  if shown.is_empty() { return none }

  // All the lines go first, so that where voyages share a leg, one doesn't hide another's marks.
  "{lines(shown.flat_map(route => route.stretches))}{day_marks(shown.flat_map(route => route.day_ends))}"
}

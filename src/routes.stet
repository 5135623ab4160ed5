// Draws the voyages that arrive, in the sheet's units from the map's top left corner.
import markup
import vectors { Vec2, vec2 }
import ./chart
import ./clutter { Clutter }
import ./legs { Leg }
import ./outlines
import ./pen
import ./projection
import ./sailing { Trip, Way }
import ./view { View }

// The part of a leg that's on the map, in its outward direction.
data Stretch { from: Vec2<F64>, to: Vec2<F64> }

// What's on the map of a voyage, and the ways that it arrives.
data Route { number: Size, ways: List<Way>, stretches: List<Stretch>, day_ends: List<Vec2<F64>> }

// A line still shows when its middle is this far off the map.
const half_width = vec2(2.5, 2.5)

fn stretches_of(leg: Leg, area: View) -> List<Stretch> {
  ends = [leg.start, leg.end]
  projection.turns_in_view(ends, area).filter_map(turn => {
    whole = projection.project(ends, area, turn)
    cut = outlines.within(
      whole,
      -half_width,
      area.extent(chart.map_side) + half_width,
      is_ring: false,
    )
    (from, to) = (try cut.first(), try cut.last())
    if from == to { none } else { Stretch { from, to } }
  })
}

fn day_ends_of(trip: Trip, way: Way, area: View) -> List<Vec2<F64>> {
  var points = trip.day_ends(way)
    .flat_map(place => projection.points_in_view(place, area))
    .map(point => point.map(at => at.round_to(1)))

  // In a very light wind, many days end at the same point.
  points.dedup()
  points
}

fn arrivals(trips: [Trip], area: View) -> List<Route> {
  // A route is of a voyage that arrives, and has just the ways that do.
  claim every route in result {
    trips.get(route.number - 1) is some(trip)
      and (trip.out.stopped_by is none or trip.home.stopped_by is none)
      and route.ways.has(:out) == (trip.out.stopped_by is none)
      and route.ways.has(:home) == (trip.home.stopped_by is none)
  }

  var found = List<Route>()
  for at, trip in trips {
    ways = trip.ways_arriving()
    counted = ways.first() else continue
    stretches = trip.voyage.legs.flat_map(leg => stretches_of(leg, area))
    if stretches.is_empty() { continue }
    found.push(Route {
      number: at + 1,
      ways,
      stretches,
      day_ends: day_ends_of(trip, counted, area),
    })
  }

  found
}

// A point of a route, and the way that it goes from there as a unit vector.
data Spot { point: Vec2<F64>, heading: Vec2<F64> }

const spot_spacing = 3.0

// These are evenly spaced along all that's on the map, however short its legs are.
fn Route.spots(self) -> List<Spot> {
  length = @stretches.sum(stretch => (stretch.to - stretch.from).length())
  spacing = length / (length / spot_spacing).ceil()
  var spots = List<Spot>(), next = spacing / 2.0
  for stretch in @stretches {
    along = stretch.to - stretch.from
    heading = along / along.length()
    while next < along.length() {
      spots.push(Spot { point: stretch.from + heading * next, heading })
      next += spacing
    }

    next -= along.length()
  }

  spots
}

const head_size = vec2(18.0, 18.0)
const spots_per_head = 80

// Each way has one in every part of the line, even if the line is very short.
fn place_heads(spots: [Spot], ways: [Way], edit taken: Clutter) -> List<Spot> {
  var heads = List<Spot>()
  for part in spots.chunks(spots.size.ceil_div(spots.size.ceil_div(spots_per_head))) {
    for way in ways {
      (quarters, sense) = match way {
        :out => (3, 1.0)
        :home => (1, -1.0)
      }

      ideal = part[part.size * quarters / 4].point
      best = part.min_by(
        spot => (taken.under(spot.point, head_size), (spot.point - ideal).length())
      ) else panic("a part has a spot")
      taken.add(best.point, head_size, clutter.mark)
      heads.push(Spot { point: best.point, heading: best.heading * sense })
    }
  }

  heads
}

// A voyage's number, and the point of its line that it belongs to.
data Tag { number: Size, center: Vec2<F64>, anchor: Vec2<F64> }

pub fn badge_size(number: Size) -> Vec2<F64> { vec2(10.0 + 10.0 * F64("{number}".size), 20.0) }

// Where a number may be from its line, nearest first.
const tag_offsets = List
  .filled_by(15 * 15, at => vec2(F64(at % 15 - 7), F64(at / 15 - 7)) * 12.0)
  .sorted_by(offset => offset.length())

const max_anchors = 50

// Of the places that hide least, it takes the nearest to the middle of the line.
fn place_tag(number: Size, spots: [Spot], edit taken: Clutter) -> Tag {
  (size, middle) = (badge_size(number), spots[spots.size / 2].point)
  anchors = spots.chunks(spots.size.ceil_div(max_anchors))
    .map(part => part[0].point)
    .sorted_by(point => (point - middle).length())
  var best = Tag { number, center: middle, anchor: middle }, least_harm = F64.infinity()
  for offset in tag_offsets {
    if offset.length() >= least_harm { break }
    for anchor in anchors {
      // To leave the line is worse than to cover another, but better than to cover a mark.
      harm = F64(taken.under(anchor + offset, size)) + offset.length()
      if harm < least_harm {
        (best, least_harm) = (Tag { number, center: anchor + offset, anchor }, harm)
      }
    }
  }

  taken.add(best.center, size, clutter.words)
  best
}

fn add_line(edit taken: Clutter, spots: [Spot], weight: Int) {
  for spot in spots { taken.add(spot.point, Vec2.zero(), weight) }
}

// This keeps each path far within librsvg's limit on length, and the paths few enough for it too.
const pieces_per_path = 10_000

fn in_paths(class: Str, pieces: [Text]) -> Html {
  "{pen.cased(class, pieces.chunks(pieces_per_path).map(chunk => chunk.join("")))}\n"
}

fn lines(stretches: [Stretch]) -> Html {
  in_paths("route", stretches.map(stretch => pen.path_through([stretch.from, stretch.to])))
}

// Each is the round ends of a line with next to no length.
fn day_marks(points: [Vec2<F64>]) -> Html {
  in_paths("day", points.map(point => pen.path_through([point]) + "h0.01"))
}

// These are solid, where the wind's are open barbs.
fn arrowheads(heads: [Spot]) -> Html {
  in_paths("head", heads.map(head => {
    (ahead, aside) = (head.heading * 9.0, head.heading.perpendicular() * 6.5)
    base = head.point - ahead * 0.7
    pen.path_through([base + aside, head.point + ahead, base - aside]) + "Z"
  }))
}

// This is drawn around the origin.
pub fn badge(number: Size) -> Html {
  size = badge_size(number)
  """
    <rect class="badge" x="{-size.x / 2.0}" y="{-size.y / 2.0}" width="{size.x}" height="{size.y}" rx="10"/>
    <text y="4.5" text-anchor="middle" font-weight="bold">{number}</text>
    """
}

fn Tag.ink(self) -> Html {
  center = @center.map(at => at.round_to(1))
  "<g class='number' transform='translate({center.x} {center.y})'>{badge(@number)}</g>\n"
}

fn leaders(tags: [Tag]) -> Html {
  apart = tags.filter(tag => tag.center != tag.anchor)
  in_paths("tie", apart.map(tag => pen.path_through([tag.anchor, tag.center])))
}

// Numbers and arrowheads try to keep off the harbors, and off the points in `others`, which trace
// the wind's marks.
pub fn ink(trips: [Trip], area: View, harbors: Clutter, others: [Vec2<F64>]) -> Html {
  shown = arrivals(trips, area)
  if shown.is_empty() { return "" }

  day_ends = shown.flat_map(route => route.day_ends)
  var taken = copy harbors, heads = List<Spot>(), tags = List<Tag>()
  for point in day_ends + others { taken.add(point, vec2(8.0, 8.0), clutter.mark) }
  for route in shown { add_line(edit taken, route.spots(), clutter.line) }
  for route in shown {
    // A voyage's own line isn't in its way, so its marks go where the line is its alone.
    spots = route.spots()
    add_line(edit taken, spots, -clutter.line)
    heads.append(place_heads(spots, route.ways, edit taken))
    tags.push(place_tag(route.number, spots, edit taken))
    add_line(edit taken, spots, clutter.line)
  }

  // All the lines go first, so that where voyages share a leg, one doesn't hide another's marks.
  // Arrowheads go over the days' marks, which can merge and leave no room between them.
  stretches = shown.flat_map(route => route.stretches)
  "{leaders(tags)}{lines(stretches)}{day_marks(day_ends)}{arrowheads(heads)}{tags.map(tag => tag.ink())}"
}

// A piece of a route for the key, with one mark on it.
fn sample(mark: Html) -> Html {
  "{lines([Stretch { from: vec2(-15.0, 0.0), to: vec2(15.0, 0.0) }])}{mark}"
}

pub fn line_symbol() -> Html {
  sample(arrowheads([Spot { point: Vec2.zero(), heading: vec2(1.0, 0.0) }]))
}

pub fn day_symbol() -> Html { sample(day_marks([Vec2.zero()])) }

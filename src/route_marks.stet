// Finds room for the routes' arrowheads and numbers, where they hide least.
import vectors { Vec2, vec2 }
import ./clutter { Clutter }
import ./routes { Route }
import ./sailing { Way }

// A point of a route, and the way that it goes from there as a unit vector.
pub data Spot { point: Vec2<F64>, heading: Vec2<F64> }

const spot_spacing = 3.0

// These are evenly spaced along all that's on the map, however short its legs are.
fn spots_along(route: Route) -> List<Spot> {
  length = route.stretches.sum(stretch => (stretch.to - stretch.from).length())
  spacing = length / (length / spot_spacing).ceil()
  var spots = List<Spot>(), next = spacing / 2.0
  for stretch in route.stretches {
    along = stretch.to - stretch.from
    heading = along / along.length()
    while next < along.length() {
      spots.push(Spot { point: stretch.from + heading * next, heading })
      next += spacing
    }

    next -= along.length()
  }

  spots
}

const head_size = vec2(18.0, 18.0)
const spots_per_head = 80

// Each way has one in every part of the line, even if the line is very short.
fn place_heads(spots: [Spot], ways: [Way], edit taken: Clutter) -> List<Spot> {
  var heads = List<Spot>()
  for part in spots.chunks(spots.size.ceil_div(spots.size.ceil_div(spots_per_head))) {
    for way in ways {
      (quarters, sense) = match way {
        :out => (3, 1.0)
        :home => (1, -1.0)
      }

      ideal = part[part.size * quarters / 4].point
      best = part.min_by(
        spot => (taken.under(spot.point, head_size), (spot.point - ideal).length())
      ) else panic("a part has a spot")
      taken.add(best.point, head_size, clutter.mark)
      heads.push(Spot { point: best.point, heading: best.heading * sense })
    }
  }

  heads
}

// A voyage's number, and the point of its line that it belongs to.
pub data Tag { number: Size, center: Vec2<F64>, anchor: Vec2<F64> }

pub fn badge_size(number: Size) -> Vec2<F64> { vec2(10.0 + 10.0 * F64("{number}".size), 20.0) }

// Where a number may be from its line, nearest first.
const tag_offsets = List
  .filled_by(15 * 15, at => vec2(F64(at % 15 - 7), F64(at / 15 - 7)) * 12.0)
  .sorted_by(offset => offset.length())

const max_anchors = 50

// Of the places that hide least, it takes the nearest to the middle of the line.
fn place_tag(number: Size, spots: [Spot], edit taken: Clutter) -> Tag {
  (size, middle) = (badge_size(number), spots[spots.size / 2].point)
  anchors = spots.chunks(spots.size.ceil_div(max_anchors))
    .map(part => part[0].point)
    .sorted_by(point => (point - middle).length())
  var best = Tag { number, center: middle, anchor: middle }, least_harm = F64.infinity()
  for offset in tag_offsets {
    if offset.length() >= least_harm { break }
    for anchor in anchors {
      // To leave the line is worse than to cover another, but better than to cover a mark.
      harm = F64(taken.under(anchor + offset, size)) + offset.length()
      if harm < least_harm {
        (best, least_harm) = (Tag { number, center: anchor + offset, anchor }, harm)
      }
    }
  }

  taken.add(best.center, size, clutter.words)
  best
}

fn add_line(edit taken: Clutter, spots: [Spot], weight: Int) {
  for spot in spots { taken.add(spot.point, Vec2.zero(), weight) }
}

pub data RouteMarks { heads: List<Spot>, tags: List<Tag> }

// These try to keep off the harbors, the days' marks, each other, and the points in `others`, which
// trace the wind's marks.
pub fn place(shown: [Route], harbors: Clutter, others: [Vec2<F64>]) -> RouteMarks {
  if shown.is_empty() { return RouteMarks { heads: [], tags: [] } }

  var taken = copy harbors, heads = List<Spot>(), tags = List<Tag>()
  for point in shown.flat_map(route => route.day_ends) + others {
    taken.add(point, vec2(8.0, 8.0), clutter.mark)
  }

  for route in shown { add_line(edit taken, spots_along(route), clutter.line) }
  for route in shown {
    // A voyage's own line isn't in its way, so its marks go where the line is its alone.
    spots = spots_along(route)
    add_line(edit taken, spots, -clutter.line)
    heads.append(place_heads(spots, route.ways, edit taken))
    tags.push(place_tag(route.number, spots, edit taken))
    add_line(edit taken, spots, clutter.line)
  }

  RouteMarks { heads, tags }
}

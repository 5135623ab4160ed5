// Says where the land and the shore lines are, as the maps draw them: each edge is straight in
// Mercator's projection, runs between its longitudes as they're written, and repeats every turn.
import vectors { Vec2, vec2 }
import ./coast { Feature, Outline }
import ./globe { Place }
import ./view

// In degrees of longitude, east and up from where the equator meets Greenwich.
type Point = Vec2<F64>

// Things this close are touching, so that rounding can't open a gap. It's a tenth of a millimeter.
const hair = 1e-9

// A long outline is searched in runs of this many edges, most of which their bounds rule out.
const run_size = 256

data Bounds { low: Point, high: Point }
data Edge { from: Point, to: Point }
data Run { bounds: Bounds, corners: List<Point> }

// A shore line, or all the rings of a polygon.
data Shape { bounds: Bounds, runs: List<Run> }

// `bounds` is around all of the shapes, if there are any.
pub type Land { polygons: List<Shape>, shores: List<Shape>, bounds: Bounds? }

fn project(place: Place) -> Point { vec2(place.lon, view.northing(place.lat)) }

fn Bounds.around(points: [Point]) -> Bounds {
  var low = points[0], high = points[0]
  for point in points { (low, high) = (low.min(point), high.max(point)) }
  Bounds { low: low - vec2(hair, hair), high: high + vec2(hair, hair) }
}

fn Bounds.overlaps(self, other: Bounds) -> Bool {
  @low.x <= other.high.x
    and other.low.x <= @high.x
    and @low.y <= other.high.y
    and other.low.y <= @high.y
}

// Whether all of `other` is to one side of the line through this edge.
fn Edge.passes_by(self, other: Edge) -> Bool {
  along = @to - @from
  (a, b) = (along.cross(other.from - @from), along.cross(other.to - @from))
  gap = hair * along.length()
  min(a, b) > gap or max(a, b) < -gap
}

fn Edge.meets(self, other: Edge) -> Bool {
  Bounds.around([@from, @to]).overlaps(Bounds.around([other.from, other.to]))
    and not @passes_by(other)
    and not other.passes_by(self)
}

fn Edge.is_due_east_of(self, point: Point) -> Bool {
  (@from.y > point.y) != (@to.y > point.y)
    and point.x < @from.mix(@to, (point.y - @from.y) / (@to.y - @from.y)).x
}

fn count_edges(corners: [Point], is_counted: fn(Edge) -> Bool) -> Int {
  var count = 0
  for at in 1..corners.size {
    if is_counted(Edge { from: corners[at - 1], to: corners[at] }) { count += 1 }
  }

  count
}

fn Shape.new(outlines: [Outline], is_ring: Bool) -> Shape {
  var runs = List<Run>()
  for outline in outlines {
    var points = outline.map(project)
    if is_ring { points.push(points[0]) }
    for first in 0..points.size - 1 by run_size {
      corners = points[first..].first_items(run_size + 1)
      runs.push(Run { bounds: Bounds.around(corners), corners })
    }
  }

  Shape { bounds: Bounds.around(runs.flat_map(run => [run.bounds.low, run.bounds.high])), runs }
}

// The rings are filled by the even-odd rule, so a lake is water.
fn Shape.encloses(self, point: Point) -> Bool {
  if not @bounds.overlaps(Bounds { low: point, high: point }) { return false }

  eastward = Bounds { low: point, high: vec2(@bounds.high.x, point.y) }
  crossings = @runs.sum(run => {
    if not run.bounds.overlaps(eastward) { return 0 }
    count_edges(run.corners, edge => edge.is_due_east_of(point))
  })

  crossings % 2 == 1
}

// The line in each turn where it's near the coast at all, which is usually just one.
fn Land.copies_of(self, line: [Place]) -> List<List<Point>> {
  whole = @bounds else return []
  copies = globe.whole_turns.map(turn => line.map(place => project(place) + vec2(turn, 0.0)))
  copies.filter(points => Bounds.around(points).overlaps(whole))
}

fn Land.meets_any(self, shapes: [Shape], line: [Place]) -> Bool {
  @copies_of(line).any(points => {
    bounds = Bounds.around(points)
    shapes.any(
      shape => shape.bounds.overlaps(bounds) and shape.runs.any(run => {
        run.bounds.overlaps(bounds) and lines_meet(run.corners, points)
      })
    )
  })
}

fn lines_meet(first: [Point], second: [Point]) -> Bool {
  count_edges(first, edge => count_edges(second, other => edge.meets(other)) > 0) > 0
}

pub fn Land.new(features: [Feature]) -> Land {
  var polygons = List<Shape>(), shores = List<Shape>()
  for feature in features {
    match feature {
      :land(rings) => if not rings.is_empty() { polygons.push(Shape(rings, is_ring: true)) }
      :shore(outline) => shores.push(Shape([copy outline], is_ring: false))
      :harbor(_, _) => {}
    }
  }

  var corners = List<Point>()
  for shape in polygons { corners += [shape.bounds.low, shape.bounds.high] }
  for shape in shores { corners += [shape.bounds.low, shape.bounds.high] }
  Land { polygons, shores, bounds: if corners.is_empty() { none } else { Bounds.around(corners) } }
}

pub fn Land.covers(self, place: Place) -> Bool {
  @copies_of([place]).any(points => @polygons.any(polygon => polygon.encloses(points[0])))
}

// Whether the line through these places crosses or touches land's edge, or else a shore line.
pub fn Land.edge_meets(self, line: [Place]) -> Bool { @meets_any(@polygons, line) }
pub fn Land.shore_meets(self, line: [Place]) -> Bool { @meets_any(@shores, line) }

// Finds room for names near their dots. Lengths are whole units of the sheet, and y runs down.

pub data Point { x: Int, y: Int }
pub data Rect { left: Int, top: Int, right: Int, bottom: Int }

// A dot, and the width of its name if it has one.
pub data Site { dot: Point, width: Size? }

// The room for a name. `leader` is where a line from the dot meets it, if it isn't beside the dot.
pub data Label { room: Rect, leader: Point? }

const height = 20
const dot_radius = 6

// A leader goes no farther than this, across or down.
const max_leader = 60

// Where a leader may end, from its dot, shortest first. One that's very short couldn't be seen.
const leader_ends = [12, -12, 24, -24, 40, -40]
  .flat_map(x => List.filled_by(2 * max_leader / 5 + 1, row => Point {
    x,
    y: 5 * row - max_leader,
  }))
  .filter(end => end.x.abs() + end.y.abs() >= 24)
  .sorted_by(end => end.x * end.x + end.y * end.y)

// The claims have their own terms, so that a slip in `overlaps` or `holds` can't hide in them.
spec fn are_apart(a: Rect, b: Rect) -> Bool {
  a.right <= b.left or b.right <= a.left or a.bottom <= b.top or b.bottom <= a.top
}

spec fn is_clear_of(room: Rect, dot: Point) -> Bool {
  not (room.left - 6 < dot.x < room.right + 6 and room.top - 6 < dot.y < room.bottom + 6)
}

spec fn fits(room: Rect, width: Int, map: Rect) -> Bool {
  map.left <= room.left
    and room.left + width <= room.right <= map.right
    and map.top <= room.top
    and room.top + 20 <= room.bottom <= map.bottom
}

fn Rect.overlaps(self, other: Rect) -> Bool {
  @left < other.right and other.left < @right and @top < other.bottom and other.top < @bottom
}

fn Rect.holds(self, inner: Rect) -> Bool {
  @left <= inner.left and inner.right <= @right and @top <= inner.top and inner.bottom <= @bottom
}

fn around(point: Point, across: Int, down: Int) -> Rect {
  Point { x, y } = point
  Rect { left: x - across, top: y - down, right: x + across, bottom: y + down }
}

fn Rect.has(self, point: Point) -> Bool { @holds(around(point, 0, 0)) }

fn Rect.is_crossed(self, from: Point, to: Point) -> Bool {
  (left, right) = (min(from.x, to.x), max(from.x, to.x))
  (top, bottom) = (min(from.y, to.y), max(from.y, to.y))
  if not @overlaps(Rect { left, top, right, bottom }) { return false }

  sides = [(@left, @top), (@right, @top), (@left, @bottom), (@right, @bottom)].map(
    ((x, y)) => (to.x - from.x) * (y - from.y) - (to.y - from.y) * (x - from.x)
  )
  sides.any(side => side < 0) and sides.any(side => side > 0)
}

// The room just to the right of a point if `side` is positive, or else to its left. At the top or
// the bottom of the map, it slides in far enough to fit.
fn level_with(point: Point, side: Int, width: Size, map: Rect) -> Rect {
  left = if side > 0 { point.x } else { point.x - width }
  top = max(min(point.y - height / 2, map.bottom - height), map.top)
  Rect { left, top, right: left + width, bottom: top + height }
}

// Likewise, just below a point or above it.
fn stacked_on(point: Point, side: Int, width: Size, map: Rect) -> Rect {
  left = max(min(point.x - width / 2, map.right - width), map.left)
  top = if side > 0 { point.y } else { point.y - height }
  Rect { left, top, right: left + width, bottom: top + height }
}

// Where a name might go, best first. The better side is the one away from the map's middle, which
// around an ocean is the land.
fn choices(dot: Point, width: Size, map: Rect) -> List<Label> {
  claim every label in result {
    label.room.right == label.room.left + width and label.room.bottom == label.room.top + height
  }

  outward = if 2 * dot.x < map.left + map.right { -1 } else { 1 }
  var found = List<Label>()
  for side in [outward, -outward] {
    for drop in [-7, 0, 7] {
      edge = Point { x: dot.x + side * dot_radius, y: dot.y + drop }
      found.push(Label { room: level_with(edge, side, width, map), leader: none })
    }
  }

  for offset in leader_ends {
    end = Point { x: dot.x + outward * offset.x, y: dot.y + offset.y }
    room = level_with(end, outward * offset.x, width, map)
    if room.has(end) { found.push(Label { room, leader: end }) }
  }

  // A name right above or below a dot bars the way for its neighbors' leaders, so these come last.
  for gap in [dot_radius, 20, 40, max_leader] {
    for side in [-1, 1] {
      end = Point { x: dot.x, y: dot.y + side * gap }
      leader = if gap > dot_radius { end } else { none }
      found.push(Label { room: stacked_on(end, side, width, map), leader })
    }
  }

  found
}

// The best choice that's on the map and clear of everything on it.
fn find_room(
  dot: Point,
  width: Size,
  map: Rect,
  taken: [Rect],
  leaders: [(Point, Point)],
) -> Label? {
  claim if result is some(label) {
    fits(label.room, width, map) and every other in taken { are_apart(label.room, other) }
  }

  // With thousands of dots, it's much quicker to try each choice against just the near ones.
  vicinity = around(dot, max_leader + width, max_leader + height)
  near = taken.filter(other => other.overlaps(vicinity))
  for label in choices(dot, width, map) {
    room = label.room
    if not (map.holds(room) and vicinity.holds(room)) { continue }
    if near.any(other => other.overlaps(room)) { continue }
    if leaders.any(((from, to)) => room.is_crossed(from, to)) { continue }

    // A leader can't help crossing the dots that it starts in.
    if label.leader is some(end)
        and near.any(other => not other.has(dot) and other.is_crossed(dot, end)) {
      continue
    }

    return label
  }

  none
}

// Returns each site's label, or none if it has no name or there's no room. Earlier sites choose
// first, and every dot is kept clear, even one that comes later.
pub fn place(sites: [Site], map: Rect) -> List<Label?> {
  claim result.size == sites.size
  claim every at, found in result {
    if found is some(label) {
      sites[at].width is some(width)
        and fits(label.room, width, map)
        and every site in sites { is_clear_of(label.room, site.dot) }
    }
  }

  claim every at in 0..result.size {
    every earlier in 0..at {
      if result[at] is some(a) and result[earlier] is some(b) { are_apart(a.room, b.room) }
    }
  }

  var taken = sites.map(site => around(site.dot, dot_radius, dot_radius))
  var leaders = List<(Point, Point)>(), placed = List<Label?>()
  for site in sites {
    invariant every done in placed {
      if done is some(label) { taken.has(label.room) }
    }

    found = if site.width is some(width) {
      find_room(site.dot, width, map, taken, leaders)
    } else {
      none
    }

    if found is some(label) {
      taken.push(label.room)
      if label.leader is some(end) { leaders.push((site.dot, end)) }
    }

    placed.push(found)
  }

  placed
}

// Draws the harbors that are in view, each as a dot and, where there's room, its name.
import markup
import unicode
import vectors { Vec2, vec2 }
import ./chart
import ./clutter { Clutter }
import ./coast { Feature }
import ./globe { Place }
import ./labels { Label, Point, Rect, Site }
import ./pen
import ./projection
import ./view { View }

pub data Harbor { name: Text, place: Place }

// `left_out` has the harbors whose names there was no room for, and `taken` the dots and the names.
pub data Layer { ink: Html, left_out: List<Harbor>, taken: Clutter }

// In a view of the whole world, a harbor on the edge has a dot on each side, with one `feature`.
data Dot { feature: Size, harbor: Harbor, point: Vec2<F64> }

// The font isn't known, so a character is taken to be 0.7 of its size, and a wide one twice that.
const letter_width = 12

// These are from the edges of a name's room. The padding is for the halo, and for italics' slant.
const padding = 3
const baseline = 15

fn name_width(name: Str) -> Size? {
  if unicode.trim(name).is_empty() { return none }
  letter_width * max(name.char_count(), unicode.display_width(name)) + 2 * padding
}

fn nearest(length: F64) -> Int { length.round().to_int() else panic("a length is finite") }

fn Dot.site(self) -> Site {
  dot = Point { x: nearest(@point.x), y: nearest(@point.y) }
  Site { dot, width: name_width(@harbor.name) }
}

fn dots_in_view(features: [Feature], area: View) -> List<Dot> {
  var dots = List<Dot>()
  for feature, given in features {
    :harbor(name, place) = given else continue
    for point in projection.points_in_view(place, area) {
      dots.push(Dot {
        feature,
        harbor: Harbor { name, place },
        point: point.map(at => at.round_to(1)),
      })
    }
  }

  dots
}

fn Dot.offset_to(self, x: Int, y: Int) -> (F64, F64) {
  ((F64(x) - @point.x).round_to(1), (F64(y) - @point.y).round_to(1))
}

// A name is usually narrower than its room, so it keeps to the part that's nearest the dot.
fn Dot.lettering(self, room: Rect) -> Html {
  share = (@point.x - F64(room.left)) / F64(room.right - room.left)
  (at, anchor) = if share < 1.0 / 3.0 {
    (room.left + padding, "start")
  } else if share > 2.0 / 3.0 {
    (room.right - padding, "end")
  } else {
    ((room.left + room.right) / 2, "middle")
  }

  (x, y) = @offset_to(at, room.top + baseline)
  """
    <text x="{x}" y="{y}" text-anchor="{anchor}">{@harbor.name}</text>
    """
}

fn Dot.leader(self, end: Point) -> Html {
  (x, y) = @offset_to(end.x, end.y)
  pen.cased("leader", ["M0 0L{x} {y}"])
}

fn Dot.ink(self, label: Label?) -> Html {
  leader: Html = if label?.leader is some(end) { @leader(end) } else { "" }
  name: Html = if label?.room is some(room) { @lettering(room) } else { "" }
  """
    <g class="harbor" transform="translate({@point.x} {@point.y})">
    {leader}<circle r="4"/>{name}</g>
    """
}

fn space_taken(dots: [Dot], placed: [Label?], extent: Vec2<F64>) -> Clutter {
  var taken = Clutter(extent)
  for dot in dots { taken.add(dot.point, vec2(10.0, 10.0), clutter.words) }
  for room in placed.filter_map(label => label?.room) {
    (low, high) = (vec2(F64(room.left), F64(room.top)), vec2(F64(room.right), F64(room.bottom)))
    taken.add((low + high) / 2.0, high - low, clutter.words)
  }

  taken
}

pub fn lay_out(features: [Feature], area: View) -> Layer {
  extent = area.extent(chart.map_side).map(length => length.round_to(2).floor())
  map = Rect { left: 0, top: 0, right: nearest(extent.x), bottom: nearest(extent.y) }
  dots = dots_in_view(features, area)
  placed = labels.place(dots.map(dot => dot.site()), map)

  var drawn = List<Html>(), accounted_for = Set<Size>()
  for at, dot in dots {
    drawn.push(dot.ink(placed[at]))
    if placed[at] is not none or dot.site().width is none { accounted_for.add(dot.feature) }
  }

  var unnamed = dots.filter(dot => not accounted_for.has(dot.feature))
  unnamed.dedup_by(dot => dot.feature)
  Layer {
    ink: "{drawn}",
    left_out: unnamed.map(dot => dot.harbor),
    taken: space_taken(dots, placed, extent),
  }
}

// Draws the routes and their marks, and the samples of them in the key.
import markup
import vectors { Vec2, vec2 }
import ./pen
import ./route_marks { RouteMarks, Spot, Tag }
import ./routes { Route, Stretch }

// This keeps each path far within librsvg's limit on length, and the paths few enough for it too.
const pieces_per_path = 10_000

fn in_paths(class: Literal, pieces: [Text]) -> Html {
  pen.cased(class, pieces.chunks(pieces_per_path).map(chunk => chunk.join("")))
}

fn lines(stretches: [Stretch]) -> Html {
  in_paths("route", stretches.map(stretch => pen.path_through([stretch.from, stretch.to])))
}

// Each is the round ends of a line with next to no length.
fn day_marks(points: [Vec2<F64>]) -> Html {
  in_paths("day", points.map(point => pen.path_through([point]) + "h0.01"))
}

// These are solid, where the wind's are open barbs.
fn arrowheads(heads: [Spot]) -> Html {
  in_paths("head", heads.map(head => {
    (ahead, aside) = (head.heading * 9.0, head.heading.perpendicular() * 6.5)
    base = head.point - ahead * 0.7
    pen.path_through([base + aside, head.point + ahead, base - aside]) + "Z"
  }))
}

// This is drawn around the origin.
pub fn badge(number: Size) -> Html {
  size = route_marks.badge_size(number)
  """
    <rect class="badge" x="{-size.x / 2.0}" y="{-size.y / 2.0}" width="{size.x}" height="{size.y}" rx="10"/>
    <text y="4.5" text-anchor="middle" font-weight="bold">{number}</text>
    """
}

fn numbered(tag: Tag) -> Html {
  center = tag.center.map(at => at.round_to(1))
  "<g class='number' transform='translate({center.x} {center.y})'>{badge(tag.number)}</g>\n"
}

fn leaders(tags: [Tag]) -> Html {
  apart = tags.filter(tag => tag.center != tag.anchor)
  in_paths("tie", apart.map(tag => pen.path_through([tag.anchor, tag.center])))
}

// All the lines go first, so that where voyages share a leg, one doesn't hide another's marks.
// Arrowheads go over the days' marks, which can merge and leave no room between them.
pub fn draw(shown: [Route], placed: RouteMarks) -> Html {
  Html.join([
    leaders(placed.tags),
    lines(shown.flat_map(route => route.stretches)),
    day_marks(shown.flat_map(route => route.day_ends)),
    arrowheads(placed.heads),
    Html.join(placed.tags.map(numbered)),
  ])
}

// A piece of a route for the key, with one mark on it.
fn sample(mark: Html) -> Html {
  "{lines([Stretch { from: vec2(-15.0, 0.0), to: vec2(15.0, 0.0) }])}{mark}"
}

pub fn line_symbol() -> Html {
  sample(arrowheads([Spot { point: Vec2.zero(), heading: vec2(1.0, 0.0) }]))
}

pub fn day_symbol() -> Html { sample(day_marks([Vec2.zero()])) }

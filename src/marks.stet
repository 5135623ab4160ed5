// What's drawn in ink over the paint, in the sheet's units from the map's top left corner.
import markup
import vectors { Vec2, vec2 }
import ./arrows { Arrow }
import ./flow { Flow }
import ./land { Land }
import ./pen { path_through }
import ./projection { pixel_size, place_under }
import ./view { View }
import ./whirls { Spin, Whirl }

pub const whirl_radius = 20.0

// Two arrows that chase each other round a circle about the origin.
pub fn whirl_symbol(spin: Spin, radius: F64) -> Html {
  scale = radius / 20.0
  mirror = match spin {
    :clockwise => 1.0
    :counterclockwise => -1.0
  }

  path = "M-19.3 -5.2A20 20 0 0 1 17.3 -10m-0.5 -8.5l0.5 8.5l-8 -2.5"
    + "M19.3 5.2A20 20 0 0 1 -17.3 10m0.5 8.5l-0.5 -8.5l8 2.5"
  pen.cased("whirl", [path], transform: "scale({mirror * scale} {scale})")
}

pub fn whirl(found: Whirl, pixel: Vec2<F64>) -> Html {
  center = (found.center * pixel).map(length => length.round_to(1))
  "<g transform='translate({center.x} {center.y})'>{whirl_symbol(found.spin, whirl_radius)}</g>\n"
}

// Points all round a whirl's mark.
pub fn whirl_ring(found: Whirl, pixel: Vec2<F64>) -> List<Vec2<F64>> {
  List.filled_by(24, at => {
    angle = F64(15 * at).to_radians()
    found.center * pixel + vec2(angle.cos(), angle.sin()) * whirl_radius
  })
}

pub type Ink = pale | dark

const arrow_length = 42.0

pub fn arrow(points: Arrow, ink: Ink) -> Html {
  tip = points[points.size - 1]
  back = (points[points.size - 2] - tip).normalize() else panic("an arrow doesn't stall")
  barb = back.perpendicular() * 3.6
  path =
    path_through(points) + path_through([tip + back * 7.0 + barb, tip, tip + back * 7.0 - barb])

  "{pen.cased("arrow {ink.name}", [path])}\n"
}

// The arrow whose middle is at `site`, if there's room for one. There isn't across land's edge.
pub fn arrow_through(site: Vec2<F64>, flow: Flow, area: View, ground: Land) -> Arrow? {
  pixel = pixel_size(flow.headings, area)
  points = try arrows.through(flow, site / pixel, arrow_length / pixel.x)
  shaft = points.map(point => point * pixel)
  if ground.edge_meets(shaft.map(point => place_under(point, area))) { none } else { shaft }
}

pub fn arrows_at(sites: [Vec2<F64>], flow: Flow, area: View, ground: Land) -> List<Arrow> {
  sites.filter_map(site => arrow_through(site, flow, area, ground))
}

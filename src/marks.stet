// What's drawn in ink over the paint, in the sheet's units from the map's top left corner.
//
// No one color shows on all the paint, so an arrow or a whirl is a line in a casing. If the two are
// opaque and differ by 9 to 1 or more, one of them has a contrast of 3 to 1 with any ground.
import markup
import vectors { Vec2, vec2 }
import ./arrows { Arrow }
import ./chart
import ./coast { Feature, Outline }
import ./flow { Flow }
import ./globe { Place }
import ./grid { Grid }
import ./land { Land }
import ./outlines
import ./view { View }
import ./whirls { Spin, Whirl }
import ./xml_limits

pub fn path_through(points: [Vec2<F64>]) -> Text {
  "M" + points.map(point => "{point.x.round_to(1)} {point.y.round_to(1)}").join("L")
}

// A place may be written with a longitude that's whole turns away from the view's. This returns the
// turns, in degrees east, that bring some of an outline between the view's sides.
pub fn turns_in_view(outline: [Place], area: View) -> List<F64> {
  globe.whole_turns.filter(turn => {
    outline.any(place => place.lon + turn >= area.west)
      and outline.any(place => place.lon + turn <= area.east)
  })
}

pub fn project(outline: [Place], area: View, turn: F64) -> List<Vec2<F64>> {
  extent = area.extent(chart.map_side)
  shift = vec2(turn / (area.east - area.west), 0.0)
  outline.map(place => (area.locate(place) + shift) * extent)
}

fn place_under(point: Vec2<F64>, area: View) -> Place {
  area.place_at(point / area.extent(chart.map_side))
}

pub fn points_in_view(place: Place, area: View) -> List<Vec2<F64>> {
  if not (area.south <= place.lat <= area.north) { return [] }
  turns_in_view([place], area).flat_map(turn => project([place], area, turn))
}

// Outlines are cut this far from the map's corner, where the cut can't be seen.
const coast_bound = 2.0 * chart.map_side

// A path that's too long for librsvg loses its finest detail, until it fits.
fn coast_path(given: [Outline], area: View, turn: F64, is_ring: Bool) -> xml_limits.Attribute {
  var parts =
    given.map(outline => outlines.clipped(project(outline, area, turn), coast_bound, is_ring))
  var spacing = 0.05
  loop {
    path = parts
      .filter(corners => not corners.is_empty())
      .map(corners => path_through(corners) + if is_ring { "Z" } else { "" })
      .join("")
    if path.size <= xml_limits.max_attribute_bytes { return path }
    parts = parts.map(corners => outlines.thinned(corners, spacing))
    spacing *= 2.0
  }
}

fn polygon(rings: [Outline], area: View) -> List<Html> {
  turns_in_view(rings.first() else return [], area).map(turn => {
    path = coast_path(rings, area, turn, is_ring: true)
    "<path class='land' d='{path}'/>\n"
  })
}

fn shore(outline: Outline, area: View) -> List<Html> {
  turns_in_view(outline, area).map(turn => {
    path = coast_path([copy outline], area, turn, is_ring: false)
    "<path class='shore-halo' d='{path}'/><path class='shore' d='{path}'/>\n"
  })
}

// The land is a veil that the strokes show through, since the wind doesn't stop at the shore.
pub fn coasts(features: [Feature], area: View) -> Html {
  var veil = List<Html>(), ink = List<Html>()
  for feature in features {
    match feature {
      :land(rings) => veil.append(polygon(rings, area))
      :shore(outline) => ink.append(shore(outline, area))
      :harbor(_, _) => {}  // These have a layer of their own.
    }
  }

  "<g class='veil'>{veil}</g>\n{ink}"
}

// The size of a pixel in the sheet's units.
pub fn pixel_size<T>(pixels: Grid<T>, area: View) -> Vec2<F64> {
  area.extent(chart.map_side) / vec2(F64(pixels.width), F64(pixels.height))
}

pub const whirl_radius = 20.0

// Two arrows that chase each other round a circle about the origin.
pub fn whirl_symbol(spin: Spin, radius: F64) -> Html {
  scale = radius / 20.0
  mirror = match spin {
    :clockwise => 1.0
    :counterclockwise => -1.0
  }

  path = "M-19.3 -5.2A20 20 0 0 1 17.3 -10m-0.5 -8.5l0.5 8.5l-8 -2.5"
    + "M19.3 5.2A20 20 0 0 1 -17.3 10m0.5 8.5l-0.5 -8.5l8 2.5"
  strokes: List<Html> = ["whirl-casing", "whirl"].map(class => {
    "<path class='{class}' transform='scale({mirror * scale} {scale})' d='{path}'/>"
  })

  "{strokes}"
}

pub fn whirl(found: Whirl, pixel: Vec2<F64>) -> Html {
  center = (found.center * pixel).map(length => length.round_to(1))
  "<g transform='translate({center.x} {center.y})'>{whirl_symbol(found.spin, whirl_radius)}</g>\n"
}

// Points all round a whirl's mark.
pub fn whirl_ring(found: Whirl, pixel: Vec2<F64>) -> List<Vec2<F64>> {
  List.filled_by(24, at => {
    angle = F64(15 * at).to_radians()
    found.center * pixel + vec2(angle.cos(), angle.sin()) * whirl_radius
  })
}

pub type Ink = pale | dark

const arrow_length = 42.0

pub fn arrow(points: Arrow, ink: Ink) -> Html {
  tip = points[points.size - 1]
  back = (points[points.size - 2] - tip).normalize() else panic("an arrow doesn't stall")
  barb = back.perpendicular() * 3.6
  path =
    path_through(points) + path_through([tip + back * 7.0 + barb, tip, tip + back * 7.0 - barb])

  "<path class='arrow {ink.name}-casing' d='{path}'/><path class='arrow {ink.name}' d='{path}'/>\n"
}

// The arrow whose middle is at `site`, if there's room for one. There isn't across land's edge.
pub fn arrow_through(site: Vec2<F64>, flow: Flow, area: View, ground: Land) -> Arrow? {
  pixel = pixel_size(flow.headings, area)
  points = try arrows.through(flow, site / pixel, arrow_length / pixel.x)
  shaft = points.map(point => point * pixel)
  if ground.edge_meets(shaft.map(point => place_under(point, area))) { none } else { shaft }
}

pub fn arrows_at(sites: [Vec2<F64>], flow: Flow, area: View, ground: Land) -> List<Arrow> {
  sites.filter_map(site => arrow_through(site, flow, area, ground))
}

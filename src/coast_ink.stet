// Draws the land and the shore lines.
import markup
import ./chart
import ./coast { Feature, Outline }
import ./outlines
import ./pen
import ./projection { project, turns_in_view }
import ./view { View }
import ./xml_limits

// Outlines are cut this far from the map's corner, where the cut can't be seen.
const coast_bound = 2.0 * chart.map_side

// A path that's too long for librsvg loses its finest detail, until it fits.
fn coast_path(given: [Outline], area: View, turn: F64, is_ring: Bool) -> xml_limits.Attribute {
  var parts =
    given.map(outline => outlines.clipped(project(outline, area, turn), coast_bound, is_ring))
  var spacing = 0.05
  loop {
    path = parts
      .filter(corners => not corners.is_empty())
      .map(corners => pen.path_through(corners) + if is_ring { "Z" } else { "" })
      .join("")
    if path.size <= xml_limits.max_attribute_bytes { return path }
    parts = parts.map(corners => outlines.thinned(corners, spacing))
    spacing *= 2.0
  }
}

fn polygon(rings: [Outline], area: View) -> List<Html> {
  turns_in_view(rings.first() else return [], area).map(turn => {
    path = coast_path(rings, area, turn, is_ring: true)
    "<path class='land' d='{path}'/>\n"
  })
}

fn shore(outline: Outline, area: View) -> List<Html> {
  turns_in_view(outline, area).map(turn => {
    path = coast_path([copy outline], area, turn, is_ring: false)
    "{pen.cased("shore", [path])}\n"
  })
}

// The land is a veil that the strokes show through, since the wind doesn't stop at the shore.
pub fn draw(features: [Feature], area: View) -> Html {
  var veil = List<Html>(), ink = List<Html>()
  for feature in features {
    match feature {
      :land(rings) => veil.append(polygon(rings, area))
      :shore(outline) => ink.append(shore(outline, area))
      :harbor(_, _) => {}  // These have a layer of their own.
    }
  }

  "<g class='veil'>{veil}</g>\n{ink}"
}

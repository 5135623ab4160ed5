// Draws the land and the shore lines.
import markup
import ./chart
import ./coast { Feature, Outline }
import ./outlines
import ./pen
import ./projection { project, turns_in_view }
import ./view { View }
import ./xml_limits

// Outlines are cut this far from the map's corner, where the cut can't be seen.
const coast_bound = 2.0 * chart.map_side

// A path that's too long for librsvg loses its finest detail, until it fits.
fn coast_path(given: [Outline], area: View, turn: F64, is_ring: Bool) -> xml_limits.Attribute {
  var parts =
    given.map(outline => outlines.clipped(project(outline, area, turn), coast_bound, is_ring))
  var spacing = 0.05
  loop {
    var path = ""
    for corners in parts {
      if corners.is_empty() { continue }
      path.add(pen.path_through(corners))
      if is_ring { path.add("Z") }
    }

    if path.size <= xml_limits.max_attribute_bytes { return path }
    parts = parts.map(corners => outlines.thinned(corners, spacing))
    spacing *= 2.0
  }
}

fn add_polygon(edit veil: Html, rings: [Outline], area: View) {
  for turn in turns_in_view(rings.first() else return, area) {
    veil.add("<path class='land' d='{coast_path(rings, area, turn, is_ring: true)}'/>\n")
  }
}

fn add_shore(edit ink: Html, outline: Outline, area: View) {
  for turn in turns_in_view(outline, area) {
    ink.add(pen.cased("shore", [coast_path([copy outline], area, turn, is_ring: false)]))
  }
}

// The land is a veil that the strokes show through, since the wind doesn't stop at the shore.
pub fn draw(features: [Feature], area: View) -> Html {
  var veil: Html = "", ink: Html = ""
  for feature in features {
    match feature {
      :land(rings) => add_polygon(edit veil, rings, area)
      :shore(outline) => add_shore(edit ink, outline, area)
      :harbor(_, _) => {}  // These have a layer of their own.
    }
  }

  "<g class='veil'>{veil}</g>\n{ink}"
}

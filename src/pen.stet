// Writes lines in SVG.
import markup
import vectors { Vec2 }

pub fn path_through(points: [Vec2<F64>]) -> Text {
  "M" + points.map(point => "{point.x.round_to(1)} {point.y.round_to(1)}").join("L")
}

// No one color shows on all the paint, so a line is drawn over a wider one, its casing. The style
// sheet gives their colors and widths, as `class` and `class`-casing. If the two are opaque and
// differ by 9 to 1 or more, one of them has a contrast of 3 to 1 with any ground.
pub fn cased(class: Str, paths: [Text], transform: Text? = none) -> Html {
  var drawn: Html = ""

  // All the casings go first, so that none cuts across another path's line.
  for suffix in ["-casing", ""] {
    for path in paths {
      drawn.add("<path class='{class}{suffix}' transform='{transform}' d='{path}'/>")
    }
  }

  drawn
}

// Writes lines in SVG.
import markup
import vectors { Vec2 }

pub fn path_through(points: [Vec2<F64>]) -> Text {
  var path = "M"
  for at, point in points {
    if at > 0 { path.add("L") }
    path.add("{point.x.round_to(1)} {point.y.round_to(1)}")
  }

  path
}

// No one color shows on all the paint, so a line is drawn over a wider one, its casing. The style
// sheet gives their colors and widths, as `class` and `class`-casing. If the two are opaque and
// differ by 9 to 1 or more, one of them has a contrast of 3 to 1 with any ground.
pub fn cased(class: Literal, paths: [Text], transform: Text? = none) -> Html {
  var drawn: Html = ""

  // All the casings go first, so that none cuts across another path's line.
  for path in paths {
    drawn.add("<path class='{class}-casing' transform='{transform}' d='{path}'/>")
  }

  for path in paths {
    drawn.add("<path class='{class}' transform='{transform}' d='{path}'/>")
  }

  drawn
}

// Writes lines in SVG.
import vectors { Vec2 }

pub fn path_through(points: [Vec2<F64>]) -> Text {
  "M" + points.map(point => "{point.x.round_to(1)} {point.y.round_to(1)}").join("L")
}

// A stroke looks the same from both ends, so arrows show which way the wind blows along it.
import vectors { Vec2, vec2 }
import ./flow { Flow }

// A piece of a streamline, from its tail to its tip.
pub type Arrow = List<Vec2<F64>>

const steps_each_way = 6

// Points in staggered rows, `spacing` apart, in a rectangle of this extent.
pub fn sites(extent: Vec2<F64>, spacing: F64) -> List<Vec2<F64>> {
  require spacing > 0.0

  var points = List<Vec2<F64>>(), y = spacing / 2.0, is_indented = false
  while y < extent.y {
    var x = if is_indented { spacing } else { spacing / 2.0 }
    while x < extent.x {
      points.push(vec2(x, y))
      x += spacing
    }

    y += spacing * 3.0.sqrt() / 2.0
    is_indented = not is_indented
  }

  points
}

fn follow(flow: Flow, start: Vec2<F64>, distance: F64) -> List<Vec2<F64>>? {
  var points = List<Vec2<F64>>(), point = start
  for _ in 0..steps_each_way {
    point = try flow.step(point, distance / F64(steps_each_way))
    points.push(point)
  }

  // Where winds meet head-on, a streamline stalls or doubles back, and its tip could point
  // anywhere.
  if (point - start).length() < 0.93 * distance.abs() { none } else { points }
}

// Returns none if the streamline through `middle` is too short or too crooked for an arrow.
pub fn through(flow: Flow, middle: Vec2<F64>, length: F64) -> Arrow? {
  var arrow = (try follow(flow, middle, -length / 2.0)).reversed()
  arrow.push(middle)
  arrow + try follow(flow, middle, length / 2.0)
}

// Finds whirls: still points that the wind goes all the way round.
import math { tau }
import vectors { Vec2, vec2 }
import ./field { Field }

pub type Spin = clockwise | counterclockwise

// `center` is in pixels.
pub data Whirl { center: Vec2<F64>, spin: Spin }

// How much of the wind must go round, on average, and not straight in or out.
const min_swirl = 0.5

// Whether the wind may be zero between the four pixels that meet at (x, y).
fn may_be_still(winds: Field, x: Int, y: Int) -> Bool {
  [some(a), some(b), some(c), some(d)] = [
    winds.at(x - 1, y - 1),
    winds.at(x, y - 1),
    winds.at(x - 1, y),
    winds.at(x, y),
  ] else return false
  corners = [a.wind, b.wind, c.wind, d.wind]
  corners.any(air => air.east <= 0)
    and corners.any(air => air.east >= 0)
    and corners.any(air => air.north <= 0)
    and corners.any(air => air.north >= 0)
}

// The unit vector from a circle's center to one of the steps round it.
fn spoke(step: Int, steps: Int) -> Vec2<F64> {
  angle = tau * F64(step) / F64(steps)
  vec2(angle.cos(), angle.sin())
}

// Returns none off the map, in a blank and in still air.
fn heading_at(winds: Field, point: Vec2<F64>) -> Vec2<F64>? {
  estimate = try winds.cells[try winds.index_under(point)]
  estimate.wind.on_map().normalize()
}

// Walks round a circle a pixel at a time. Returns none unless the wind goes one way at every step.
fn spin_around(winds: Field, center: Vec2<F64>, radius: F64) -> Spin? {
  steps = (tau * radius).ceil().to_int() else panic("a radius is finite")

  // The circle is closed, so the first step follows the last.
  var previous = try heading_at(winds, center + spoke(steps - 1, steps) * radius)
  var total_swirl = 0.0
  for step in 0..steps {
    outward = spoke(step, steps)
    heading = try heading_at(winds, center + outward * radius)

    // Opposite winds that only slide past each other flip at the line between them.
    if previous.dot(heading) <= 0.0 { return none }
    previous = heading

    // The y axis points down, so this is positive for clockwise.
    swirl = outward.cross(heading)
    if swirl == 0.0 or swirl * total_swirl < 0.0 { return none }
    total_swirl += swirl
  }

  if total_swirl.abs() < min_swirl * F64(steps) { return none }
  if total_swirl > 0.0 { :clockwise } else { :counterclockwise }
}

// The whirls that hold together at `radius` pixels from their centers.
pub fn find(winds: Field, radius: F64) -> List<Whirl> {
  require radius > 0.0

  var found = List<Whirl>()
  for y in 1..winds.height {
    for x in 1..winds.width {
      center = vec2(F64(x), F64(y))
      if may_be_still(winds, x, y)
          and found.all(other => (other.center - center).length() > 2.0 * radius)
          and spin_around(winds, center, radius) is some(spin) {
        found.push(Whirl { center, spin })
      }
    }
  }

  found
}

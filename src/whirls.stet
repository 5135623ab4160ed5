// Finds whirls: still points that the wind goes all the way round.
import math { tau }
import vectors { Vec2, vec2 }
import ./field { Field }

pub type Spin = clockwise | counterclockwise

// `center` is in pixels.
pub data Whirl { center: Vec2<F64>, spin: Spin }

// How much of the wind must go round, on average, and not straight in or out.
const min_swirl = 0.5

// Whether the wind may be zero between the four pixels that meet at (x, y).
fn may_be_still(winds: Field, x: Int, y: Int) -> Bool {
  [some(a), some(b), some(c), some(d)] = [
    winds.at(x - 1, y - 1),
    winds.at(x, y - 1),
    winds.at(x - 1, y),
    winds.at(x, y),
  ] else return false
  corners = [a.wind, b.wind, c.wind, d.wind]
  corners.any(air => air.east <= 0)
    and corners.any(air => air.east >= 0)
    and corners.any(air => air.north <= 0)
    and corners.any(air => air.north >= 0)
}

fn steps_round(radius: F64) -> Int {
  (tau * radius).ceil().to_int() else panic("a radius is finite")
}

// The unit vector from a circle's center to one of the steps round it.
fn spoke(step: Int, steps: Int) -> Vec2<F64> {
  angle = tau * F64(step) / F64(steps)
  vec2(angle.cos(), angle.sin())
}

// Returns none off the map, in a blank and in still air.
fn heading_at(winds: Field, point: Vec2<F64>) -> Vec2<F64>? {
  estimate = try winds.cells[try winds.index_under(point)]
  estimate.wind.on_map().normalize()
}

// Whether there's a wind at this step round a whirl, and it blows the way that the whirl turns.
// Only claims use this.
fn goes_with(whirl: Whirl, winds: Field, radius: F64, step: Int) -> Bool {
  outward = spoke(step, steps_round(radius))
  heading = heading_at(winds, whirl.center + outward * radius) else return false
  match whirl.spin {
    :clockwise => outward.cross(heading) > 0.0
    :counterclockwise => outward.cross(heading) < 0.0
  }
}

// Walks round a circle a pixel at a time. Returns none unless the wind goes one way at every step.
fn spin_around(winds: Field, center: Vec2<F64>, radius: F64) -> Spin? {
  claim if result is some(spin) {
    every step in 0..steps_round(radius) { goes_with(Whirl { center, spin }, winds, radius, step) }
  }

  steps = steps_round(radius)

  // The circle is closed, so the first step follows the last.
  var previous = try heading_at(winds, center + spoke(steps - 1, steps) * radius)
  var total_swirl = 0.0, spin_so_far: Spin? = none
  for step in 0..steps {
    invariant every earlier in 0..step {
      spin_so_far is some(spin) and goes_with(Whirl { center, spin }, winds, radius, earlier)
    }

    outward = spoke(step, steps)
    heading = try heading_at(winds, center + outward * radius)

    // Opposite winds that only slide past each other flip at the line between them.
    if previous.dot(heading) <= 0.0 { return none }
    previous = heading

    // The y axis points down, so this is positive for clockwise.
    swirl = outward.cross(heading)
    spin: Spin = if swirl > 0.0 {
      :clockwise
    } else if swirl < 0.0 {
      :counterclockwise
    } else {
      return none
    }

    if spin_so_far is some(before) and before != spin { return none }
    spin_so_far = spin
    total_swirl += swirl
  }

  if total_swirl.abs() < min_swirl * F64(steps) { none } else { spin_so_far }
}

// The whirls that hold together at `radius` pixels from their centers.
pub fn find(winds: Field, radius: F64) -> List<Whirl> {
  require radius > 0.0
  claim every whirl in result {
    every step in 0..steps_round(radius) { goes_with(whirl, winds, radius, step) }
  }

  var found = List<Whirl>()
  for y in 1..winds.height {
    for x in 1..winds.width {
      center = vec2(F64(x), F64(y))
      if may_be_still(winds, x, y)
          and found.all(other => (other.center - center).length() > 2.0 * radius)
          and spin_around(winds, center, radius) is some(spin) {
        found.push(Whirl { center, spin })
      }
    }
  }

  found
}

// Cuts a coast's outline or a route down to what a renderer can draw, in the sheet's units.
import vectors { Vec2, vec2 }

pub type Corners = List<Vec2<F64>>

// Leaves out what's beyond a straight edge. `depth` is how far inside it a point is.
fn cut_at_edge(corners: Corners, is_ring: Bool, depth: fn(Vec2<F64>) -> F64) -> Corners {
  var kept: Corners = []
  var previous = (if is_ring { corners.last() } else { corners.first() }) else return []
  for corner in corners {
    (before, after) = (depth(previous), depth(corner))
    if (before < 0.0) != (after < 0.0) {
      kept.push(previous.mix(corner, before / (before - after)))
    }

    if after >= 0.0 { kept.push(corner) }
    previous = corner
  }

  kept
}

// Keeps the part that's in the rectangle from `low` to `high`.
pub fn within(corners: Corners, low: Vec2<F64>, high: Vec2<F64>, is_ring: Bool) -> Corners {
  var kept = cut_at_edge(corners, is_ring, point => point.x - low.x)
  kept = cut_at_edge(kept, is_ring, point => high.x - point.x)
  kept = cut_at_edge(kept, is_ring, point => point.y - low.y)
  cut_at_edge(kept, is_ring, point => high.y - point.y)
}

// In a close view, a continent's far corners overflow librsvg's numbers, and it fills the wrong
// side of the shore. This keeps the part that's within `bound` of the origin each way.
pub fn clipped(corners: Corners, bound: F64, is_ring: Bool) -> Corners {
  within(corners, vec2(-bound, -bound), vec2(bound, bound), is_ring)
}

// Leaves out each corner that's within `spacing` of the last one kept, and all of a mere speck.
pub fn thinned(corners: Corners, spacing: F64) -> Corners {
  var kept: Corners = []
  for corner in corners {
    if kept.last() is some(last) and (corner - last).length() < spacing { continue }
    kept.push(corner)
  }

  if kept.size > 1 { kept } else { [] }
}

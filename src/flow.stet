// Follows streamlines across a map.
import vectors { Vec2 }
import ./field { Field }
import ./grid { Grid }

// The way that the wind blows at each pixel, as a unit vector. It's zero in still air and in
// blanks.
pub type Flow { pub readonly headings: Grid<Vec2<F32>> }

// `pixel` is a pixel's shape on the sheet. A whole number of them is stretched to fill the view, so
// on a coarse map they're far from square, and a heading has to allow for that.
pub fn Flow.new(winds: Field, pixel: Vec2<F64>) -> Flow {
  headings = grid.filled_by(winds.width, winds.height, (x, y) => {
    estimate = winds.at(x, y) else return Vec2.zero<F32>()
    (estimate.wind.on_map() / pixel).normalize_or_zero().to_f32()
  })

  Flow { headings }
}

// Returns none off the map, in a blank and in still air.
inline fn Flow.pixel_heading(self, point: Vec2<F64>) -> Vec2<F64>? {
  heading = @headings.cells[try @headings.index_under(point)]
  if heading == Vec2.zero() { none } else { heading.to_f64() }
}

// This is shorter than a unit vector beside a blank, or where neighboring pixels disagree.
inline fn Flow.smooth_heading(self, point: Vec2<F64>) -> Vec2<F64> {
  var sum = Vec2.zero<F32>()
  for (index, share) in @headings.surrounding(point) { sum += @headings.cells[index] * share }
  sum.to_f64()
}

// Moves `distance` pixels downwind, or upwind if it's negative, or returns none if the streamline
// ends. It goes by the heading halfway along the step, since the one at the start would make a
// circle spiral outward.
pub inline fn Flow.step(self, point: Vec2<F64>, distance: F64) -> Vec2<F64>? {
  halfway = point + try @pixel_heading(point) * (distance / 2.0)
  if @pixel_heading(halfway) is none { return none }

  next = point + @smooth_heading(halfway) * distance
  if @pixel_heading(next) is none { none } else { next }
}

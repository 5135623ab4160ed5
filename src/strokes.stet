// Line integral convolution: each pixel is the mean of the noise along the streamline through it.
import math { pi }
import random
import vectors { Vec2 }
import ./flow { Flow }
import ./grid { Grid }

// A value for each pixel, which averages 0.
pub type Texture = Grid<F32>

// The lengths here are in pixels of a map of this size, and grow with the map.
const reference_side = 1500.0
const step_length = 1.4
const steps_each_way = 44

// Fine noise makes single bristles, and coarse noise gathers them into strokes.
table Layer | spacing: F64 | strength: F32 {
  bristles  | 1.4          | 1.0
  tufts     | 3.5          | 0.6
  strokes   | 9.0          | 0.3
}

// A raised cosine, so that strokes taper at their ends. The pixel's own weight is 1.
const weights = List.filled_by(steps_each_way, index => {
  F32(0.5 + 0.5 * (pi * F64(index + 1) / F64(steps_each_way + 1)).cos())
})

const total_weight = 1.0 + 2.0 * weights.sum()

// On a small map the brush stops shrinking, since a bristle can't be finer than a pixel.
fn brush_scale(width: Size, height: Size) -> F64 {
  max(F64(max(width, height)) / reference_side, 1.0 / Layer.bristles.spacing)
}

inline fn interpolate(texture: Texture, point: Vec2<F64>) -> F32 {
  var sum: F32 = 0.0
  for (index, share) in texture.surrounding(point) { sum += texture.cells[index] * share }
  sum
}

fn lattice_points(pixels: Size, spacing: F64) -> Size {
  ((F64(pixels) / spacing).to_int() else panic("a spacing is positive")) + 1
}

pub fn noise(width: Size, height: Size, seed: Int) -> Texture uses nothing {
  var rng = random.new(seed)
  var sum = grid.filled_by(width, height, (_, _) => F32(0.0))
  for layer in Layer.all {
    spacing = layer.spacing * brush_scale(width, height)
    (columns, rows) = (lattice_points(width, spacing), lattice_points(height, spacing))
    cells = List.filled_by(columns * rows, _ => F32(rng.normal()) * layer.strength)
    lattice = Grid { width: columns, height: rows, cells }
    sum = grid.filled_by(width, height, (x, y) => {
      sum.at(x, y) + interpolate(lattice, grid.center(x, y) / spacing)
    })
  }

  sum
}

fn sum_along(grain: Texture, flow: Flow, start: Vec2<F64>, step: F64) -> F32 {
  var point = start, sum: F32 = 0.0
  for weight in weights {
    point = flow.step(point, step) else break
    sum += weight * interpolate(grain, point)
  }

  sum
}

// Where a streamline ends early, the rest of it counts as 0, which is the noise's mean. So still
// air comes out smooth, and not as raw speckle.
pub fn smear(grain: Texture, flow: Flow) -> Texture {
  require grain.width == flow.headings.width, grain.height == flow.headings.height

  step = step_length * brush_scale(grain.width, grain.height)
  grid.filled_by(grain.width, grain.height, (x, y) => {
    downwind = sum_along(grain, flow, grid.center(x, y), step)
    upwind = sum_along(grain, flow, grid.center(x, y), -step)
    (grain.at(x, y) + (downwind + upwind)) / total_weight
  })
}

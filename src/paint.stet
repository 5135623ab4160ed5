// Colors the smeared noise. The hue carries the data, and the strokes only lighten and darken it.
import colors { Color }
import parallel
import vectors { Vec3, vec3 }
import ./blend { Estimate }
import ./change { Change }
import ./field { Field }
import ./grid { Grid }
import ./strokes { Texture }

// A color's lightness, a and b in Oklab, where colors mix evenly to the eye.
type Pigment = Vec3<F64>

fn hex(code: Str) -> Color { colors.parse(code) else panic("that's a color") }

fn pigment(color: Color) -> Pigment {
  (lightness, a, b) = color.to_oklab()
  vec3(lightness, a, b)
}

fn color_of(mixed: Pigment) -> Color { colors.oklab(mixed.x, mixed.y, mixed.z) }

pub const paper = hex("#f6f0e2")
const paper_pigment = pigment(paper)

// From still air to the top of the scale, at even steps.
const speed_ramp = [
  "#1c2552", "#1c4d80", "#1b7f98", "#4aae9f", "#c3c981", "#f5c164", "#f08f4f",
].map(code => pigment(hex(code)))

// How far a unit of texture changes the lightness.
const contrast = 0.26

// With less support than this the brush runs dry, and the paint ends in streaks. A thin wash goes
// on to the end of the reach, so that only a pixel with no wind looks blank.
const full_support = 0.004
const wash = 0.14

fn speed_pigment(share: F64) -> Pigment {
  require 0.0 <= share <= 1.0

  position = share * F64(speed_ramp.size - 1)
  below = position.to_int_clamped(0, speed_ramp.size - 2)
  speed_ramp[below].mix(speed_ramp[below + 1], position - F64(below))
}

// The color for a speed that's `share` of the way up the scale.
pub fn speed_color(share: F64) -> Color { color_of(speed_pigment(share)) }

table class_code(class: Change) -> Str {
  :reversing => "#b8564a"
  :turning   => "#e2b45e"
  :steady    => "#2b6f8e"
  :calm      => "#aaa6bd"
}

pub fn class_color(class: Change) -> Color { hex(class_code(class)) }

const class_pigments = Change.all.map(class => pigment(class_color(class)))

fn brushed(base: Pigment, stroke: F64) -> Pigment { base + vec3(contrast * stroke, 0.0, 0.0) }

fn speed_pixel(estimate: Estimate, stroke: F64, top_knots: Int) -> Color {
  wet = brushed(speed_pigment(estimate.wind.knots() / F64(top_knots)), stroke)
  load = (F64(estimate.support) / full_support).sqrt()
  cover = (3.0 * load - 1.0 - 3.0 * stroke).clamp(wash, 1.0)
  color_of(paper_pigment.mix(wet, cover))
}

// No wind may be faster than `top_knots`, which is the top of the scale.
pub fn speeds(winds: Field, texture: Texture, top_knots: Int) -> Grid<Color> {
  require texture.width == winds.width, texture.height == winds.height
  claim result.width == winds.width and result.height == winds.height
  claim every index, cell in winds.cells {
    if cell is none { result.cells[index] == paper }
  }

  cells = parallel.filled_by(winds.cells.size, index => {
    estimate = winds.cells[index] else return paper
    speed_pixel(estimate, texture.cells[index], top_knots)
  })

  Grid { width: winds.width, height: winds.height, cells }
}

// Eases off the strongest strokes, which could otherwise pass for another class's color.
fn softened(stroke: F64) -> F64 { 0.35 * (stroke / 0.3).tanh() }

fn class_pixel(class: Change, stroke: F32) -> Color {
  color_of(brushed(class_pigments[Int(class)], softened(stroke)))
}

pub spec fn is_shade_of(color: Color, class: Change) -> Bool {
  any stroke: F32 { color == class_pixel(class, stroke) }
}

// The paint doesn't run dry here, so that every pixel's class shows.
pub fn classes(changes: Grid<Change?>, texture: Texture) -> Grid<Color> {
  require texture.width == changes.width, texture.height == changes.height
  claim result.width == changes.width and result.height == changes.height
  claim every index, cell in changes.cells {
    if cell is some(class) {
      is_shade_of(result.cells[index], class)
    } else {
      result.cells[index] == paper
    }
  }

  cells = parallel.filled_by(changes.cells.size, index => {
    class = changes.cells[index] else return paper
    class_pixel(class, texture.cells[index])
  })

  Grid { width: changes.width, height: changes.height, cells }
}

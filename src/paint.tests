import vectors { vec2 }
import ./flow { Flow }
import ./samples
import ./wind { Wind }

test "the scale runs from indigo to orange" {
  expect speed_color(0.0) == hex("#1c2552")
  expect speed_color(1.0) == hex("#f08f4f")
}

test "paint covers the wind, even still air, and doesn't smear into a blank" {
  knots = each(0.0, 10.0, 20.0)
  winds = samples.square(20, (east, _) => if east < 0.0 { vec2(knots, 0.0) } else { none })
  picture = speeds(winds, strokes.smear(strokes.noise(20, 20, 1), Flow(winds, vec2(1.0, 1.0))), 20)
  for index, color in picture.cells { expect (color == paper) == (index % 20 >= 10) }
}

test "a brushed pixel is nearer to its own class's color than to any other" {
  class = each(Change.all)
  flow = samples.square_flow(30, (_, _) => vec2(5.0, 0.0))
  changes = grid.filled_by<Change?>(30, 30, (_, _) => class)
  for color in classes(changes, strokes.smear(strokes.noise(30, 30, 1), flow)).cells {
    expect Change.all.min_by(other => (pigment(class_color(other)) - pigment(color)).length())
      == class
  }
}

test "no stroke is strong enough to make one class look like another, or like a blank" {
  class = each(Change.all)
  swatches = Change.all.map(class_color) + [paper]
  for hundredths in -500..=500 {
    shade = pigment(class_pixel(class, F32(hundredths) / 100.0))
    expect swatches.min_by(swatch => (pigment(swatch) - shade).length()) == class_color(class)
  }
}

test "a wind at the very edge of reach doesn't look blank" {
  faint = Estimate { wind: Wind.blowing_from(0.0, F64(each(0..20))), support: 0.0 }
  expect speed_pixel(faint, each(-0.5, 0.0, 0.5), 20) != paper
}

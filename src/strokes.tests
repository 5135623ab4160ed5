import vectors { vec2 }
import ./samples

// How much the texture changes between pixels that are this far apart.
fn roughness(texture: Texture, right: Int, down: Int) -> F32 {
  var sum: F32 = 0.0
  for y in 1..texture.height - 1 {
    for x in 1..texture.width - 1 {
      sum += (texture.at(x, y) - texture.at(x + right, y + down)).abs()
    }
  }

  sum
}

test "the seed decides the noise" {
  expect noise(20, 10, 7) == noise(20, 10, 7)
  expect noise(20, 10, 7) != noise(20, 10, 8)
}

test "strokes are smooth along the wind, and rough across it" {
  (east, north) = each((1, 0), (0, 1), (1, 1), (-1, 1))
  flow = samples.square_flow(48, (_, _) => vec2(F64(east), F64(north)))
  texture = smear(noise(48, 48, 1), flow)
  expect roughness(texture, east, -north) * 4.0 < roughness(texture, north, east)
}

test "a pixel is the mean of the noise along its streamline" {
  flow = samples.square_flow(91, (_, north) => if north == 0.0 { vec2(5.0, 0.0) } else { none })
  ramp = grid.filled_by(91, 91, (x, y) => F32(x + 100 * y))
  expect F64(smear(ramp, flow).at(45, 45)).is_near(4545.0, 0.01)
}

test "a speck in a whirl is smeared both ways round its circle, and nowhere else" {
  whirl = samples.square_flow(41, (east, north) => vec2(-north, east))
  speck = grid.filled_by(41, 41, (x, y) => F32(if x == 35 and y == 20 { 1 } else { 0 }))
  texture = smear(speck, whirl)
  expect texture.at(20, 5) > 0.0 and texture.at(20, 35) > 0.0
  for index, value in texture.cells {
    if value != 0.0 {
      expect F64(index % 41 - 20).hypot(F64(index / 41 - 20)).is_near(15.0, 1.0)
    }
  }
}

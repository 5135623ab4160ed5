import ./samples

test "a whirl is found once, at its center, turning the right way" (
  right: i8,
  up: i8,
  is_clockwise: Bool,
) {
  (center_east, center_north) = (F64(right) / 16.0, F64(up) / 16.0)

  // Going clockwise, the wind to the north of the center blows east.
  turn = if is_clockwise { 1.0 } else { -1.0 }
  winds = samples.square(32, (east, north) => vec2(north - center_north, center_east - east) * turn)
  [whirl] = find(winds, 5.0) else panic("there isn't just one whirl")
  expect (whirl.spin == :clockwise) == is_clockwise
  expect (whirl.center - vec2(16.0 + center_east, 16.0 - center_north)).length() < 0.75
}

test "a spiral is a whirl, unless it goes nearly straight in" {
  (turn, count) = each((1.0, 1), (0.3, 0), (0.0, 0))
  winds = samples.square(32, (east, north) => vec2(north, -east) * turn - vec2(east, north))
  expect find(winds, 5.0).size == count
}

test "a saddle, a shear and still air aren't whirls" {
  expect find(samples.square(32, (east, north) => vec2(north, east)), 5.0).is_empty()
  expect find(samples.square(32, (_, north) => vec2(north, 0.0)), 5.0).is_empty()
  expect find(samples.square(32, (east, north) => vec2(1.0, 0.0175) * (north - 0.0175 * east)), 2.0)
    .is_empty()
  expect find(samples.square(32, (_, _) => vec2(0.0, 0.0)), 5.0).is_empty()
}

test "winds that slide past each other at any angle aren't a whirl" (degrees: u8, offset: i8) {
  along = vec2(F64(degrees).to_radians().cos(), F64(degrees).to_radians().sin())
  winds = samples.square(
    32,
    (east, north) => along * (along.cross(vec2(east, north)) + F64(offset) / 64.0),
  )
  expect find(winds, each(2.0, 5.0)).is_empty()
}

test "a hairpin bend isn't a whirl, whichever way it opens" {
  radius = each(2.0, 5.0)
  marked = List.filled_by(360, degrees => degrees).filter(degrees => {
    opening = vec2(F64(degrees).to_radians().cos(), F64(degrees).to_radians().sin())
    side = opening.perpendicular()

    // The wind comes in along one side, goes round half a circle, and leaves along the other.
    winds = samples.square(16, (east, north) => {
      offset = vec2(east, north)
      opening * offset.dot(side) - side * min(offset.dot(opening), 0.0)
    })

    not find(winds, radius).is_empty()
  })

  expect marked == []
}

test "a whirl isn't guessed at across a blank" {
  winds = samples.square(32, (east, north) => if east < 3.0 { vec2(north, -east) } else { none })
  expect find(winds, 5.0).is_empty()
}

test "a small patch of contrary wind, still air or blank anywhere on its circle spoils a whirl" {
  turn_in_patch: F64? = each(-1.0, 0.0, none)
  for degrees in 0..360 by 5 {
    patch = vec2(F64(degrees).to_radians().cos(), F64(degrees).to_radians().sin()) * 10.0
    winds = samples.square(24, (east, north) => {
      turn = if (vec2(east, north) - patch).length() < 1.3 { try turn_in_patch } else { 1.0 }
      vec2(north, -east) * turn
    })

    expect find(winds, 10.0).is_empty()
  }
}

test "two whirls side by side are both found, each with its own spin" {
  winds = samples.square(32, (east, north) => {
    if east < 0.0 { vec2(north, -east - 8.0) } else { vec2(-north, east - 8.0) }
  })

  expect find(winds, 5.0) == [
    Whirl { center: vec2(8.0, 16.0), spin: :clockwise },
    Whirl { center: vec2(24.0, 16.0), spin: :counterclockwise },
  ]
}

import vectors { vec2 }
import ./samples

test "a step goes downwind, or upwind if it's negative" {
  northward = samples.square_flow(10, (_, _) => vec2(0.0, 7.0))
  expect northward.step(vec2(5.0, 5.0), 2.0) == vec2(5.0, 3.0)
  expect northward.step(vec2(5.0, 5.0), -2.0) == vec2(5.0, 7.0)
  expect northward.step(vec2(5.0, 1.0), 2.0) is none
}

test "a streamline ends at a blank or at still air" {
  beyond: Vec2<F64>? = each(none, vec2(0.0, 0.0))
  eastward = samples.square_flow(10, (east, _) => if east < 0.0 { vec2(7.0, 0.0) } else { beyond })
  expect eastward.step(vec2(3.2, 5.0), 1.0) == vec2(4.2, 5.0)
  expect eastward.step(vec2(4.2, 5.0), 1.0) is none
}

test "a streamline round a whirl keeps to its circle" {
  whirl = samples.square_flow(60, (east, north) => vec2(-north, east))
  var point = vec2(50.0, 30.0)
  for _ in 0..126 {
    point = whirl.step(point, 1.0) else panic("the streamline ended")
    expect (point - vec2(30.0, 30.0)).length().is_near(20.0, 0.5)
  }
}

import ./blend { Estimate }
import ./calms { CalmKnots, calm_limit }

type Degrees = Int where 0 <= it < 360
type Breeze = Int where 3 <= it <= 250

const three_knots = 3_000_000

// The rule in a sailor's terms, with no vectors.
fn class_by_bearings(a: Int, b: Int) -> Change {
  turn = min((a - b).abs(), 360 - (a - b).abs())
  if turn >= 120 { :reversing } else if turn <= 45 { :steady } else { :turning }
}

test "the class follows the angle between two bearings" (
  a: Degrees,
  before: Breeze,
  after: Breeze,
) {
  first = Wind.blowing_from(F64(a), F64(before))
  for b in 0..360 {
    expect classify(first, Wind.blowing_from(F64(b), F64(after)), three_knots)
      == class_by_bearings(a, b)
  }
}

test "faint winds that are 120 degrees apart are reversing, if they aren't calm" {
  (first, second) = (Wind.blowing_from(20.0, 0.02), Wind.blowing_from(140.0, 0.02))
  expect classify(first, second, calm_limit(0.01)) == :reversing
}

test "at any limit, winds that just blow are classed by their bearings, and slower ones are calm" (
  a: Degrees,
  knots: CalmKnots,
) {
  (first, limit) = (Wind.blowing_from(F64(a), knots), calm_limit(knots))
  for b in 0..360 {
    expect classify(first, Wind.blowing_from(F64(b), knots), limit) == class_by_bearings(a, b)
    expect classify(first, Wind.blowing_from(F64(b), knots * 0.999), limit) == :calm
  }
}

test "a turn counts to the nearest degree, to the left or the right" (from: Degrees) {
  (turn, class) = each(
    (45.49, Change.steady),
    (45.51, Change.turning),
    (119.49, Change.turning),
    (119.51, Change.reversing),
  )

  to = (F64(from) + each(turn, -turn)).floor_mod(360.0)
  expect classify(Wind.blowing_from(F64(from), 20.0), Wind.blowing_from(to, 30.0), three_knots)
    == class
}

test "a wind just under the limit is calm, and one at the limit isn't" {
  gale = Wind.blowing_from(0.0, 40.0)
  for bearing in 0..360 {
    expect classify(gale, Wind.blowing_from(F64(bearing), 2.998), three_knots) == :calm
    expect classify(gale, Wind.blowing_from(F64(bearing), 3.0), three_knots) != :calm
  }
}

test "a wind at a limit that's between two units isn't calm" {
  knots = 182.04837152468272
  for bearing in 0..360 {
    air = Wind.blowing_from(F64(bearing), knots)
    expect classify(air, air, calm_limit(knots)) == :steady
  }
}

test "still air is calm at the lowest limit" {
  still = Wind { east: 0, north: 0 }
  expect classify(still, still, calm_limit(0.01)) == :calm
}

fn row_of(bearings: [F64?]) -> Field {
  grid.filled_by(bearings.size, 1, (x, _) => {
    bearings[x].map(from => Estimate { wind: Wind.blowing_from(from, 10.0), support: 1.0 })
  })
}

test "only pixels with a wind in both seasons are classed" {
  winter = row_of([45.0, 350.0, 0.0, 45.0, none, none])
  summer = row_of([225.0, 10.0, 90.0, none, 45.0, none])
  expect compare(winter, summer, three_knots).cells
    == [:reversing, :steady, :turning, none, none, none]
}

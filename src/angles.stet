// How claims speak of the angle between two winds. The code that they check does its own
// arithmetic and mustn't use any of this, or one slip would change both.
import ./wind { Wind }

pub spec fn dot(a: Wind, b: Wind) -> Int { a.east * b.east + a.north * b.north }
spec fn cross(a: Wind, b: Wind) -> Int { a.east * b.north - a.north * b.east }

// Both parts are in billionths.
pub data Angle { cosine: Int, sine: Int }

pub fn Angle.of_degrees(degrees: F64) -> Angle {
  [some(cosine), some(sine)] = [degrees.to_radians().cos(), degrees.to_radians().sin()].map(
    part => (part * 1e9).round().to_int()
  ) else panic("an angle is finite")
  Angle { cosine, sine }
}

// The sine of `angle` minus the turn isn't negative, whichever way the wind turns.
pub spec fn turns_at_most(a: Wind, b: Wind, angle: Angle) -> Bool {
  angle.sine * dot(a, b) - angle.cosine * cross(a, b).abs() >= 0
}

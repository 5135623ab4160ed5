// Says which winds are too light to count. A calm has no direction to compare, and stops a dhow.
import ./angles { dot }
import ./wind { Wind }

// A wind is calm below this speed. It can't be 0, since still air has no direction to compare.
pub type CalmKnots = F64 where 0.01 <= it <= 250.0, "must be 0.01 to 250 knots"

// The same, in a Wind's units.
pub type CalmLimit = wind.Component where it > 0

// This rounds down, so that a reading of exactly `knots` is never calm.
pub fn calm_limit(knots: CalmKnots) -> CalmLimit {
  (knots * F64(wind.units_per_knot)).floor().to_int() else panic("a limit is finite")
}

// Rounding can take most of a unit off a reading's speed, so one at the limit is allowed that much.
pub fn is_calm(air: Wind, limit: CalmLimit) -> Bool {
  air.east * air.east + air.north * air.north <= (limit - 1) * (limit - 1)
}

// The claims have their own term, so that a slip in `is_calm` can't hide in them.
pub spec fn blows(air: Wind, limit: Int) -> Bool { dot(air, air) > (limit - 1) * (limit - 1) }

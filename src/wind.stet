// A wind is a vector of whole millionths of a knot, so that the rules about blending and comparing
// winds are exact. That keeps the bearing of the faintest wind that --calm can let through to a
// hundredth of a degree.
import vectors { Vec2, vec2 }
import ./lengths

pub const units_per_knot = 1_000_000

// The strongest gust ever measured was 220 knots, so more than this is a mistake, or a marker such
// as 999 for a missing reading.
const max_knots = 250
const max_units = max_knots * units_per_knot

pub type Knots = F64 where 0.0 <= it <= F64(max_knots), "must be 0 to 250 knots"
pub type Bearing = F64 where 0.0 <= it <= 360.0, "must be 0 to 360 degrees"
pub type Component = Int where -max_units <= it <= max_units

// Where the air is going, so a north wind has a negative `north`.
pub data Wind { east: Component, north: Component }

pub fn to_units(knots: F64) -> Component {
  (knots * F64(units_per_knot)).round().to_int() else panic("a speed is a finite number")
}

// The wind that blows from `bearing`, in degrees clockwise from north, as sailors name it.
pub fn Wind.blowing_from(bearing: Bearing, knots: Knots) -> Wind {
  angle = bearing.to_radians()
  Wind { east: to_units(-knots * angle.sin()), north: to_units(-knots * angle.cos()) }
}

pub fn Wind.knots(self) -> F64 { @on_map().length() }

// Whether the wind's exact speed is no more than `limit`, in units.
pub spec fn Wind.is_at_most(self, limit: Int) -> Bool { lengths.is_at_most(@east, @north, limit) }

// The rounding in `knots` is far less than a unit.
pub proof fn knots_is_close(air: Wind, top: Int) {
  require 0 <= top <= 1000, air.knots() + 0.5e-6 <= F64(top)
  claim air.is_at_most(top * units_per_knot)

  spec (x, y, t) = (F64(air.east), F64(air.north), F64(top) * 1e6)
  spec limit = top * units_per_knot
  prove top >= 1
  prove x * x + y * y + 1e5 <= t * t
  prove (F64(air.east * air.east) - x * x).abs() <= 1e3
  prove (F64(air.north * air.north) - y * y).abs() <= 1e3
  prove (F64(limit * limit) - t * t).abs() <= 1e4
  prove F64(air.east * air.east) + F64(air.north * air.north) + 1e4 <= F64(limit * limit)
}

// The wind in knots, on a map whose y axis points down.
pub fn Wind.on_map(self) -> Vec2<F64> { vec2(F64(@east), F64(-@north)) / F64(units_per_knot) }

pub type Quarter = north | east | south | west

pub spec fn part_toward(quarter: Quarter, east: Int, north: Int) -> Int {
  match quarter {
    :north => north
    :east => east
    :south => -north
    :west => -east
  }
}

pub spec fn Wind.toward(self, quarter: Quarter) -> Int { part_toward(quarter, @east, @north) }

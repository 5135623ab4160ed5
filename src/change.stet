// Classes how the wind changes from one season to another.
import parallel
import ./angles { Angle, dot, turns_at_most }
import ./calms { CalmLimit, blows }
import ./field { Field }
import ./grid { Grid }
import ./wind { Wind }

pub type Change = reversing | turning | steady | calm

// A turn counts to the nearest degree, so that readings exactly 45 or 120 degrees apart don't fall
// either way by rounding. These are the tangents, in ten-thousandths, of 45.5 degrees from the same
// direction and of 60.5 degrees from the opposite one.
const steady_slope = 10_176
const reversing_slope = 17_675
const slope_unit = 10_000

// The claims' angles are worked out from degrees, so that they owe nothing to the slopes above.
const just_steady = Angle.of_degrees(45.499)
const just_past_steady = Angle.of_degrees(45.501)
const nearly_reversing = Angle.of_degrees(119.499)
const just_reversing = Angle.of_degrees(119.501)

pub fn classify(a: Wind, b: Wind, limit: CalmLimit) -> Change {
  claim (result == :calm) == not (blows(a, limit) and blows(b, limit))

  // The lines are at 45.5 and 119.5 degrees, to a thousandth of a degree.
  claim if result != :calm and turns_at_most(a, b, just_steady) { result == :steady }
  claim if result == :steady { turns_at_most(a, b, just_past_steady) }
  claim if result == :reversing { not turns_at_most(a, b, nearly_reversing) }
  claim if result != :calm and not turns_at_most(a, b, just_reversing) { result == :reversing }

  // A reversing wind has turned by more than a right angle, and a steady one by less.
  claim if result == :reversing { dot(a, b) < 0 }
  claim if result == :steady { dot(a, b) > 0 }
  claim if blows(a, limit) and b == a { result == :steady }
  claim if blows(a, limit) and b.east == -a.east and b.north == -a.north { result == :reversing }

  if calms.is_calm(a, limit) or calms.is_calm(b, limit) { return :calm }

  along: i128 = a.east * b.east + a.north * b.north
  across = i128((a.east * b.north - a.north * b.east).abs())
  if across * slope_unit <= along * steady_slope { return :steady }
  if across * slope_unit <= -along * reversing_slope { return :reversing }
  :turning
}

pub proof fn either_season_may_come_first(a: Wind, b: Wind, limit: CalmLimit) {
  claim classify(a, b, limit) == classify(b, a, limit)
}

// A pixel is none unless it has a wind in both seasons.
pub fn compare(first: Field, second: Field, limit: CalmLimit) -> Grid<Change?> {
  require first.width == second.width, first.height == second.height
  claim result.width == first.width and result.height == first.height
  claim every index, cell in result.cells {
    if first.cells[index] is some(a) and second.cells[index] is some(b) {
      cell == classify(a.wind, b.wind, limit)
    } else {
      cell is none
    }
  }

  cells: List<Change?> = parallel.filled_by(first.cells.size, index => {
    classify((try first.cells[index]).wind, (try second.cells[index]).wind, limit)
  })

  Grid { width: first.width, height: first.height, cells }
}

pub fn count(cells: [Change?], class: Change) -> Int { cells.count(cell => cell == class) }

pub proof fn each_classed_pixel_counts_once(cells: [Change?]) {
  claim count(cells, :reversing)
      + count(cells, :turning)
      + count(cells, :steady)
      + count(cells, :calm)
    == cells.count(cell => cell is not none)
}

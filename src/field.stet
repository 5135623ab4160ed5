// One season's wind at every pixel of a map.
import vectors { Vec2, Vec3, vec2 }
import ./blend { Estimate, Survey }
import ./grid { Grid }
import ./view { View }

// A pixel is none if it's too far from every reading.
pub type Field = Grid<Estimate?>

// Where the middle of a pixel is on the globe.
pub fn position(area: View, width: Size, height: Size, x: Int, y: Int) -> Vec3<F64> {
  area.place_at(grid.center(x, y) / vec2(F64(width), F64(height))).position()
}

pub fn fill(survey: Survey, area: View, width: Size, height: Size) -> Field {
  require width > 0, height > 0
  claim result.width == width and result.height == height
  claim every index, cell in result.cells {
    (cell is none) == every station in survey.stations {
      not blend.is_within(
        station,
        survey.reach,
        position(area, width, height, index % width, index / width),
      )
    }
  }

  claim every index, cell in result.cells {
    identical(cell, survey.estimate(position(area, width, height, index % width, index / width)))
  }

  grid.filled_by(width, height, (x, y) => survey.estimate(position(area, width, height, x, y)))
}

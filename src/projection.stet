// Finds where places fall on a map, in the sheet's units from its top left corner.
import vectors { Vec2, vec2 }
import ./chart
import ./globe { Place }
import ./grid { Grid }
import ./view { View }

// A place may be written with a longitude that's whole turns away from the view's. This returns the
// turns, in degrees east, that bring some of an outline between the view's sides.
pub fn turns_in_view(outline: [Place], area: View) -> List<F64> {
  globe.whole_turns.filter(turn => {
    outline.any(place => place.lon + turn >= area.west)
      and outline.any(place => place.lon + turn <= area.east)
  })
}

pub fn project(outline: [Place], area: View, turn: F64) -> List<Vec2<F64>> {
  extent = area.extent(chart.map_side)
  shift = vec2(turn / (area.east - area.west), 0.0)
  outline.map(place => (area.locate(place) + shift) * extent)
}

pub fn place_under(point: Vec2<F64>, area: View) -> Place {
  area.place_at(point / area.extent(chart.map_side))
}

pub fn points_in_view(place: Place, area: View) -> List<Vec2<F64>> {
  if not (area.south <= place.lat <= area.north) { return [] }
  turns_in_view([place], area).flat_map(turn => project([place], area, turn))
}

// The size of a pixel in the sheet's units.
pub fn pixel_size<T>(pixels: Grid<T>, area: View) -> Vec2<F64> {
  area.extent(chart.map_side) / vec2(F64(pixels.width), F64(pixels.height))
}

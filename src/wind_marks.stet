// Chooses where the wind's arrows and whirls are marked, in the sheet's units.
import vectors { Vec2, vec2 }
import ./arrows { Arrow }
import ./chart
import ./field { Field }
import ./flow { Flow }
import ./land { Land }
import ./projection { pixel_size, place_under }
import ./view { View }
import ./whirls { Spin }

pub const whirl_radius = 20.0
const arrow_length = 42.0
const arrow_spacing = 96.0

// A whirl's mark.
pub data Ring { center: Vec2<F64>, spin: Spin }

// The marks on a season's map.
pub data WindMarks { shafts: List<Arrow>, rings: List<Ring> }

pub fn arrow_sites(area: View) -> List<Vec2<F64>> {
  arrows.sites(area.extent(chart.map_side), arrow_spacing)
}

// The arrow whose middle is at `site`, if there's room for one. There isn't across land's edge.
pub fn arrow_through(site: Vec2<F64>, flow: Flow, area: View, ground: Land) -> Arrow? {
  pixel = pixel_size(flow.headings, area)
  points = try arrows.through(flow, site / pixel, arrow_length / pixel.x)
  shaft = points.map(point => point * pixel)
  if ground.edge_meets(shaft.map(point => place_under(point, area))) { none } else { shaft }
}

pub fn arrows_at(sites: [Vec2<F64>], flow: Flow, area: View, ground: Land) -> List<Arrow> {
  sites.filter_map(site => arrow_through(site, flow, area, ground))
}

fn find_rings(winds: Field, area: View) -> List<Ring> {
  pixel = pixel_size(winds, area)

  // The wind has to go round under the whole mark, and on a coarse map round a few pixels at least.
  found = whirls.find(winds, max(whirl_radius / pixel.x, 2.0))
  found.map(whirl => Ring { center: whirl.center * pixel, spin: whirl.spin })
}

// The whirls are found first, and the arrows keep clear of them.
pub fn place(winds: Field, flow: Flow, area: View, ground: Land) -> WindMarks {
  rings = find_rings(winds, area)
  sites = arrow_sites(area).filter(site => {
    rings.all(ring => (ring.center - site).length() > 2.0 * whirl_radius)
  })

  WindMarks { shafts: arrows_at(sites, flow, area, ground), rings }
}

fn Ring.points(self) -> List<Vec2<F64>> {
  List.filled_by(24, at => {
    angle = F64(15 * at).to_radians()
    @center + vec2(angle.cos(), angle.sin()) * whirl_radius
  })
}

// Points along every shaft and all round every ring, for other marks to keep off.
pub fn WindMarks.points(self) -> List<Vec2<F64>> {
  @shafts.flat_map(shaft => shaft) + @rings.flat_map(ring => ring.points())
}

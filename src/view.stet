// The part of the world that a map shows, in Mercator's projection. That keeps compass directions
// true everywhere, so a wind is drawn at its own angle with no correction.
import vectors { Vec2, vec2 }
import ./globe { Longitude, Place }

// Mercator's projection never reaches the poles, so it's cut off here, as is usual.
pub const max_lat = 85.0

// About 100 m. In a much smaller view, rounding would put neighboring pixels at the same place.
const min_span = 0.001

// The number of pixels along a map's longer side.
pub type Resolution = Int where 16 <= it <= 8000

pub data View { west: Longitude, south: F64, east: Longitude, north: F64 }
  where is_mappable(west, south, east, north)

fn is_mappable(west: F64, south: F64, east: F64, north: F64) -> Bool {
  min_span <= east - west <= 360.0
    and min_span <= north - south
    and -max_lat <= south
    and north <= max_lat
}

fn between(west: F64, south: F64, east: F64, north: F64) -> View? {
  if not is_mappable(west, south, east, north) { return none }
  View { west: try Longitude.of(west), south, east: try Longitude.of(east), north }
}

pub View is Shown {
  fn text(self) -> Text { "{@west},{@south},{@east},{@north}" }
}

pub View is FromText {
  misfit = "must be WEST,SOUTH,EAST,NORTH, within 85 degrees of the equator, as in 30,-20,90,30"

  fn read(text: Str) -> View? {
    edges = text.split(',').map(edge => edge.trim().to_float())
    [some(west), some(south), some(east), some(north)] = edges else return none
    between(west, south, east, north)
  }
}

// The west and east ends of the band under 180 degrees wide that holds these longitudes, if there
// is one. Either end may be past 360.
fn narrow_band(lons: [F64]) -> (F64, F64)? {
  // In such a band, each longitude is less than half a turn from any other.
  least = try lons.min()
  nearby = lons.map(lon => globe.written_near(lon, least))
  (west, east) = (try nearby.min(), try nearby.max())

  // Rounding errors mustn't decide which way round to go between opposite places.
  if (east - west).round_to(10) < 180.0 { (west, east) } else { none }
}

// The view of these places with a margin around them, as far as the projection goes. Returns none
// if it could show none of that.
pub fn around(places: [Place], margin_km: F64) -> View? {
  margin = (margin_km / globe.radius_km).to_degrees()
  lats = places.map(place => F64(place.lat))
  lons = places.map(place => F64(place.lon))
  south = max(try lats.min() - margin, -max_lat)
  north = min(try lats.max() + margin, max_lat)
  if narrow_band(lons) is some((first, last)) and last - first + 2.0 * margin < 360.0 {
    (west, east) = (first - margin, last + margin)
    shift = if east > 360.0 { -360.0 } else if west < -360.0 { 360.0 } else { 0.0 }
    return between(west + shift, south, east + shift, north)
  }

  // A wider spread is shown as it's written.
  (first_lon, last_lon) = (try lons.min(), try lons.max())
  (west, east) = (max(first_lon - margin, -360.0), min(last_lon + margin, 360.0))
  if east - west <= 360.0 { return between(west, south, east, north) }

  // Once round the world shows everything.
  middle = ((west + east) / 2.0).round()
  between(middle - 180.0, south, middle + 180.0, north)
}

// The distance up the chart from the equator, in degrees of longitude.
pub fn northing(lat: F64) -> F64 { lat.to_radians().tan().asinh().to_degrees() }

// The view's width and height when the longer of them is `long_side`.
pub fn View.extent(self, long_side: F64) -> Vec2<F64> {
  span = vec2(@east - @west, northing(@north) - northing(@south))
  span * (long_side / max(span.x, span.y))
}

pub fn View.pixels(self, resolution: Resolution) -> (Size, Size) {
  extent = @extent(F64(resolution))

  // Even a sliver of a view is one pixel across.
  (extent.x.round().to_int_clamped(1, resolution), extent.y.round().to_int_clamped(1, resolution))
}

// Where a place is, from (0, 0) at the view's top left to (1, 1) at its bottom right.
pub fn View.locate(self, place: Place) -> Vec2<F64> {
  top = northing(@north)
  vec2(
    (place.lon - @west) / (@east - @west),
    (top - northing(place.lat)) / (top - northing(@south)),
  )
}

// The reverse of `locate`, for a point inside the view.
pub fn View.place_at(self, point: Vec2<F64>) -> Place {
  top = northing(@north)
  up = top - point.y * (top - northing(@south))
  Place { lat: up.to_radians().sinh().atan().to_degrees(), lon: @west + point.x * (@east - @west) }
}

// The place in the view, edges included, that's nearest to `place` over the globe.
pub fn View.nearest_to(self, place: Place) -> Place {
  // The same meridian is the nearest at every latitude.
  lon = globe.written_near(place.lon, (@west + @east) / 2.0).clamp(@west, @east)

  // Meridians converge, so this one passes closest on the poleward side of the place. From over 90
  // degrees away, that's beyond the pole, and then either end of the edge may be the nearer.
  (up, across) = (place.lat.to_radians(), (place.lon - lon).to_radians())
  abreast = up.sin().atan2(up.cos() * across.cos()).to_degrees()
  candidates = [abreast.clamp(@south, @north), @south, @north].map(lat => Place { lat, lon })
  candidates.min_by(candidate => (candidate.position() - place.position()).length_squared())
    else panic("there are three candidates")
}

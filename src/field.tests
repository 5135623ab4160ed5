import ./globe { Place }
import ./readings { Reading }
import ./wind { Wind }

// The haversine formula, which shares nothing with the chords that the program compares.
fn km_between(a: Place, b: Place) -> F64 {
  across = ((a.lon - b.lon).to_radians() / 2.0).sin().powi(2)
  up = ((a.lat - b.lat).to_radians() / 2.0).sin().powi(2)
  12_742.0 * (up + a.lat.to_radians().cos() * b.lat.to_radians().cos() * across).sqrt().asin()
}

test "a pixel has wind just if a reading is within reach" (spots: List<(u8, u8)>, tens_of_km: u8) {
  area = View { west: 160.0, south: 20.0, east: 200.0, north: 70.0 }
  reach = 1.0 + 10.0 * F64(tens_of_km)
  places = spots.map(((x, y)) => Place { lat: 15.0 + F64(y) / 4.0, lon: 150.0 + F64(x) / 4.0 })
  readings = places.map(place => Reading { place, wind: Wind.blowing_from(45.0, 10.0) })
  winds = fill(Survey(readings, reach), area, 12, 20)
  for y in 0..20 {
    for x in 0..12 {
      here = area.place_at(vec2((F64(x) + 0.5) / 12.0, (F64(y) + 0.5) / 20.0))
      expect (winds.at(x, y) is none) == places.all(place => km_between(place, here) > reach)
    }
  }
}

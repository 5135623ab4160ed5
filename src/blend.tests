import ./globe { Place }
import ./wind { Bearing, Knots }

fn on_equator(lon: F64, from: Bearing, knots: Knots) -> Reading {
  Reading { place: Place { lat: 0.0, lon }, wind: Wind.blowing_from(from, knots) }
}

fn wind_at(readings: [Reading], lon: F64) -> Wind? {
  Survey(readings, 600.0).estimate(Place { lat: 0.0, lon }.position())?.wind
}

test "winds from 350 and 10 degrees blend to a north wind" {
  expect wind_at([on_equator(-1.0, 350.0, 10.0), on_equator(1.0, 10.0, 10.0)], 0.0)
    == Wind { east: 0, north: -9_848_078 }
}

test "opposite winds cancel to a calm, which isn't a blank" {
  apart = each(0.0, 1.0)
  expect wind_at([on_equator(-apart, 90.0, 10.0), on_equator(apart, 270.0, 10.0)], 0.0)
    == Wind { east: 0, north: 0 }
}

test "a lone reading holds unchanged for 600 km, and no farther" (from: Bearing, knots: Knots) {
  reading = on_equator(0.0, from, knots)
  expect wind_at([reading], 0.0) == reading.wind
  expect wind_at([reading], 5.39) == reading.wind  // 599.3 km
  expect wind_at([reading], 5.40) is none          // 600.5 km
}

test "the wind passes smoothly from one reading to the next" {
  readings = [on_equator(0.0, 270.0, 10.0), on_equator(4.0, 270.0, 20.0)]
  speeds = List.filled_by(41, i => (wind_at(readings, F64(i) / 10.0) else panic("blank")).knots())
  expect speeds[0].is_near(10.0, 0.2) and speeds[40].is_near(20.0, 0.2)
  for i in 1..=40 { expect 0.0 < speeds[i] - speeds[i - 1] < 0.7 }
}

test "the order of the readings doesn't matter" (readings: List<Reading>, place: Place) {
  expect Survey(readings, 9000.0).estimate(place.position())
    == Survey(readings.reversed(), 9000.0).estimate(place.position())
}

test "many gales at one place don't overflow" {
  gale = on_equator(0.0, 180.0, 250.0)
  expect wind_at(List.filled(10_000, gale), 0.0) == gale.wind
}

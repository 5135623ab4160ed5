import ./readings { Reading }

fn blowing(from: F64, knots: F64) -> Estimate {
  Estimate { wind: Wind.blowing_from(from.floor_mod(360.0), knots), support: 1.0 }
}

test "the angle off the bow counts to the nearest degree, on either side of any course" {
  (off_bow, expected): (F64, Pace) = each(
    (0.0, :stopped(:headwind)),
    (59.499, :stopped(:headwind)),
    (59.5, :half),
    (89.499, :half),
    (89.5, :full),
    (180.0, :full),
  )
  (side, knots) = (each(-1.0, 1.0), each(3.0, 250.0))
  for course in 0..360 {
    ahead = Wind.blowing_from(F64(course), 250.0)
    expect pace(blowing(F64(course) + side * off_bow, knots), ahead, calms.calm_limit(3.0))
      == expected
  }
}

test "a light wind from ahead is a calm, and one at the limit isn't" {
  ahead = Wind.blowing_from(45.0, 250.0)
  expect pace(blowing(45.0, 9.999), ahead, calms.calm_limit(10.0)) == :stopped(:calm)
  expect pace(blowing(45.0, 10.0), ahead, calms.calm_limit(10.0)) == :stopped(:headwind)
}

test "a step takes the wind at its middle" {
  // The voyage is one step of 8.9 km, and the reading reaches only 1 km.
  fleet = voyages.parse("voyage,harbor,lat,lon\nA,,0,0\nA,,0,0.08", [])
  lon = each(0.0, 0.04, 0.08)
  reading = Reading { place: Place { lat: 0.0, lon }, wind: Wind.blowing_from(0.0, 9.0) }
  trip = trips(fleet, Season { name: "Any", readings: [reading] }, 1.0, 3.0)[0]
  expected: Hindrance? = if lon == 0.04 { none } else { :blank }
  expect trip.out.stopped_by == expected and trip.home.stopped_by == expected
}

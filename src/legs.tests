import ./samples { leg }

test "a leg has the length and the course of a rhumb line" {
  // The last is from Dover to Calais.
  (found, km, course) = each(
    (leg((55.0, 0.0), (50.0, 0.0)), 555.97, 270.0),
    (leg((60.0, 0.0), (60.0, 4.0)), 444.78, 0.0),
    (leg((0.0, 60.0), (90.0, 60.0)), 5003.77, 90.0),
    (leg((0.0, 60.0), (90.0, 60.0 + 1e-13)), 5003.77, 90.0),
    (leg((1.338, 51.127), (1.853, 50.964)), 40.31, 116.7),
  )
  expect found.km.round_to(2) == km and found.course.round_to(1) == course
}

test "a leg goes the shorter way round, however its longitudes are written" {
  across = leg((each(178.0, -182.0), -15.0), (each(-178.0, 182.0), -19.0))
  expect across.km.round() == 615.0 and across.end.lon - across.start.lon == 4.0
}

test "there's no course to the same place, or to the opposite longitude" {
  (from, same, opposite) =
    each((10.1, 10.1, -169.9), (-0.1, 359.9, 179.9), (-360.0, 360.0, 180.0), (180.0, -180.0, 0.0))
  start = Place { lat: 5.0, lon: from }
  expect Leg(start, Place { lat: 5.0, lon: same }) fails :same_place
  expect Leg(start, Place { lat: 40.0, lon: opposite }) fails :opposite_longitudes
}

fn anywhere(at: (i8, i8)) -> Place {
  Place { lat: F64(at.1) * 85.0 / 128.0, lon: F64(at.0) * 2.8 }
}

fn km_between(a: Place, b: Place) -> F64 { (a.position() - b.position()).length() * 6371.0 }

test "the steps are the fewest equal ones that join the ends, and are the same both ways" (
  from: (i8, i8),
  to: (i8, i8),
) {
  (start, end) = (anywhere(from), anywhere(to))
  whole = Leg(start, end) catch :same_place { return }
  (out, home) = (whole.steps(), whole.reversed().steps().reversed())
  expect F64(out.size - 1) * 10.0 < whole.km <= F64(out.size) * 10.0

  var reached = start
  for at, step in out {
    expect step.km.is_near(whole.km / F64(out.size), 1e-9)
    middle = step.place_at(0.5)
    expect km_between(reached, middle).is_near(step.km / 2.0, 1e-4)
    expect km_between(middle, step.end).is_near(step.km / 2.0, 1e-4)
    expect km_between(middle, home[at].place_at(0.5)) < 1e-4
    reached = step.end
  }

  expect km_between(reached, end) < 1e-6
}

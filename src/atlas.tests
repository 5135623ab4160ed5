import ./readings { Reading }

test "a season's file is named by its number and its words" {
  expect season_file(1, "North-east monsoon (Jan.)") == "1-north-east-monsoon-jan.svg"
  expect season_file(2, "???") == "2-season.svg"
  expect season_file(3, "شتاء") == "3-شتاء.svg"
  expect season_file(4, "a".repeat(300)).size == 66
}

fn season_of(from: Int, knots: F64) -> Season {
  place = globe.Place { lat: 10.0, lon: 60.0 }
  Season {
    name: "Any",
    readings: [Reading { place, wind: wind.Wind.blowing_from(F64(from), knots) }],
  }
}

test "the scale ends at the next 5 knots above any season's fastest reading, whatever its bearing" {
  (knots, top) = each((0.0, 5), (9.99, 10), (10.0, 15), (10.01, 15), (250.0, 255))
  still = season_of(0, 0.0)
  for from in 0..360 {
    expect top_of_scale([still, season_of(from, knots), still]) == top
  }
}

// From the tail to the tip of a map's first arrow.
fn first_arrow(svg: Str) -> Vec2<F64>? {
  shaft = (try svg.cut_text("class='arrow pale' d='M").1).cut('M').0
  numbers = shaft.replace("L", " ").words().filter_map(word => word.to_float())
  [tail_x, tail_y, ..] = numbers else return none
  [tip_x, tip_y] = numbers.last_items(2) else return none
  vectors.vec2(tip_x - tail_x, tip_y - tail_y)
}

test "an arrow keeps the wind's bearing on a coarse map, whose pixels aren't square" {
  // This is nearly a pixel and a half high, so its one row of pixels is stretched.
  area = View { west: 58.0, south: 9.82, east: 62.0, north: 10.18 }
  from = 15 * each(0..24)
  season = season_of(from, 10.0)
  maps = Atlas(Plan { area, coast: [], resolution: 16, reach: 600.0, calm: 3.0, seed: 1 }, [season])
  arrow = first_arrow(maps.season_map(maps.study(season)).svg) else panic("there's no arrow")
  downwind = vectors.vec2(-F64(from).to_radians().sin(), F64(from).to_radians().cos())
  expect (arrow / arrow.length() - downwind).length() < 0.01
}

test "any readings can be drawn" (first: Reading, rest: List<Reading>, reach: ReachKm, seed: Int) {
  season = Season { name: "Winter", readings: [first] + rest }
  area = view.around(season.readings.map(reading => reading.place), reach / 2.0) else return
  maps = Atlas(Plan { area, coast: [], resolution: 16, reach, calm: 3.0, seed }, [season])
  winter = maps.study(season)
  summer = maps.study(Season { name: "Summer", readings: season.readings.last_items(2) })
  expect maps.season_map(winter).svg.ends_with("</svg>\n")
  expect maps.reversal_map(winter, summer).svg.ends_with("</svg>\n")
}

import ./readings { Reading }

test "a season's file is named by its number and its words" {
  expect season_file(1, "North-east monsoon (Jan.)") == "1-north-east-monsoon-jan.svg"
  expect season_file(2, "???") == "2-season.svg"
  expect season_file(3, "شتاء") == "3-شتاء.svg"
  expect season_file(4, "a".repeat(300)).size == 66
}

fn season_of(from: Int, knots: F64) -> Season {
  place = globe.Place { lat: 10.0, lon: 60.0 }
  Season {
    name: "Any",
    readings: [Reading { place, wind: wind.Wind.blowing_from(F64(from), knots) }],
  }
}

test "the scale ends at the next 5 knots above any season's fastest reading, whatever its bearing" {
  (knots, top) = each((0.0, 5), (9.99, 10), (10.0, 15), (10.01, 15), (250.0, 255))
  still = season_of(0, 0.0)
  for from in 0..360 {
    expect top_of_scale([still, season_of(from, knots), still]) == top
  }
}

test "any readings can be drawn" (first: Reading, rest: List<Reading>, reach: ReachKm, seed: Int) {
  season = Season { name: "Winter", readings: [first] + rest }
  area = view.around(season.readings.map(reading => reading.place), reach / 2.0) else return
  maps = Atlas(Plan { area, coast: [], resolution: 16, reach, calm: 3.0, seed }, [season])
  winter = maps.study(season)
  summer = maps.study(Season { name: "Summer", readings: season.readings.last_items(2) })
  expect maps.season_map(winter).svg.ends_with("</svg>\n")
  expect maps.reversal_map(winter, summer).svg.ends_with("</svg>\n")
}

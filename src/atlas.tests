import ./readings { Reading }

test "a season's file is named by its number and its words" {
  expect season_file(1, "North-east monsoon (Jan.)") == "1-north-east-monsoon-jan.svg"
  expect season_file(2, "???") == "2-season.svg"
  expect season_file(3, "شتاء") == "3-شتاء.svg"
  expect season_file(4, "a".repeat(300)).size == 66
}

test "any readings can be drawn" (first: Reading, rest: List<Reading>, reach: ReachKm, seed: Int) {
  season = Season { name: "Winter", readings: [first] + rest }
  area = view.around(season.readings.map(reading => reading.place), reach / 2.0) else return
  maps = Atlas(Plan { area, coast: [], resolution: 16, reach, calm: 3.0, seed }, [season])
  winter = maps.study(season)
  summer = maps.study(Season { name: "Summer", readings: season.readings.last_items(2) })
  expect maps.season_map(winter).svg.ends_with("</svg>\n")
  expect maps.reversal_map(winter, summer).svg.ends_with("</svg>\n")
}

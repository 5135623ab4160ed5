// The view that's fitted to the readings, and how much of a view has wind.
import server/scenarios { CommandResult, run_command }
import ../main { all_reversing, all_steady, draw, header, saved, two_seasons, with_readings }

// Draws two seasons that have readings at the same places, and checks all that's printed.
fn check_fitted(places: [Text], wet_from: Int, size: Int, covered: Str, shares: Str) {
  rows = places.map(place => "Dry,{place},45,10\nWet,{place},{wet_from},10\n").join("")
  summary = "{places.size} readings, wind on {covered} of the map, 0 whirls"
  with_readings(header + rows, () => {
    expect run_command("winds.csv -o maps --size {size}") == CommandResult {
      stdout: "1-dry.svg: {summary}\n2-wet.svg: {summary}\nreversal.svg: {shares}\n",
    }
  })
}

test "the view fits every season's readings, with a margin of half the reach" with scenarios {
  with_readings(header + "Winter,0,40,45,15\nSummer,0,58,225,25\n", () => {
    // That's a margin of one degree, so the view is 20 degrees by 2.
    expect draw("--reach 222.39").exit_code == 0
    expect saved("1-winter.svg").contains(`<svg width="1200" height="120.01">`)
  })
}

test "a fitted view crosses the date line" with scenarios {
  check_fitted(["-17,179", "-17,-179"], 225, 100, "100.0%", all_reversing)
}

test "a fitted view crosses Greenwich, with longitudes from 0 to 360" with scenarios {
  check_fitted(["12,350", "4,8"], 225, 100, "37.3%", all_reversing)
}

test "a fitted view keeps its margin past 360 degrees" with scenarios {
  check_fitted(["12,348", "4,359"], 225, 100, "53.2%", all_reversing)
}

test "readings all round the world are fitted as they're written" with scenarios {
  check_fitted(["-15,-170", "10,-100", "10,60", "-15,170"], 45, 200, "2.6%", all_steady)
}

test "the reach decides how much of a map has wind" with scenarios {
  // The view is about 1100 km square, and the four pixels nearest the reading are 49 km from it.
  (km, share) = each((48, "0.0%"), (50, "1.6%"), (750, "100.0%"))
  with_readings(two_seasons.replace("10,", "0,"), () => {
    expect draw("--view 55,-5,65,5 --reach {km}").stdout.count("wind on {share} of the map") == 2
  })
}

test "a view far from every reading is blank" with scenarios {
  with_readings(two_seasons, () => {
    summary = draw("--view -40,-10,-20,10").stdout
    expect summary.count("wind on 0.0% of the map") == 2
    expect summary.ends_with("reversal.svg: no pixel has a wind in both seasons\n")
  })
}

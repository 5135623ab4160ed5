// Which readings --nearby sets aside, and what that changes.
import server/scenarios { CommandResult, run_command }
import ../main {
  all_reversing, all_steady, check_results, draw, header, refusal, saved, trade_winds, two_seasons,
  westward, with_readings,
}
import ../readback { number_between, translation }

const near_and_far = "Winter,0,45,45,12\nWinter,0,53,45,14\nWinter,15,65,45,40\n"
  + "Summer,0,45,225,18\nSummer,15,65,225,33\nSummer,-20,45,225,9\n"

const none_classed = "no pixel has a wind in both seasons"

// Checks all that's printed, and the subtitles. Each season has its count of readings, and the
// share of its map that has wind.
fn check_counts(rows: Str, options: Str, winter: (Str, Str), summer: (Str, Str), shares: Str) {
  with_readings(header + rows, () => {
    expect run_command("winds.csv --out maps {options}") == CommandResult {
      stdout: "1-winter.svg: {winter.0}, wind on {winter.1} of the map, 0 whirls\n"
        + "2-summer.svg: {summer.0}, wind on {summer.1} of the map, 0 whirls\n"
        + "reversal.svg: {shares}\n",
    }

    expect saved("1-winter.svg").contains("filled in from {winter.0}<")
    expect saved("2-summer.svg").contains("filled in from {summer.0}<")
  })
}

// The knots at the end of the key's bar, which is 400 units long, going by its last label.
fn top_of_key(name: Str) -> F64 {
  bar = saved(name).cut_text(">Knots<").0
  tick = bar.split_text("<g ").last() else panic("there's no label")
  knots = number_between(tick, `"middle">`, "<")
  (400.0 * knots / translation(tick).x).round()
}

test "far readings are counted unless --nearby sets them aside" with scenarios {
  (flag, winter, summer) =
    each(("--nearby", "2 readings", "1 reading"), ("", "3 readings", "3 readings"))
  options = "--size 40 --view 40,-5,50,5 {flag}"
  check_counts(near_and_far, options, (winter, "89.6%"), (summer, "87.3%"), all_reversing)
}

test "a reading that reaches the view's edge is nearby, though it reaches no pixel" with scenarios {
  rows = "Winter,0,45,45,12\nWinter,10.39,45,45,12\nWinter,0,55.39,45,12\nWinter,8,53,45,12\n"
    + "Summer,0,45,225,12\nSummer,10.4,45,225,12\nSummer,0,55.4,225,12\nSummer,9,54,225,12\n"
  options = "--size 16 --view 40,-5,50,5 --nearby"
  check_counts(rows, options, ("4 readings", "88.7%"), ("1 reading", "87.5%"), all_reversing)
}

test "what's nearby is measured over the globe" with scenarios {
  rows = "Winter,65,10,0,12\nWinter,70,62,0,12\nSummer,65,10,90,12\nSummer,70,64,90,12\n"
  options = "--size 40 --view 0,55,20,80 --reach 1500 --nearby"
  all_turning = "0.0% reversing, 100.0% turning, 0.0% steady, 0.0% calm"
  check_counts(rows, options, ("2 readings", "88.2%"), ("1 reading", "88.2%"), all_turning)
}

test "a reading is nearby however its longitude is written" with scenarios {
  rows = "Winter,0,-178,90,10\nWinter,0,-172,90,10\nWinter,0,-189,90,10\nWinter,0,0,90,10\n"
    + "Summer,0,178,100,10\nSummer,0,-165,100,10\n"
  options = "--size 40 --view 175,-5,185,5 --nearby"
  check_counts(rows, options, ("3 readings", "81.3%"), ("1 reading", "74.3%"), all_steady)
}

test "a season with nothing nearby keeps its number, is blank, and is compared" with scenarios {
  rows = "Winter,15,65,45,30\nSummer,0,45,225,10\nSummer,15,65,225,30\n"
  options = "--size 40 --view 40,-5,50,5 --nearby {each("", "--compare Summer --compare Winter")}"
  check_counts(rows, options, ("0 readings", "0.0%"), ("1 reading", "87.3%"), none_classed)
}

test "every reading may be set aside" with scenarios {
  blank = ("0 readings", "0.0%")
  check_counts(near_and_far, "--size 40 --view -40,0,-30,10 --nearby", blank, blank, none_classed)
}

test "a bad reading is refused, however far away it is" with scenarios {
  with_readings(header + "Winter,0,45,45,12\nWinter,15,65,45,999\nSummer,0,45,225,18\n", () => {
    expect run_command("winds.csv --out maps --size 40 --view 40,-5,50,5 --nearby")
      == refusal("winds.csv: knots: must be 0 to 250 knots, on line 3")
  })
}

test "all the seasons share a scale that ends above the fastest reading that's left"
    with scenarios {
  (options, top) = each(
    ("--view 40,-5,50,5", 45),
    ("--view 40,-5,50,5 --nearby", 20),
    ("--view 52,-5,60,5 --nearby", 15),
    ("--view 35,-5,50,5 --nearby", 30),  // Spring counts, though it isn't compared.
    ("--view -40,0,-30,10 --nearby", 5),
  )

  with_readings(header + near_and_far + "Spring,0,30,90,25\n", () => {
    expect draw("{options} --compare Winter --compare Summer").exit_code == 0
    for name in ["1-winter.svg", "2-summer.svg", "3-spring.svg"] {
      expect top_of_key(name) == F64(top)
    }
  })
}

test "the view is fitted to all the readings before any is set aside" with scenarios {
  // No map goes near enough to the pole for the last of these to reach it.
  with_readings(two_seasons + "Winter,89,100,45,15\n", () => {
    whole = draw("--reach 400").stdout
    (winter, reversal) = (saved("1-winter.svg"), saved("reversal.svg"))
    expect whole.starts_with("1-winter.svg: 2 readings")
    expect draw("--reach 400 --nearby").stdout == whole.replace("2 readings", "1 reading")
    expect saved("1-winter.svg") == winter.replace("2 readings", "1 reading")
    expect saved("reversal.svg") == reversal
  })
}

test "voyages are sailed on the readings that are set aside too" with scenarios {
  with_readings(trade_winds, () => {
    check_results(westward, "--view 30,-5,40,5 --nearby", [
      "Westward: 556 km",
      "  Winter: out in 3.1 days, home stopped by headwind after 0 km",
      "  Summer: out stopped by headwind after 0 km, home in 2.1 days",
    ])
    expect saved("1-winter.svg").contains("filled in from 0 readings<")
  })
}

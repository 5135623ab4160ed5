// These run the real main on a simulated machine.
import server/scenarios { CommandResult, read_file, run_command, write_file }

pub const header = "season,lat,lon,from,knots\n"
pub const two_seasons = header + "Winter,10,60,45,15\nSummer,10,60,225,25\n"
pub const trade_winds = header + "Winter,0,52.5,90,12\nSummer,0,52.5,270,30\n"
pub const stops_header = "voyage,harbor,lat,lon\n"
pub const westward = "Westward,,0,55\nWestward,,0,50\n"
pub const all_reversing = "100.0% reversing, 0.0% turning, 0.0% steady, 0.0% calm"
pub const all_steady = "0.0% reversing, 0.0% turning, 100.0% steady, 0.0% calm"

pub fn with_readings(text: Str, scene: fn()) {
  scenarios.run(main, autostart: false, files: [("winds.csv", text)], scene)
}

// Writes coast.json. Each feature is its name in JSON, its type of geometry and its coordinates.
pub fn write_coast(features: [(Text, Text, Text)]) {
  written = features.map(((name, kind, coordinates)) => {
    "\{\"type\":\"Feature\",\"properties\":\{\"name\":{name}},"
      + "\"geometry\":\{\"type\":\"{kind}\",\"coordinates\":{coordinates}}}"
  })

  write_file("coast.json", `{"type":"FeatureCollection","features":[` + written.join(",") + "]}")
}

pub fn draw(options: Str = "") -> CommandResult {
  run_command("winds.csv -o maps --size 16 {options}")
}

pub fn sail(stops: Str, options: Str = "") -> CommandResult {
  write_file("voyages.csv", stops_header + stops)
  draw("--voyages voyages.csv {options}")
}

pub fn saved(name: Str) -> Text { read_file("maps/{name}") else panic("the map wasn't saved") }

pub fn refusal(message: Str) -> CommandResult {
  CommandResult { exit_code: 2, stderr: "monsoon: {message}\n" }
}

// The maps' own lines have to come first, just as they are without voyages.
pub fn check_results(stops: Str, options: Str, results: [Str]) {
  expect sail(stops, options)
    == CommandResult { stdout: draw(options).stdout + results.join("\n") + "\n" }
}

test "it saves a map of each season, and one of the reversal" with scenarios {
  with_readings(two_seasons, () => {
    expect draw() == CommandResult {
      stdout: "1-winter.svg: 1 reading, wind on 100.0% of the map, 0 whirls\n"
        + "2-summer.svg: 1 reading, wind on 100.0% of the map, 0 whirls\n"
        + "reversal.svg: 100.0% reversing, 0.0% turning, 0.0% steady, 0.0% calm\n",
    }

    expect saved("1-winter.svg").contains("<title>Winter</title>")
    expect saved("2-summer.svg").contains(`href="data:image/png;base64,iVBOR`)
  })
}

fn without_pixels(svg: Str) -> Text {
  svg.lines().filter(line => not line.starts_with("<image")).join("\n")
}

test "a seed repeats its maps, and another changes only the brushwork" with scenarios {
  name = each("1-winter.svg", "2-summer.svg", "reversal.svg")
  with_readings(two_seasons, () => {
    summary = draw("--seed 5")
    first = saved(name)
    expect draw("--seed 6") == summary
    expect saved(name) != first and without_pixels(saved(name)) == without_pixels(first)
    expect draw("--seed 5") == summary
    expect saved(name) == first
  })
}

const clockwise = "Winter,2,60,270,9\nWinter,0,62,0,9\nWinter,-2,60,90,9\nWinter,0,58,180,9\n"

const counterclockwise =
  "Summer,2,60,90,9\nSummer,0,62,180,9\nSummer,-2,60,270,9\nSummer,0,58,0,9\n"

test "a cyclone is marked at its eye, turning its own way" with scenarios {
  with_readings(header + clockwise + counterclockwise, () => {
    expect draw().stdout.count(", 1 whirl\n") == 2
    for (name, scale) in [("1-winter.svg", "1 1"), ("2-summer.svg", "-1 1")] {
      svg = saved(name)
      at_the_eye = svg.cut_text("translate(599.3 600)'>").1 else panic("nothing is at the eye")
      for class in ["whirl-casing", "whirl"] {
        expect at_the_eye.cut('\n').0.contains("class='{class}' transform='scale({scale})'")
      }
    }
  })
}

test "a cyclone is marked though a calm reading at its eye nearly stills it" with scenarios {
  ring = "Winter,5.35,60,270,5\nWinter,0,65.35,0,5\nWinter,-5.35,60,90,5\nWinter,0,54.65,180,5\n"
  with_readings(header + ring + "Winter,0,60,0,0\nSummer,0,60,0,9\n", () => {
    expect draw("--view 59.8,-0.2,60.2,0.2").stdout.count(", 1 whirl\n") == 1
  })
}

test "a whirl is marked only if its whole mark fits on the map" with scenarios {
  // The mark's radius is a sixth of a degree here, which is five pixels.
  (south, count) = each((-0.2, "1 whirl"), (-0.1, "0 whirls"))
  with_readings(header + clockwise + counterclockwise, () => {
    summary = run_command("winds.csv -o maps --size 300 --view 55,{south},65,0.2").stdout
    expect summary.count(", {count}\n") == 2
  })
}

test "the reversal map has no arrows in a calm" with scenarios {
  with_readings(two_seasons, () => {
    expect draw("--calm 15").stdout.contains("100.0% reversing")
    expect saved("reversal.svg").contains("class='arrow")
    expect draw("--calm 15.01").stdout.contains("100.0% calm")
    expect not saved("reversal.svg").contains("class='arrow")
  })
}

test "the reversal map's key doesn't deny a reading that one season has" with scenarios {
  with_readings(two_seasons + "Winter,10,70,45,15\n", () => {
    expect draw().exit_code == 0
    expect saved("2-summer.svg").contains(">no reading within 600 km<")
    expect saved("reversal.svg").contains(">a season has no reading within 600 km<")
  })
}

test "the view fits every season's readings, with a margin of half the reach" with scenarios {
  with_readings(header + "Winter,0,40,45,15\nSummer,0,58,225,25\n", () => {
    // That's a margin of one degree, so the view is 20 degrees by 2.
    expect draw("--reach 222.39").exit_code == 0
    expect saved("1-winter.svg").contains(`<svg width="1200" height="120.01">`)
  })
}

// Draws two seasons that have readings at the same places, and checks all that's printed.
fn check_fitted(places: [Text], wet_from: Int, size: Int, covered: Str, shares: Str) {
  rows = places.map(place => "Dry,{place},45,10\nWet,{place},{wet_from},10\n").join("")
  summary = "{places.size} readings, wind on {covered} of the map, 0 whirls"
  with_readings(header + rows, () => {
    expect run_command("winds.csv -o maps --size {size}") == CommandResult {
      stdout: "1-dry.svg: {summary}\n2-wet.svg: {summary}\nreversal.svg: {shares}\n",
    }
  })
}

test "a fitted view crosses the date line" with scenarios {
  check_fitted(["-17,179", "-17,-179"], 225, 100, "100.0%", all_reversing)
}

test "a fitted view crosses Greenwich, with longitudes from 0 to 360" with scenarios {
  check_fitted(["12,350", "4,8"], 225, 100, "37.3%", all_reversing)
}

test "a fitted view keeps its margin past 360 degrees" with scenarios {
  check_fitted(["12,348", "4,359"], 225, 100, "53.2%", all_reversing)
}

test "readings all round the world are fitted as they're written" with scenarios {
  check_fitted(["-15,-170", "10,-100", "10,60", "-15,170"], 45, 200, "2.6%", all_steady)
}

test "the reach decides how much of a map has wind" with scenarios {
  // The view is about 1100 km square, and the four pixels nearest the reading are 49 km from it.
  (km, share) = each((48, "0.0%"), (50, "1.6%"), (750, "100.0%"))
  with_readings(two_seasons.replace("10,", "0,"), () => {
    expect draw("--view 55,-5,65,5 --reach {km}").stdout.count("wind on {share} of the map") == 2
  })
}

test "a view far from every reading is blank" with scenarios {
  with_readings(two_seasons, () => {
    summary = draw("--view -40,-10,-20,10").stdout
    expect summary.count("wind on 0.0% of the map") == 2
    expect summary.ends_with("reversal.svg: no pixel has a wind in both seasons\n")
  })
}

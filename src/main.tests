// These run the real main on a simulated machine.
import server/scenarios { CommandResult, read_file, run_command, write_file }
import ./readback { number_between, translation }

pub const header = "season,lat,lon,from,knots\n"
pub const two_seasons = header + "Winter,10,60,45,15\nSummer,10,60,225,25\n"
pub const trade_winds = header + "Winter,0,52.5,90,12\nSummer,0,52.5,270,30\n"
pub const stops_header = "voyage,harbor,lat,lon\n"
pub const westward = "Westward,,0,55\nWestward,,0,50\n"
pub const all_reversing = "100.0% reversing, 0.0% turning, 0.0% steady, 0.0% calm"
pub const all_steady = "0.0% reversing, 0.0% turning, 100.0% steady, 0.0% calm"

pub fn with_readings(text: Str, scene: fn()) {
  scenarios.run(main, autostart: false, files: [("winds.csv", text)], scene)
}

// Writes coast.json. Each feature is its name in JSON, its type of geometry and its coordinates.
pub fn write_coast(features: [(Text, Text, Text)]) {
  written = features.map(((name, kind, coordinates)) => {
    "\{\"type\":\"Feature\",\"properties\":\{\"name\":{name}},"
      + "\"geometry\":\{\"type\":\"{kind}\",\"coordinates\":{coordinates}}}"
  })

  write_file("coast.json", `{"type":"FeatureCollection","features":[` + written.join(",") + "]}")
}

pub fn draw(options: Str = "") -> CommandResult {
  run_command("winds.csv -o maps --size 16 {options}")
}

pub fn sail(stops: Str, options: Str = "") -> CommandResult {
  write_file("voyages.csv", stops_header + stops)
  draw("--voyages voyages.csv {options}")
}

pub fn saved(name: Str) -> Text { read_file("maps/{name}") else panic("the map wasn't saved") }

pub fn refusal(message: Str) -> CommandResult {
  CommandResult { exit_code: 2, stderr: "monsoon: {message}\n" }
}

// The maps' own lines have to come first, just as they are without voyages.
pub fn check_results(stops: Str, options: Str, results: [Str]) {
  expect sail(stops, options)
    == CommandResult { stdout: draw(options).stdout + results.join("\n") + "\n" }
}

test "it saves a map of each season, and one of the reversal" with scenarios {
  with_readings(two_seasons, () => {
    expect draw() == CommandResult {
      stdout: "1-winter.svg: 1 reading, wind on 100.0% of the map, 0 whirls\n"
        + "2-summer.svg: 1 reading, wind on 100.0% of the map, 0 whirls\n"
        + "reversal.svg: 100.0% reversing, 0.0% turning, 0.0% steady, 0.0% calm\n",
    }

    expect saved("1-winter.svg").contains("<title>Winter</title>")
    expect saved("2-summer.svg").contains(`href="data:image/png;base64,iVBOR`)
  })
}

fn without_pixels(svg: Str) -> Text {
  svg.lines().filter(line => not line.starts_with("<image")).join("\n")
}

test "a seed repeats its maps, and another changes only the brushwork" with scenarios {
  name = each("1-winter.svg", "2-summer.svg", "reversal.svg")
  with_readings(two_seasons, () => {
    summary = draw("--seed 5")
    first = saved(name)
    expect draw("--seed 6") == summary
    expect saved(name) != first and without_pixels(saved(name)) == without_pixels(first)
    expect draw("--seed 5") == summary
    expect saved(name) == first
  })
}

const clockwise = "Winter,2,60,270,9\nWinter,0,62,0,9\nWinter,-2,60,90,9\nWinter,0,58,180,9\n"

const counterclockwise =
  "Summer,2,60,90,9\nSummer,0,62,180,9\nSummer,-2,60,270,9\nSummer,0,58,0,9\n"

test "a cyclone is marked at its eye, turning its own way" with scenarios {
  with_readings(header + clockwise + counterclockwise, () => {
    expect draw().stdout.count(", 1 whirl\n") == 2
    for (name, scale) in [("1-winter.svg", "1 1"), ("2-summer.svg", "-1 1")] {
      svg = saved(name)
      at_the_eye = svg.cut_text("translate(599.3 600)'>").1 else panic("nothing is at the eye")
      for class in ["whirl-casing", "whirl"] {
        expect at_the_eye.cut('\n').0.contains("class='{class}' transform='scale({scale})'")
      }
    }
  })
}

test "a cyclone is marked though a calm reading at its eye nearly stills it" with scenarios {
  ring = "Winter,5.35,60,270,5\nWinter,0,65.35,0,5\nWinter,-5.35,60,90,5\nWinter,0,54.65,180,5\n"
  with_readings(header + ring + "Winter,0,60,0,0\nSummer,0,60,0,9\n", () => {
    expect draw("--view 59.8,-0.2,60.2,0.2").stdout.count(", 1 whirl\n") == 1
  })
}

test "a whirl is marked only if its whole mark fits on the map" with scenarios {
  // The mark's radius is a sixth of a degree here, which is five pixels.
  (south, count) = each((-0.2, "1 whirl"), (-0.1, "0 whirls"))
  with_readings(header + clockwise + counterclockwise, () => {
    summary = run_command("winds.csv -o maps --size 300 --view 55,{south},65,0.2").stdout
    expect summary.count(", {count}\n") == 2
  })
}

test "the reversal map has no arrows in a calm" with scenarios {
  with_readings(two_seasons, () => {
    expect draw("--calm 15").stdout.contains("100.0% reversing")
    expect saved("reversal.svg").contains("class='arrow")
    expect draw("--calm 15.01").stdout.contains("100.0% calm")
    expect not saved("reversal.svg").contains("class='arrow")
  })
}

test "the reversal map's key doesn't deny a reading that one season has" with scenarios {
  with_readings(two_seasons + "Winter,10,70,45,15\n", () => {
    expect draw().exit_code == 0
    expect saved("2-summer.svg").contains(">no reading within 600 km<")
    expect saved("reversal.svg").contains(">a season has no reading within 600 km<")
  })
}

test "the view fits every season's readings, with a margin of half the reach" with scenarios {
  with_readings(header + "Winter,0,40,45,15\nSummer,0,58,225,25\n", () => {
    // That's a margin of one degree, so the view is 20 degrees by 2.
    expect draw("--reach 222.39").exit_code == 0
    expect saved("1-winter.svg").contains(`<svg width="1200" height="120.01">`)
  })
}

// Draws two seasons that have readings at the same places, and checks all that's printed.
fn check_fitted(places: [Text], wet_from: Int, size: Int, covered: Str, shares: Str) {
  rows = places.map(place => "Dry,{place},45,10\nWet,{place},{wet_from},10\n").join("")
  summary = "{places.size} readings, wind on {covered} of the map, 0 whirls"
  with_readings(header + rows, () => {
    expect run_command("winds.csv -o maps --size {size}") == CommandResult {
      stdout: "1-dry.svg: {summary}\n2-wet.svg: {summary}\nreversal.svg: {shares}\n",
    }
  })
}

test "a fitted view crosses the date line" with scenarios {
  check_fitted(["-17,179", "-17,-179"], 225, 100, "100.0%", all_reversing)
}

test "a fitted view crosses Greenwich, with longitudes from 0 to 360" with scenarios {
  check_fitted(["12,350", "4,8"], 225, 100, "37.3%", all_reversing)
}

test "a fitted view keeps its margin past 360 degrees" with scenarios {
  check_fitted(["12,348", "4,359"], 225, 100, "53.2%", all_reversing)
}

test "readings all round the world are fitted as they're written" with scenarios {
  check_fitted(["-15,-170", "10,-100", "10,60", "-15,170"], 45, 200, "2.6%", all_steady)
}

test "the reach decides how much of a map has wind" with scenarios {
  // The view is about 1100 km square, and the four pixels nearest the reading are 49 km from it.
  (km, share) = each((48, "0.0%"), (50, "1.6%"), (750, "100.0%"))
  with_readings(two_seasons.replace("10,", "0,"), () => {
    expect draw("--view 55,-5,65,5 --reach {km}").stdout.count("wind on {share} of the map") == 2
  })
}

test "a view far from every reading is blank" with scenarios {
  with_readings(two_seasons, () => {
    summary = draw("--view -40,-10,-20,10").stdout
    expect summary.count("wind on 0.0% of the map") == 2
    expect summary.ends_with("reversal.svg: no pixel has a wind in both seasons\n")
  })
}

test "bad voyages are refused before anything is saved" with scenarios {
  (stops, message) = each(
    ("", "there are no voyages"),
    (",,,\n", "there are no voyages"),
    ("Misspelt,,0,55\nMisspelt,lamu,,\n", `voyage "Misspelt", row 3: no harbor is called "lamu"`),
    (
      "Clear,,2,55\nClear,,2,50\nAground,,0,55\nAground,,0,50\n",
      `voyage "Aground", row 5: the leg from row 4 lies on land`,
    ),
  )

  with_readings(trade_winds, () => {
    write_coast([
      (`"Lamu"`, "Point", "[40.9,-2.27]"),
      (`"Sandbar"`, "Polygon", "[[[54.02,-1],[54.025,-1],[54.025,1],[54.02,1],[54.02,-1]]]"),
    ])
    expect sail(stops, "--coast coast.json --view 50,-2,53,2") == refusal("voyages.csv: {message}")
    expect read_file("maps/1-winter.svg") is none
  })
}

test "a harbor that's over 30 km inland can't be sailed to" with scenarios {
  with_readings(trade_winds, () => {
    write_coast([
      (`"Mainland"`, "Polygon", "[[[45,-5],[50,-5],[50,5],[45,5],[45,-5]]]"),
      (`"Inland"`, "Point", "[49.7,0]"),
    ])
    expect sail("Upriver,,0,55\nUpriver,Inland,,\n", "--coast coast.json")
      == refusal(`voyages.csv: voyage "Upriver", row 3: the leg from row 2 lies on land`)
  })
}

test "a dhow makes a third of the wind's speed, up to 6 knots" with scenarios {
  with_readings(trade_winds, () => {
    check_results(westward, "", [
      "Westward: 556 km",
      "  Winter: out in 3.1 days, home stopped by headwind after 0 km",
      "  Summer: out stopped by headwind after 0 km, home in 2.1 days",
    ])
  })
}

test "every season is sailed, at a pace that depends on the angle off the bow" with scenarios {
  winds = "A,2,60,59,12\nB,2,60,60,12\nC,2,60,271,30\nD,2,60,270,30\n"
  stops = "Northward,,0,60\nNorthward,,4,60\n"
  with_readings(header + winds, () => {
    check_results(stops, "--compare A --compare D", [
      "Northward: 445 km",
      "  A: out stopped by headwind after 0 km, home in 2.5 days",
      "  B: out in 5.0 days, home in 2.5 days",
      "  C: out in 3.3 days, home in 1.7 days",
      "  D: out in 1.7 days, home in 1.7 days",
    ])
  })
}

test "a blank or a calm stops a voyage" with scenarios {
  winds = "Light,0,60,270,4.9\nFair,0,60,270,5\n"
  stops = "Far,,0,60\nFar,,0,70\nNear,,0,60\nNear,,0,62\n"
  with_readings(header + winds, () => {
    check_results(stops, "--reach 400 --calm 5", [
      "Far: 1,112 km",
      "  Light: out stopped by calm after 0 km, home stopped by blank after 0 km",
      "  Fair: out stopped by blank after 397 km, home stopped by blank after 0 km",
      "Near: 222 km",
      "  Light: out stopped by calm after 0 km, home stopped by calm after 0 km",
      "  Fair: out in 3.0 days, home stopped by headwind after 0 km",
    ])
  })
}

test "voyages are sailed leg by leg, between harbors and out of the view" with scenarios {
  winds = "Winter,0,42,50,13\nWinter,2,47,45,17\nWinter,6,51,40,19\nWinter,0,53,100,9\n"
    + "Summer,0,42,190,16\nSummer,2,47,200,20\nSummer,6,51,215,28\nSummer,0,53,170,12\n"
  stops = "Mangrove trade,Island,,\nDogleg,,0,53\nMangrove trade,,1,46\nDogleg,,0,48\n"
    + "Mangrove trade, River port ,,\nDogleg,Island,,\n"
  with_readings(header + winds, () => {
    write_coast([
      (`"Mainland"`, "Polygon", "[[[35,-5],[42,-5],[42,8],[35,8],[35,-5]]]"),
      (`"Isle"`, "Polygon", "[[[50.9,5.9],[51.1,5.9],[51.1,6.1],[50.9,6.1],[50.9,5.9]]]"),
      (`"River port"`, "Point", "[41.8,0]"),
      (`"Island"`, "Point", "[51,6]"),
    ])
    check_results(stops, "--coast coast.json --view 40,-3,48,5", [
      "Mangrove trade: 1,265 km",
      "  Winter: out in 5.3 days, home stopped by headwind after 0 km",
      "  Summer: out stopped by headwind after 0 km, home in 4.9 days",
      "Dogleg: 1,302 km",
      "  Winter: out stopped by headwind after 556 km, home stopped by headwind after 746 km",
      "  Summer: out in 6.5 days, home stopped by headwind after 0 km",
    ])
  })
}

test "a voyage crosses the date line, however it's written" with scenarios {
  winds = "Wet,-17,180,315,15\nDry,-17,180,135,9\n"
  stops = "Across,,-15,178\nAcross,,-19,-178\nWritten on,,-15,178\nWritten on,,-19,182\n"
  with_readings(header + winds, () => {
    check_results(stops, "", [
      "Across: 615 km",
      "  Wet: out in 2.8 days, home stopped by headwind after 0 km",
      "  Dry: out stopped by headwind after 0 km, home in 4.6 days",
      "Written on: 615 km",
      "  Wet: out in 2.8 days, home stopped by headwind after 0 km",
      "  Dry: out stopped by headwind after 0 km, home in 4.6 days",
    ])
  })
}

test "thousands of days have commas, and names can't control the terminal" with scenarios {
  with_readings(header + "\"Win\nter\",0,52.5,90,0.03\nSummer,0,52.5,0,0\n", () => {
    check_results(westward.replace("West", "\u{1b}[2J\u{202e}"), "--calm 0.01", [
      "\u{fffd}[2J\u{fffd}ward: 556 km",
      "  Win\u{fffd}ter: out in 1,250.8 days, home stopped by headwind after 0 km",
      "  Summer: out stopped by calm after 0 km, home stopped by calm after 0 km",
    ])
  })
}

test "a voyage's results don't depend on the maps or on other voyages" with scenarios {
  (others, options) =
    each(("", "--seed 9"), ("", "--view -40,-10,-20,-9"), ("Other,,0,50\nOther,,3,55\n", ""))
  with_readings(trade_winds + "Winter,1,50,20,7\nSummer,-2,54,190,9\n", () => {
    alone = sail(westward).stdout.lines().last_items(3).join("\n")
    write_file("voyages.csv", stops_header + others + westward)
    expect run_command("winds.csv -o maps --size 17 --voyages voyages.csv {options}").stdout
      .ends_with("\n{alone}\n")
  })
}

test "a voyage is drawn in the seasons that it arrives, and never on the reversal map"
    with scenarios {
  options = "--compare Summer --compare {each("Winter", "Lull")}"
  with_readings(trade_winds + "Lull,0,52.5,0,1\n", () => {
    expect draw(options).exit_code == 0
    reversal = saved("reversal.svg")
    expect sail(westward, options).exit_code == 0
    expect saved("reversal.svg") == reversal

    // This leaves out the border and the key. Each day's mark has a casing and a core.
    charts = ["1-winter.svg", "2-summer.svg", "3-lull.svg"].map(
      name => "{saved(name).cut_text("<rect class=\"rule\"").0}"
    )
    expect charts.map(svg => svg.count("class='route'")) == [1, 1, 0]
    expect charts.map(svg => svg.count("h0.01") / 2) == [3, 2, 0]
  })
}

test "each season's sheet grows to list every voyage, and its results in that season"
    with scenarios {
  with_readings(trade_winds, () => {
    expect draw().exit_code == 0
    expect saved("1-winter.svg").contains(`viewBox="0 0 1340 1464"`)
    expect not saved("1-winter.svg").contains(">Voyage<")

    expect sail(westward + "<Far> & away,,40,0\n<Far> & away,,50,0\n").exit_code == 0
    (name, results) = each(
      ("1-winter.svg", "out in 3.1 days, home stopped by headwind after 0 km"),
      ("2-summer.svg", "out stopped by headwind after 0 km, home in 2.1 days"),
    )
    svg = saved(name)
    expect svg.contains(`viewBox="0 0 1340 1622"`)
      and svg.contains(">Voyage<")
      and svg.contains(">Day<")
    list = svg.cut_text(`class="listed"`).1 else panic("there's no list")
    expect list.split_text("</text>").filter_map(part => part.cut_last('>').1).first_items(6) == [
      "1",
      "Westward",
      "556 km: {results}",
      "2",
      "&lt;Far&gt; &amp; away",
      "1,112 km: out stopped by blank after 0 km, home stopped by blank after 0 km",
    ]
  })
}

const near_and_far = "Winter,0,45,45,12\nWinter,0,53,45,14\nWinter,15,65,45,40\n"
  + "Summer,0,45,225,18\nSummer,15,65,225,33\nSummer,-20,45,225,9\n"

const none_classed = "no pixel has a wind in both seasons"

// Checks all that's printed, and the subtitles. Each season has its count of readings, and the
// share of its map that has wind.
fn check_counts(rows: Str, options: Str, winter: (Str, Str), summer: (Str, Str), shares: Str) {
  with_readings(header + rows, () => {
    expect run_command("winds.csv --out maps {options}") == CommandResult {
      stdout: "1-winter.svg: {winter.0}, wind on {winter.1} of the map, 0 whirls\n"
        + "2-summer.svg: {summer.0}, wind on {summer.1} of the map, 0 whirls\n"
        + "reversal.svg: {shares}\n",
    }

    expect saved("1-winter.svg").contains("filled in from {winter.0}<")
    expect saved("2-summer.svg").contains("filled in from {summer.0}<")
  })
}

test "far readings are counted unless --nearby sets them aside" with scenarios {
  (flag, winter, summer) =
    each(("--nearby", "2 readings", "1 reading"), ("", "3 readings", "3 readings"))
  options = "--size 40 --view 40,-5,50,5 {flag}"
  check_counts(near_and_far, options, (winter, "89.6%"), (summer, "87.3%"), all_reversing)
}

test "a reading that reaches the view's edge is nearby, though it reaches no pixel" with scenarios {
  rows = "Winter,0,45,45,12\nWinter,10.39,45,45,12\nWinter,0,55.39,45,12\nWinter,8,53,45,12\n"
    + "Summer,0,45,225,12\nSummer,10.4,45,225,12\nSummer,0,55.4,225,12\nSummer,9,54,225,12\n"
  options = "--size 16 --view 40,-5,50,5 --nearby"
  check_counts(rows, options, ("4 readings", "88.7%"), ("1 reading", "87.5%"), all_reversing)
}

test "what's nearby is measured over the globe" with scenarios {
  rows = "Winter,65,10,0,12\nWinter,70,62,0,12\nSummer,65,10,90,12\nSummer,70,64,90,12\n"
  options = "--size 40 --view 0,55,20,80 --reach 1500 --nearby"
  all_turning = "0.0% reversing, 100.0% turning, 0.0% steady, 0.0% calm"
  check_counts(rows, options, ("2 readings", "88.2%"), ("1 reading", "88.2%"), all_turning)
}

test "a reading is nearby however its longitude is written" with scenarios {
  rows = "Winter,0,-178,90,10\nWinter,0,-172,90,10\nWinter,0,-189,90,10\nWinter,0,0,90,10\n"
    + "Summer,0,178,100,10\nSummer,0,-165,100,10\n"
  options = "--size 40 --view 175,-5,185,5 --nearby"
  check_counts(rows, options, ("3 readings", "81.3%"), ("1 reading", "74.3%"), all_steady)
}

test "a season with nothing nearby keeps its number, is blank, and is compared" with scenarios {
  rows = "Winter,15,65,45,30\nSummer,0,45,225,10\nSummer,15,65,225,30\n"
  options = "--size 40 --view 40,-5,50,5 --nearby {each("", "--compare Summer --compare Winter")}"
  check_counts(rows, options, ("0 readings", "0.0%"), ("1 reading", "87.3%"), none_classed)
}

test "every reading may be set aside" with scenarios {
  blank = ("0 readings", "0.0%")
  check_counts(near_and_far, "--size 40 --view -40,0,-30,10 --nearby", blank, blank, none_classed)
}

test "a bad reading is refused, however far away it is" with scenarios {
  with_readings(header + "Winter,0,45,45,12\nWinter,15,65,45,999\nSummer,0,45,225,18\n", () => {
    expect run_command("winds.csv --out maps --size 40 --view 40,-5,50,5 --nearby")
      == refusal("winds.csv: knots: must be 0 to 250 knots, on line 3")
  })
}

// The knots at the end of the key's bar, which is 400 units long, going by its last label.
fn top_of_key(name: Str) -> F64 {
  bar = saved(name).cut_text(">Knots<").0
  tick = bar.split_text("<g ").last() else panic("there's no label")
  knots = number_between(tick, `"middle">`, "<")
  (400.0 * knots / translation(tick).x).round()
}

test "all the seasons share a scale that ends above the fastest reading that's left"
    with scenarios {
  (options, top) = each(
    ("--view 40,-5,50,5", 45),
    ("--view 40,-5,50,5 --nearby", 20),
    ("--view 52,-5,60,5 --nearby", 15),
    ("--view 35,-5,50,5 --nearby", 30),  // Spring counts, though it isn't compared.
    ("--view -40,0,-30,10 --nearby", 5),
  )

  with_readings(header + near_and_far + "Spring,0,30,90,25\n", () => {
    expect draw("{options} --compare Winter --compare Summer").exit_code == 0
    for name in ["1-winter.svg", "2-summer.svg", "3-spring.svg"] {
      expect top_of_key(name) == F64(top)
    }
  })
}

test "the view is fitted to all the readings before any is set aside" with scenarios {
  // No map goes near enough to the pole for the last of these to reach it.
  with_readings(two_seasons + "Winter,89,100,45,15\n", () => {
    whole = draw("--reach 400").stdout
    (winter, reversal) = (saved("1-winter.svg"), saved("reversal.svg"))
    expect whole.starts_with("1-winter.svg: 2 readings")
    expect draw("--reach 400 --nearby").stdout == whole.replace("2 readings", "1 reading")
    expect saved("1-winter.svg") == winter.replace("2 readings", "1 reading")
    expect saved("reversal.svg") == reversal
  })
}

test "voyages are sailed on the readings that are set aside too" with scenarios {
  with_readings(trade_winds, () => {
    check_results(westward, "--view 30,-5,40,5 --nearby", [
      "Westward: 556 km",
      "  Winter: out in 3.1 days, home stopped by headwind after 0 km",
      "  Summer: out stopped by headwind after 0 km, home in 2.1 days",
    ])
    expect saved("1-winter.svg").contains("filled in from 0 readings<")
  })
}

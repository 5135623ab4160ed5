// Runs the real main on a simulated machine, for the tests in command/. That has a file for each
// subject, and this has what several of them use.
import server/scenarios { CommandResult, read_file, run_command, write_file }

pub const header = "season,lat,lon,from,knots\n"
pub const two_seasons = header + "Winter,10,60,45,15\nSummer,10,60,225,25\n"
pub const trade_winds = header + "Winter,0,52.5,90,12\nSummer,0,52.5,270,30\n"
pub const stops_header = "voyage,harbor,lat,lon\n"
pub const westward = "Westward,,0,55\nWestward,,0,50\n"
pub const all_reversing = "100.0% reversing, 0.0% turning, 0.0% steady, 0.0% calm"
pub const all_steady = "0.0% reversing, 0.0% turning, 100.0% steady, 0.0% calm"

pub fn with_readings(text: Str, scene: fn()) {
  scenarios.run(main, autostart: false, files: [("winds.csv", text)], scene)
}

// Writes coast.json. Each feature is its name in JSON, its type of geometry and its coordinates.
pub fn write_coast(features: [(Text, Text, Text)]) {
  written = features.map(((name, kind, coordinates)) => {
    "\{\"type\":\"Feature\",\"properties\":\{\"name\":{name}},"
      + "\"geometry\":\{\"type\":\"{kind}\",\"coordinates\":{coordinates}}}"
  })

  write_file("coast.json", `{"type":"FeatureCollection","features":[` + written.join(",") + "]}")
}

pub fn draw(options: Str = "") -> CommandResult {
  run_command("winds.csv -o maps --size 16 {options}")
}

pub fn sail(stops: Str, options: Str = "") -> CommandResult {
  write_file("voyages.csv", stops_header + stops)
  draw("--voyages voyages.csv {options}")
}

pub fn saved(name: Str) -> Text { read_file("maps/{name}") else panic("the map wasn't saved") }

pub fn refusal(message: Str) -> CommandResult {
  CommandResult { exit_code: 2, stderr: "monsoon: {message}\n" }
}

// The maps' own lines have to come first, just as they are without voyages.
pub fn check_results(stops: Str, options: Str, results: [Str]) {
  expect sail(stops, options)
    == CommandResult { stdout: draw(options).stdout + results.join("\n") + "\n" }
}

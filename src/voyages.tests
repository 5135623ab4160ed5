const header = "voyage,harbor,lat,lon\n"

fn harbor(name: Str, lat: F64, lon: F64) -> Feature { :harbor(name, Place { lat, lon }) }

// Returns none if the rows are accepted.
fn refusal(rows: Str, features: [Feature]) -> Text? {
  _ = parse(header + rows, features) catch e { return "{e}" }
  none
}

test "voyages are grouped in the file's order, by names without the spaces around them" {
  rows = "B,,0,50\nA,,1,50\n,,,\n\u{a0}B ,\u{3000}Lamu,,\nb,,0,0\nA, , 2 , 5e1\nb,,85,0\nB,,0,50\n"
  found = parse(header + rows, [harbor(" Lamu\u{a0}", -2.0, 41.0)])
  expect found.map(voyage => "{voyage.name} {voyage.legs.size}") == ["B 2", "A 1", "b 1"]
  expect found[0].legs.map(leg => (leg.start.lon, leg.end.lon)) == [(50.0, 41.0), (41.0, 50.0)]
}

test "columns may come in any order, with others among them" {
  found = parse("\u{feff}lon,note,lat, harbor,voyage\r\n50,x,0,,A\r\n51,,1,,A\r\n", [])
  expect found == parse(header + "A,,0,50\nA,,1,51", [])
}

test "a bad stop is refused, by voyage and row" {
  (stop, reason) = each(
    ("Lamu,1,50", "a stop can't have both a harbor and coordinates"),
    ("Lamu,,50", "a stop can't have both a harbor and coordinates"),
    (",,", "a stop needs a harbor or coordinates"),
    (",1,", "lat and lon must both be numbers"),
    (",1N,50", "lat and lon must both be numbers"),
    ("lamu,,", `no harbor is called "lamu"`),
    ("Sur,,", `2 harbors are called "Sur"`),
    ("Pole,,", "the stop is beyond 85° north or south"),
    (",-85.01,50", "the stop is beyond 85° north or south"),
    (",91,50", "lat must be -85 to 85 degrees"),
    (",1,361", "lon must be -360 to 360 degrees"),
    ("Lamu,,", "the stop is at the same place as row 2's"),
    (",-2,-319", "the stop is at the same place as row 2's"),
    (",9,-139", "the stop is 180° of longitude from row 2's"),
  )
  harbors = [
    harbor("Lamu", -2.0, 41.0),
    harbor("Sur", 22.0, 59.0),
    harbor("Sur ", 33.0, 35.0),
    harbor("Pole", 86.0, 0.0),
  ]
  expect refusal("A,,-2,41\nB,,0,0\n\nB,,1,1\nA,{stop}\n", harbors)
    == "voyage \"A\", row 6: {reason}"
}

test "a voyage needs a name and two stops" {
  expect refusal("A,,0,0\nB,,0,0\nA,,1,1", [])
    == `voyage "B", row 3: a voyage needs two stops or more`
  expect refusal("A,,0,0\n ,,1,1", []) == `voyage "", row 3: a voyage's name can't be blank`
}

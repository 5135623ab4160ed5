// Where harbors' names go, and what a name may be.
import vectors { vec2 }
import server/scenarios { CommandResult, read_file }
import ../main {
  all_reversing, check_results, draw, header, refusal, saved, two_seasons, with_readings,
  write_coast,
}
import ../readback { number_between, translation }

const equator_winds = header + "Winter,0,50,45,12\nSummer,0,50,225,15\n"

// A harbor, by where it belongs on a map of the view that `draw_harbors` uses, 1200 units by 120.
data Port { name: Text, x: F64, y: F64 }

fn Port.coordinates(self) -> Text { "{50.0 + @x / 60.0},{1.0 - @y / 60.0}" }

fn Port.warning(self) -> Text {
  "monsoon: no room for the name of \"{@name}\", the harbor at {@coordinates()}\n"
}

data Patch { left: F64, top: F64, right: F64, bottom: F64 }

fn Patch.is_clear_of(self, other: Patch) -> Bool {
  @right <= other.left or other.right <= @left or @bottom <= other.top or other.bottom <= @top
}

// Where a name's letters may be, by README.md's limit on their width.
fn Port.letters(self, mark: Str) -> Patch {
  x = @x + number_between(mark, ` x="`, `"`)
  baseline = @y + number_between(mark, ` y="`, `"`)
  width = 0.7 * 17.0 * F64(@name.char_count())
  share = if mark.contains(`"end"`) { 1.0 } else if mark.contains(`"middle"`) { 0.5 } else { 0.0 }
  left = x - share * width
  Patch { left, top: baseline - 13.0, right: left + width, bottom: baseline + 4.0 }
}

fn draw_harbors(ports: [Port]) -> CommandResult {
  write_coast(ports.map(port => ("\"{port.name}\"", "Point", "[{port.coordinates()}]")))
  draw("--coast coast.json --view 50,-1,70,1")
}

fn harbor_marks(name: Str) -> List<Text> {
  saved(name).split_text(`<g class="harbor"`).list()[1..].map(rest => "{rest.cut_text("</g>").0}")
}

// Returns the number of names that were left out.
fn check_harbors(ports: [Port]) -> Size {
  ran = draw_harbors(ports)
  drawn = harbor_marks("reversal.svg")
  expect drawn.size == ports.size
  expect harbor_marks("1-winter.svg") == drawn and harbor_marks("2-summer.svg") == drawn

  var warnings = ""
  var taken = ports.map(port => {
    Patch { left: port.x - 5.0, top: port.y - 5.0, right: port.x + 5.0, bottom: port.y + 5.0 }
  })

  for at, port in ports {
    expect translation(drawn[at]) == vec2(port.x, port.y)
    expect drawn[at].contains(`<circle r="4"/>`)
    if not drawn[at].contains(">{port.name}<") {
      warnings += port.warning()
      continue
    }

    letters = port.letters(drawn[at])
    expect 0.0 <= letters.left and letters.right <= 1200.0
    expect 0.0 <= letters.top and letters.bottom <= 120.0
    expect taken.all(patch => letters.is_clear_of(patch))
    taken.push(letters)

    across = max(letters.left - port.x, port.x - letters.right)
    gap = max(across, max(letters.top - port.y, port.y - letters.bottom))
    expect gap <= if drawn[at].contains("leader") { 65.0 } else { 10.0 }
  }

  expect ran.exit_code == 0 and ran.stderr == warnings
  warnings.count("\n")
}

test "a lone name near the map's side stays on the map" with scenarios {
  with_readings(two_seasons, () => {
    expect check_harbors([Port { name: "P0", x: 31.0, y: 0.0 }]) == 0
  })
}

test "where there's no room, the later harbors lose their names" with scenarios {
  ports = List.filled_by(30, at => Port { name: "Quay {10 + at}", x: 300.0, y: 60.0 })
  with_readings(two_seasons, () => {
    named = ports.size - check_harbors(ports)
    expect 6 <= named < ports.size
    for at, port in ports {
      expect saved("reversal.svg").contains(port.name) == (at < named)
    }
  })
}

test "on a map that's narrower than its name, a harbor has just its dot" with scenarios {
  with_readings(header + "Winter,0,50,45,12\nSummer,0,50,225,12\n", () => {
    write_coast([(`"Mogadishu"`, "Point", "[50,2]")])
    expect draw("--size 60 --view 49.8,-6,50.2,6 --coast coast.json") == CommandResult {
      stdout: "1-winter.svg: 1 reading, wind on 90.0% of the map, 0 whirls\n"
        + "2-summer.svg: 1 reading, wind on 90.0% of the map, 0 whirls\n"
        + "reversal.svg: {all_reversing}\n",
      stderr: "monsoon: no room for the name of \"Mogadishu\", the harbor at 50,2\n",
    }

    for name in ["1-winter.svg", "2-summer.svg", "reversal.svg"] {
      [mark] = harbor_marks(name) else panic("there's one harbor")
      expect mark.contains("<circle") and not saved(name).contains("Mogadishu")
    }
  })
}

test "a name that's left out is reported on one line that's safe to print" with scenarios {
  port = Port { name: `a\n\u001b[2J\u202e` + "b".repeat(100), x: 300.0, y: 60.0 }
  with_readings(two_seasons, () => {
    ran = draw_harbors([port])
    expect ran.exit_code == 0 and ran.stderr.lines().size == 1
    expect not ran.stderr.trim().char_list().any(c => c.is_unsafe_to_print())
  })
}

test "every harbor has its dot, and a name that's either clear or reported" (
  crowd: List<(u8, u8, u8)>,
) with scenarios {
  left = each(0, 550, 1100)
  ports = List.filled_by(crowd.size, at => {
    (x, y, length) = crowd[at]
    name = "P{at}" + "a".repeat(length % 12)
    Port { name, x: F64(left + x % 101), y: F64(y % 121) }
  })

  with_readings(two_seasons, () => { _ = check_harbors(ports) })
}

test "a harbor's name may be a whole number, on the maps and for voyages" with scenarios {
  with_readings(equator_winds, () => {
    write_coast([
      ("7", "Point", "[51,1]"),
      ("12", "Point", "[49,-1]"),
      ("null", "Point", "[49,1]"),
      ("true", "Polygon", "[[[51,-2],[52,-2],[52,-1],[51,-1],[51,-2]]]"),
    ])
    check_results("Run,7,,\nRun,12,,\n", "--view 47,-3,53,3 --coast coast.json", [
      "Run: 314 km",
      "  Winter: out in 1.8 days, home stopped by headwind after 0 km",
      "  Summer: out stopped by headwind after 0 km, home in 1.4 days",
    ])
    for name in ["1-winter.svg", "2-summer.svg", "reversal.svg"] {
      [seven, twelve, bare] = harbor_marks(name) else panic("there are three dots")
      expect seven.contains(">7<") and twelve.contains(">12<") and not bare.contains("<text")
    }
  })
}

test "a harbor's name that's neither text nor a whole number is refused" with scenarios {
  with_readings(equator_winds, () => {
    write_coast([(`["Lamu","Amu"]`, "Point", "[50,0]")])
    expect draw("--coast coast.json")
      == refusal(`coast.json: "features[0].properties.name": must be text or a whole number`)
    expect read_file("maps/1-winter.svg") is none
  })
}

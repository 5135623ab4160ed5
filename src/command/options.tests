// Options that are out of range, or are given twice.
import server/scenarios { read_file, run_command, write_file }
import ../main {
  draw, header, refusal, sail, saved, stops_header, two_seasons, with_readings, write_coast,
}

const crossed_winds = header + "Winter,5,55,45,15\nSummer,5,55,225,18\n"
const across_isle = "Across,,7,57\nAcross,,3,53\n"
const at_sea = `{"type":"Point","coordinates":[55,5]}}`

table Input | kind: Str | text: Str {
  lamu      | "coast"   | `{"type":"Feature","properties":{"name":"lamu"},"geometry":` + at_sea
  aden      | "coast"   | `{"type":"Feature","properties":{"name":"aden"},"geometry":` + at_sea
  north     | "voyages" | stops_header + "north,,4,55\nnorth,,6,55\n"
  south     | "voyages" | stops_header + "south,,6,55\nsouth,,4,55\n"
}

// An option that names a file, as `--coast=FILE` if it's joined, or one that names none.
type Given = file(input: Input, is_joined: Bool) | seed

test "an option that's out of range is refused" with scenarios {
  option = each("--size 8001", "--reach 0", "--calm 0", "--view 90,0,30,10")
  with_readings(two_seasons, () => {
    refused = run_command("winds.csv -o maps {option}")
    expect refused.exit_code == 2 and refused.stderr.contains(option.cut(' ').0)
  })
}

test "a second coast is refused, so that no dhow sails through the first one's land"
    with scenarios {
  with_readings(crossed_winds, () => {
    write_file(
      "isle.json",
      `{"type":"Polygon","coordinates":[[[54,4],[56,4],[56,6],[54,6],[54,4]]]}`,
    )
    write_coast([(`"Port"`, "Point", "[57,7]")])
    expect sail(across_isle, "--coast isle.json --coast coast.json")
      == refusal("--coast can't be given more than once")
    expect read_file("maps/1-winter.svg") is none
  })
}

test "a second file of voyages is refused" with scenarios {
  with_readings(crossed_winds, () => {
    write_file("more.csv", stops_header + "South,,7,55\nSouth,,3,55\n")
    expect sail(across_isle, "--voyages more.csv")
      == refusal("--voyages can't be given more than once")
    expect read_file("maps/1-winter.svg") is none
  })
}

test "every file on a command line gets onto the maps, or else its option is refused" (
  options: [Given; 3],
) with scenarios {
  inputs = options.filter_map(given => if given is :file(input, _) { input } else { none })
  words = options.map(given => match given {
    :file(input, is_joined) => "--{input.kind}{if is_joined { "=" } else { " " }}{input.name}"
    :seed => "--seed 2"
  })

  repeated = ["coast", "voyages"].filter(kind => inputs.count(input => input.kind == kind) > 1)
  with_readings(crossed_winds, () => {
    for input in inputs { write_file(input.name, input.text) }
    ran = draw(words.join(" "))
    if ran.exit_code == 0 {
      for input in inputs { expect saved("1-winter.svg").contains(">{input.name}<") }
    }

    if repeated is [kind] {
      expect ran == refusal("--{kind} can't be given more than once")
      expect read_file("maps/1-winter.svg") is none
    } else {
      expect ran.exit_code == 0
    }
  })
}

test "a file may have an option's name, and other options may still be repeated" with scenarios {
  with_readings(crossed_winds, () => {
    write_file("--coast", crossed_winds)
    write_coast([(`"Port"`, "Point", "[57,7]")])
    options = "--out=--coast -o maps --size 17 --size 16 --coast coast.json"
    expect run_command("{options} -- --coast").exit_code == 0
    expect saved("1-winter.svg").contains(`width="16" height="16"`)
  })
}

test "the help offers only --compare as repeatable" with scenarios {
  with_readings(crossed_winds, () => {
    help = run_command("--help").stdout
    offers = help.lines().filter(line => line.contains("repeated"))
    expect offers.map(line => line.trim().cut(' ').0) == ["--compare"]
  })
}

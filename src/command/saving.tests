// A run leaves its inputs alone, and each map whole.
import server/scenarios { CommandResult, run_command, write_file }
import ../main {
  draw, refusal, saved, stops_header, trade_winds, two_seasons, westward, with_readings,
}

test "a file that can't be read or saved is reported" with scenarios {
  with_readings(two_seasons, () => {
    expect run_command("lost.csv -o maps") == refusal("lost.csv: no such file or folder")
    write_file("maps", "This isn't a folder.")
    expect draw().exit_code == 3
  })
}

test "a map never replaces an input" with scenarios {
  with_readings(two_seasons, () => {
    write_file("maps/1-winter.svg", two_seasons)
    expect run_command("maps/1-winter.svg -o maps --size 16") == CommandResult {
      exit_code: 3,
      stderr: "monsoon: saving 1-winter.svg would replace an input\n",
    }

    expect saved("1-winter.svg") == two_seasons
  })
}

test "a map never replaces the coast, however its path is written" with scenarios {
  shore = `{"type":"LineString","coordinates":[[59,9],[61,9]]}`
  path = each("maps/reversal.svg", "./maps/reversal.svg")
  with_readings(two_seasons, () => {
    write_file("maps/reversal.svg", shore)
    refused = draw("--coast {path}")
    expect refused.exit_code == 3
    expect refused.stderr == "monsoon: saving reversal.svg would replace an input\n"
    expect saved("reversal.svg") == shore
  })
}

test "a map never replaces the voyages" with scenarios {
  with_readings(trade_winds, () => {
    write_file("maps/reversal.svg", stops_header + westward)
    refused = draw("--voyages ./maps/reversal.svg")
    expect refused.exit_code == 3
    expect refused.stderr == "monsoon: saving reversal.svg would replace an input\n"
    expect saved("reversal.svg") == stops_header + westward
  })
}

test "whatever fails, each map is the old one or the new one" with scenarios {
  names = ["1-winter.svg", "2-summer.svg", "reversal.svg"]
  strip = "--view 58,9.9,62,10.1"  // One row of pixels is quick to paint.
  with_readings(two_seasons, () => {
    expect draw(strip).exit_code == 0
    finished = names.map(saved)
    for name in names { write_file("maps/{name}", "An old map") }
    write_file("maps/caption.txt", "A caption")

    exit_code = simulate(() => draw(strip).exit_code)
    for at, name in names {
      expect saved(name) == finished[at] or (exit_code != 0 and saved(name) == "An old map")
    }

    expect saved("caption.txt") == "A caption"
  })
}

test "two runs into one folder at once leave whole maps" with scenarios {
  command = "winds.csv -o maps --size 16 --view 58,9.9,62,10.1"
  with_readings(two_seasons, () => scenarios.check_concurrent(command, command))
}

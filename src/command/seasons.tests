// The readings, their seasons' names, and the choice of two to compare.
import server/scenarios { CommandResult, read_file, run_command }
import ../main { draw, header, refusal, saved, two_seasons, with_readings }

const unsafe_chars =
  List.filled_by(0x3000, code => Char.of(u32(code)) else ' ').filter(c => c.is_unsafe_to_print())

test "bad readings are refused before anything is saved" with scenarios {
  (text, message) = each(
    (header + "", "winds.csv: there are no readings"),
    (header + "Winter,10,60,45,15", `two seasons are needed, and there's only "Winter"`),
    (two_seasons.replace("25\n", "999\n"), "winds.csv: knots: must be 0 to 250 knots, on line 3"),
    (
      two_seasons.replace("10,", "90,"),
      "the readings are all too near a pole for a Mercator chart",
    ),
  )

  with_readings(text, () => {
    expect draw() == refusal(message)
    expect read_file("maps/1-winter.svg") is none
  })
}

test "a season's name can't add markup or leave the folder" with scenarios {
  with_readings(two_seasons.replace("Winter", "../<b>&"), () => {
    expect draw().exit_code == 0
    expect saved("1-b.svg").contains("<title>../&lt;b&gt;&amp;</title>")
  })
}

test "nothing in a season's name makes what's printed unsafe for a terminal" with scenarios {
  // They go a few at a time, since a long name is cut short.
  some_chars = unsafe_chars[8 * each(0..unsafe_chars.size.ceil_div(8))..].first_items(8)
  name = "Winter" + some_chars.map(c => "{c}x").join("")

  // With one season or three, the names are printed in a refusal.
  (others, exit_code, line_count) =
    each((header + "", 2, 1), (header + "Summer,0,0,0,0\n", 0, 3), (two_seasons, 2, 1))
  with_readings("{others}\"{name}\",10,60,45,15\n", () => {
    ran = draw()
    lines = (ran.stdout + ran.stderr).lines().map(line => line.char_list())
    expect ran.exit_code == exit_code and lines.size == line_count

    // A tab does no harm, and `io.report` keeps it.
    expect not lines.any(line => line.any(c => c.is_unsafe_to_print() and c != '\t'))
  })
}

test "any two of several seasons can be compared" with scenarios {
  with_readings(two_seasons + "Spring,10,60,135,8\nAutumn,10,60,40,4\n", () => {
    unclear =
      refusal(`give --compare twice, to choose two of "Winter", "Summer", "Spring", "Autumn"`)
    expect draw() == unclear
    expect draw("--compare Winter --compare Winter") == unclear
    expect draw("--compare Winter --compare Fall") == refusal(`there's no season called "Fall"`)

    expect draw("--compare Spring --compare Winter").stdout.contains("100.0% turning")
    expect saved("reversal.svg").contains("Spring (pale arrows) and Winter (dark arrows)")
    for at, name in ["Winter", "Summer", "Spring", "Autumn"] {
      expect saved("{at + 1}-{name.lower_ascii()}.svg").contains("<title>{name}</title>")
    }

    expect draw("--compare Winter --compare Autumn").stdout.contains("100.0% steady")
    expect draw("--compare Winter --compare Autumn --calm 5").stdout.contains("100.0% calm")
  })
}

test "a season's name is matched exactly, apart from spaces around it" with scenarios {
  with_readings(two_seasons, () => {
    expect draw(`--compare " Winter" --compare "Summer "`) == draw()
    expect draw(`--compare Winter --compare " Winter"`)
      == refusal(`give --compare twice, to choose two of "Winter", "Summer"`)
    expect draw("--compare Summer --compare winter") == refusal(`there's no season called "winter"`)
  })
}

test "no kind of space around a name makes another season" with scenarios {
  space = each("\u{a0}", "\u{202f}", "\u{3000}", "\n")
  with_readings(two_seasons + "\"{space}Winter{space}\",11,61,45,15\n", () => {
    expect draw().stdout.starts_with("1-winter.svg: 2 readings")
    expect draw("--compare '{space}Winter' --compare 'Summer{space}'") == draw()
  })
}

test "maps are saved in the file's order, whichever two seasons are compared" with scenarios {
  rows = "Kaskazi (Jan.),0,50,45,12\n???,0,52,0,8\nKusi,0,50,135,15\nKusi,0,53,135,15\n"
  command = "winds.csv --out maps --size 45"
  with_readings(header + rows, () => {
    expect run_command(command)
      == refusal(`give --compare twice, to choose two of "Kaskazi (Jan.)", "???", "Kusi"`)
    expect run_command("{command} --view 45,-5,60,5 --compare Kusi --compare 'Kaskazi (Jan.)'")
      == CommandResult {
        stdout: "1-kaskazi-jan.svg: 1 reading, wind on 58.5% of the map, 0 whirls\n"
          + "2-season.svg: 1 reading, wind on 59.3% of the map, 0 whirls\n"
          + "3-kusi.svg: 2 readings, wind on 78.5% of the map, 0 whirls\n"
          + "reversal.svg: 0.0% reversing, 100.0% turning, 0.0% steady, 0.0% calm\n",
      }
  })
}

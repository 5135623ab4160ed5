// What a run saves and prints, and how the reversal map is classed.
import server/scenarios { CommandResult, run_command }
import ../main { all_reversing, draw, header, saved, two_seasons, with_readings }

fn without_pixels(svg: Str) -> Text {
  svg.lines().filter(line => not line.starts_with("<image")).join("\n")
}

test "it saves a map of each season, and one of the reversal" with scenarios {
  with_readings(two_seasons, () => {
    expect draw() == CommandResult {
      stdout: "1-winter.svg: 1 reading, wind on 100.0% of the map, 0 whirls\n"
        + "2-summer.svg: 1 reading, wind on 100.0% of the map, 0 whirls\n"
        + "reversal.svg: 100.0% reversing, 0.0% turning, 0.0% steady, 0.0% calm\n",
    }

    expect saved("1-winter.svg").contains("<title>Winter</title>")
    expect saved("2-summer.svg").contains(`href="data:image/png;base64,iVBOR`)
  })
}

test "a seed repeats its maps, and another changes only the brushwork" with scenarios {
  name = each("1-winter.svg", "2-summer.svg", "reversal.svg")
  with_readings(two_seasons, () => {
    summary = draw("--seed 5")
    first = saved(name)
    expect draw("--seed 6") == summary
    expect saved(name) != first and without_pixels(saved(name)) == without_pixels(first)
    expect draw("--seed 5") == summary
    expect saved(name) == first
  })
}

test "the reversal map has no arrows in a calm" with scenarios {
  with_readings(two_seasons, () => {
    expect draw("--calm 15").stdout.contains("100.0% reversing")
    expect saved("reversal.svg").contains("class='arrow")
    expect draw("--calm 15.01").stdout.contains("100.0% calm")
    expect not saved("reversal.svg").contains("class='arrow")
  })
}

test "the reversal map's key doesn't deny a reading that one season has" with scenarios {
  with_readings(two_seasons + "Winter,10,70,45,15\n", () => {
    expect draw().exit_code == 0
    expect saved("2-summer.svg").contains(">no reading within 600 km<")
    expect saved("reversal.svg").contains(">a season has no reading within 600 km<")
  })
}

test "one reversal map may have all four classes, and a wind that only one season has"
    with scenarios {
  winter = "Winter,0,42,10,12\nWinter,0,46,10,12\nWinter,0,50,10,12\nWinter,0,54,10,12\n"
    + "Winter,0,58,10,4.9\nWinter,0,62,10,12\n"
  summer = "Summer,0,42,55,9\nSummer,0,46,324,9\nSummer,0,50,129,9\nSummer,0,54,250,9\n"
    + "Summer,0,58,190,9\n"
  options = "--size 90 --view 40,-2,64,2 --reach 200 --calm 5 --seed 9"
  with_readings(header + winter + summer, () => {
    expect run_command("winds.csv --out maps {options}") == CommandResult {
      stdout: "1-winter.svg: 6 readings, wind on 64.4% of the map, 0 whirls\n"
        + "2-summer.svg: 5 readings, wind on 53.7% of the map, 0 whirls\n"
        + "reversal.svg: 20.0% reversing, 40.0% turning, 20.0% steady, 20.0% calm\n",
    }
  })
}

test "readings on either side of north blend to the reverse of a south wind, in any sheet's layout"
    with scenarios {
  sheet = "\u{feff}knots,ship,from,lon,lat,season\r\n10,\"Sohar, a boom\",350,49,0,Winter\r\n"
    + "10,,180,50,0,Summer\r\n10,,10,51,0, Winter \r\n"
  with_readings(sheet, () => {
    expect run_command("winds.csv -o maps --size 50") == CommandResult {
      stdout: "1-winter.svg: 2 readings, wind on 100.0% of the map, 0 whirls\n"
        + "2-summer.svg: 1 reading, wind on 100.0% of the map, 0 whirls\n"
        + "reversal.svg: {all_reversing}\n",
    }
  })
}

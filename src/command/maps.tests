// What a run saves and prints, and how the reversal map is classed.
import server/scenarios { CommandResult }
import ../main { draw, saved, two_seasons, with_readings }

fn without_pixels(svg: Str) -> Text {
  svg.lines().filter(line => not line.starts_with("<image")).join("\n")
}

test "it saves a map of each season, and one of the reversal" with scenarios {
  with_readings(two_seasons, () => {
    expect draw() == CommandResult {
      stdout: "1-winter.svg: 1 reading, wind on 100.0% of the map, 0 whirls\n"
        + "2-summer.svg: 1 reading, wind on 100.0% of the map, 0 whirls\n"
        + "reversal.svg: 100.0% reversing, 0.0% turning, 0.0% steady, 0.0% calm\n",
    }

    expect saved("1-winter.svg").contains("<title>Winter</title>")
    expect saved("2-summer.svg").contains(`href="data:image/png;base64,iVBOR`)
  })
}

test "a seed repeats its maps, and another changes only the brushwork" with scenarios {
  name = each("1-winter.svg", "2-summer.svg", "reversal.svg")
  with_readings(two_seasons, () => {
    summary = draw("--seed 5")
    first = saved(name)
    expect draw("--seed 6") == summary
    expect saved(name) != first and without_pixels(saved(name)) == without_pixels(first)
    expect draw("--seed 5") == summary
    expect saved(name) == first
  })
}

test "the reversal map has no arrows in a calm" with scenarios {
  with_readings(two_seasons, () => {
    expect draw("--calm 15").stdout.contains("100.0% reversing")
    expect saved("reversal.svg").contains("class='arrow")
    expect draw("--calm 15.01").stdout.contains("100.0% calm")
    expect not saved("reversal.svg").contains("class='arrow")
  })
}

test "the reversal map's key doesn't deny a reading that one season has" with scenarios {
  with_readings(two_seasons + "Winter,10,70,45,15\n", () => {
    expect draw().exit_code == 0
    expect saved("2-summer.svg").contains(">no reading within 600 km<")
    expect saved("reversal.svg").contains(">a season has no reading within 600 km<")
  })
}

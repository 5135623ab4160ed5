// Which voyages are refused, how the others are sailed, and what the maps show of them.
import server/scenarios { CommandResult, read_file, run_command, write_file }
import ../main {
  check_results, draw, header, refusal, sail, saved, stops_header, trade_winds, westward,
  with_readings, write_coast,
}

test "bad voyages are refused before anything is saved" with scenarios {
  (stops, message) = each(
    ("", "there are no voyages"),
    (",,,\n", "there are no voyages"),
    ("Misspelt,,0,55\nMisspelt,lamu,,\n", `voyage "Misspelt", row 3: no harbor is called "lamu"`),
    (
      "Clear,,2,55\nClear,,2,50\nAground,,0,55\nAground,,0,50\n",
      `voyage "Aground", row 5: the leg from row 4 lies on land`,
    ),
  )

  with_readings(trade_winds, () => {
    write_coast([
      (`"Lamu"`, "Point", "[40.9,-2.27]"),
      (`"Sandbar"`, "Polygon", "[[[54.02,-1],[54.025,-1],[54.025,1],[54.02,1],[54.02,-1]]]"),
    ])
    expect sail(stops, "--coast coast.json --view 50,-2,53,2") == refusal("voyages.csv: {message}")
    expect read_file("maps/1-winter.svg") is none
  })
}

test "a harbor that's over 30 km inland can't be sailed to" with scenarios {
  with_readings(trade_winds, () => {
    write_coast([
      (`"Mainland"`, "Polygon", "[[[45,-5],[50,-5],[50,5],[45,5],[45,-5]]]"),
      (`"Inland"`, "Point", "[49.7,0]"),
    ])
    expect sail("Upriver,,0,55\nUpriver,Inland,,\n", "--coast coast.json")
      == refusal(`voyages.csv: voyage "Upriver", row 3: the leg from row 2 lies on land`)
  })
}

test "a leg can't cross a shore line that's written a turn away from it" with scenarios {
  with_readings(header + "Winter,-17,180,90,12\nSummer,-17,180,270,12\n", () => {
    write_coast([(`"Reef"`, "LineString", "[[-179,-19],[-179,-15]]")])
    expect sail("Over,,-17,179\nOver,,-17,183\n", "--size 40 --coast coast.json")
      == refusal(`voyages.csv: voyage "Over", row 3: the leg from row 2 crosses a shore line`)
  })
}

test "a dhow may sail on a lake, or over land that's all within 30 km of its harbors"
    with scenarios {
  rings = "[[[28,-5],[38,-5],[38,5],[28,5],[28,-5]],[[32,-1],[34,-1],[34,1],[32,1],[32,-1]]]"
  stops = "Lake,,0,33.8\nLake,,0,32.2\nRiver,Upper,,\nRiver,Lower,,\n"
  with_readings(header + "Winter,0,33,90,12\nSummer,0,33,350,15\n", () => {
    write_coast([
      (`"Mainland"`, "Polygon", rings),
      (`"Upper"`, "Point", "[35,0]"),
      (`"Lower"`, "Point", "[35.5,0]"),
    ])
    expect sail(stops, "--size 40 --view 30,-3,37,3 --coast coast.json") == CommandResult {
      stdout: "1-winter.svg: 1 reading, wind on 100.0% of the map, 0 whirls\n"
        + "2-summer.svg: 1 reading, wind on 100.0% of the map, 0 whirls\n"
        + "reversal.svg: 0.0% reversing, 100.0% turning, 0.0% steady, 0.0% calm\n"
        + "Lake: 178 km\n"
        + "  Winter: out in 1.0 days, home stopped by headwind after 0 km\n"
        + "  Summer: out in 1.6 days, home in 0.8 days\n"
        + "River: 56 km\n"
        + "  Winter: out stopped by headwind after 0 km, home in 0.3 days\n"
        + "  Summer: out in 0.3 days, home in 0.5 days\n",
    }
  })
}

test "a dhow makes a third of the wind's speed, up to 6 knots" with scenarios {
  with_readings(trade_winds, () => {
    check_results(westward, "", [
      "Westward: 556 km",
      "  Winter: out in 3.1 days, home stopped by headwind after 0 km",
      "  Summer: out stopped by headwind after 0 km, home in 2.1 days",
    ])
  })
}

test "every season is sailed, at a pace that depends on the angle off the bow" with scenarios {
  winds = "A,2,60,59,12\nB,2,60,60,12\nC,2,60,271,30\nD,2,60,270,30\n"
  stops = "Northward,,0,60\nNorthward,,4,60\n"
  with_readings(header + winds, () => {
    check_results(stops, "--compare A --compare D", [
      "Northward: 445 km",
      "  A: out stopped by headwind after 0 km, home in 2.5 days",
      "  B: out in 5.0 days, home in 2.5 days",
      "  C: out in 3.3 days, home in 1.7 days",
      "  D: out in 1.7 days, home in 1.7 days",
    ])
  })
}

test "a blank or a calm stops a voyage" with scenarios {
  winds = "Light,0,60,270,4.9\nFair,0,60,270,5\n"
  stops = "Far,,0,60\nFar,,0,70\nNear,,0,60\nNear,,0,62\n"
  with_readings(header + winds, () => {
    check_results(stops, "--reach 400 --calm 5", [
      "Far: 1,112 km",
      "  Light: out stopped by calm after 0 km, home stopped by blank after 0 km",
      "  Fair: out stopped by blank after 397 km, home stopped by blank after 0 km",
      "Near: 222 km",
      "  Light: out stopped by calm after 0 km, home stopped by calm after 0 km",
      "  Fair: out in 3.0 days, home stopped by headwind after 0 km",
    ])
  })
}

test "voyages are sailed leg by leg, between harbors and out of the view" with scenarios {
  winds = "Winter,0,42,50,13\nWinter,2,47,45,17\nWinter,6,51,40,19\nWinter,0,53,100,9\n"
    + "Summer,0,42,190,16\nSummer,2,47,200,20\nSummer,6,51,215,28\nSummer,0,53,170,12\n"
  stops = "Mangrove trade,Island,,\nDogleg,,0,53\nMangrove trade,,1,46\nDogleg,,0,48\n"
    + "Mangrove trade, River port ,,\nDogleg,Island,,\n"
  with_readings(header + winds, () => {
    write_coast([
      (`"Mainland"`, "Polygon", "[[[35,-5],[42,-5],[42,8],[35,8],[35,-5]]]"),
      (`"Isle"`, "Polygon", "[[[50.9,5.9],[51.1,5.9],[51.1,6.1],[50.9,6.1],[50.9,5.9]]]"),
      (`"River port"`, "Point", "[41.8,0]"),
      (`"Island"`, "Point", "[51,6]"),
    ])
    check_results(stops, "--coast coast.json --view 40,-3,48,5", [
      "Mangrove trade: 1,265 km",
      "  Winter: out in 5.3 days, home stopped by headwind after 0 km",
      "  Summer: out stopped by headwind after 0 km, home in 4.9 days",
      "Dogleg: 1,302 km",
      "  Winter: out stopped by headwind after 556 km, home stopped by headwind after 746 km",
      "  Summer: out in 6.5 days, home stopped by headwind after 0 km",
    ])
  })
}

test "a voyage crosses the date line, however it's written" with scenarios {
  winds = "Wet,-17,180,315,15\nDry,-17,180,135,9\n"
  stops = "Across,,-15,178\nAcross,,-19,-178\nWritten on,,-15,178\nWritten on,,-19,182\n"
  with_readings(header + winds, () => {
    check_results(stops, "", [
      "Across: 615 km",
      "  Wet: out in 2.8 days, home stopped by headwind after 0 km",
      "  Dry: out stopped by headwind after 0 km, home in 4.6 days",
      "Written on: 615 km",
      "  Wet: out in 2.8 days, home stopped by headwind after 0 km",
      "  Dry: out stopped by headwind after 0 km, home in 4.6 days",
    ])
  })
}

test "thousands of days have commas, and names can't control the terminal" with scenarios {
  with_readings(header + "\"Win\nter\",0,52.5,90,0.03\nSummer,0,52.5,0,0\n", () => {
    check_results(westward.replace("West", "\u{1b}[2J\u{202e}"), "--calm 0.01", [
      "\u{fffd}[2J\u{fffd}ward: 556 km",
      "  Win\u{fffd}ter: out in 1,250.8 days, home stopped by headwind after 0 km",
      "  Summer: out stopped by calm after 0 km, home stopped by calm after 0 km",
    ])
  })
}

test "a voyage's results don't depend on the maps or on other voyages" with scenarios {
  (others, options) =
    each(("", "--seed 9"), ("", "--view -40,-10,-20,-9"), ("Other,,0,50\nOther,,3,55\n", ""))
  with_readings(trade_winds + "Winter,1,50,20,7\nSummer,-2,54,190,9\n", () => {
    alone = sail(westward).stdout.lines().last_items(3).join("\n")
    write_file("voyages.csv", stops_header + others + westward)
    expect run_command("winds.csv -o maps --size 17 --voyages voyages.csv {options}").stdout
      .ends_with("\n{alone}\n")
  })
}

test "a voyage is drawn in the seasons that it arrives, and never on the reversal map"
    with scenarios {
  options = "--compare Summer --compare {each("Winter", "Lull")}"
  with_readings(trade_winds + "Lull,0,52.5,0,1\n", () => {
    expect draw(options).exit_code == 0
    reversal = saved("reversal.svg")
    expect sail(westward, options).exit_code == 0
    expect saved("reversal.svg") == reversal

    // This leaves out the border and the key. Each day's mark has a casing and a core.
    charts = ["1-winter.svg", "2-summer.svg", "3-lull.svg"].map(
      name => "{saved(name).cut_text("<rect class=\"rule\"").0}"
    )
    expect charts.map(svg => svg.count("class='route'")) == [1, 1, 0]
    expect charts.map(svg => svg.count("h0.01") / 2) == [3, 2, 0]
  })
}

test "each season's sheet grows to list every voyage, and its results in that season"
    with scenarios {
  with_readings(trade_winds, () => {
    expect draw().exit_code == 0
    expect saved("1-winter.svg").contains(`viewBox="0 0 1340 1464"`)
    expect not saved("1-winter.svg").contains(">Voyage<")

    expect sail(westward + "<Far> & away,,40,0\n<Far> & away,,50,0\n").exit_code == 0
    (name, results) = each(
      ("1-winter.svg", "out in 3.1 days, home stopped by headwind after 0 km"),
      ("2-summer.svg", "out stopped by headwind after 0 km, home in 2.1 days"),
    )
    svg = saved(name)
    expect svg.contains(`viewBox="0 0 1340 1622"`)
      and svg.contains(">Voyage<")
      and svg.contains(">Day<")
    list = svg.cut_text(`class="listed"`).1 else panic("there's no list")
    expect list.split_text("</text>").filter_map(part => part.cut_last('>').1).first_items(6) == [
      "1",
      "Westward",
      "556 km: {results}",
      "2",
      "&lt;Far&gt; &amp; away",
      "1,112 km: out stopped by blank after 0 km, home stopped by blank after 0 km",
    ]
  })
}

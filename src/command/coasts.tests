// Which coast files are drawn, and which are refused.
import server/scenarios { read_file, write_file }
import ../main {
  check_results, draw, header, refusal, sail, saved, two_seasons, with_readings, write_coast,
}

const date_line_winds = header + "Winter,-17,180,0,12\nSummer,-17,180,180,12\n"

test "a coast is drawn on the maps, and a bad one is refused" with scenarios {
  with_readings(two_seasons, () => {
    write_file("coast.json", `{"type":"Circle"}`)
    expect draw("--coast coast.json") == refusal(`coast.json: "type": isn't a GeoJSON type`)
    expect read_file("maps/1-winter.svg") is none

    write_file("coast.json", `{"type":"Polygon","coordinates":[[[59,9],[61,9],[60,11],[59,9]]]}`)
    expect draw("--coast coast.json").exit_code == 0
    expect saved("2-summer.svg").contains("<path class='land'")
  })
}

// A thorough run damages these files, to look for a panic anywhere from reading to saving.
test "files that use every part of their formats are drawn" with scenarios {
  sheet = "\u{feff}ship,season,lat,lon,from,knots\r\n"
    + "\"Sohar, \"\"the boom\"\"\",Winter,-2.25,40.9,22.5,1.1e1\r\n"
    + ", صيف ,-4,39.7,360,0\r\n,,,,,\r\n"
  outlines = `{"type":"FeatureCollection","features":[{"type":"Feature","geometry":null},`
    + `{"type":"Feature","properties":{"name":"L\u0061mu"},"geometry":`
    + `{"type":"GeometryCollection","geometries":[{"type":"Point","coordinates":[40.9,-2.3,0]},`
    + `{"type":"MultiPoint","coordinates":[[40,-3]]},`
    + `{"type":"LineString","coordinates":[[39,-5],[41,-1]]},`
    + `{"type":"MultiLineString","coordinates":[[[39,-4],[42,0]]]},`
    + `{"type":"Polygon","coordinates":[[[30,-90],[40,0],[30,9]],[[35,0],[38,0],[35,1]]]},`
    + `{"type":"MultiPolygon","coordinates":[[[[39,-6],[40,-6],[39,-5]]]]}]}}]}`
  with_readings(sheet, () => {
    write_file("coast.json", outlines)
    expect draw("--coast coast.json").exit_code == 0
    svg = saved("2-صيف.svg")
    for part in [">Lamu<", "class='shore'", "class='land'"] { expect svg.count(part) == 2 }
  })
}

test "land that jumps the date line is refused, in any view and with or without voyages"
    with scenarios {
  options = "--coast coast.json --view {each("170,-25,190,-10", "0,0,10,10")}"
  with_readings(date_line_winds, () => {
    write_coast([(`""`, "Polygon", "[[[179,-18],[-179,-18],[-179,-16],[179,-16],[179,-18]]]")])
    refused = refusal(
      `coast.json: "features[0].geometry.coordinates[0]": has an edge from longitude 179 to -179, `
        + "which are over 180° apart: write longitudes on past 180, or add a corner"
    )
    expect sail("Through,,-15,180\nThrough,,-19,180\n", options) == refused
    expect draw(options) == refused
    expect read_file("maps/1-winter.svg") is none
  })
}

test "Antarctica loads, and so does land that's written on past 180" with scenarios {
  options = "--coast coast.json --view 170,-25,190,-10"
  with_readings(date_line_winds, () => {
    write_coast([
      (`""`, "Polygon", "[[[179,-18],[181,-18],[181,-16],[179,-16],[179,-18]]]"),
      (
        `"Antarctica"`,
        "Polygon",
        "[[[-180,-70],[0,-70],[180,-70],[180,-90],[-180,-90],[-180,-70]]]",
      ),
    ])
    expect sail("Through,,-15,180\nThrough,,-19,180\n", options)
      == refusal(`voyages.csv: voyage "Through", row 3: the leg from row 2 lies on land`)
    check_results("Past,,-15,-178\nPast,,-19,-178\n", options, [
      "Past: 445 km",
      "  Winter: out in 2.5 days, home stopped by headwind after 0 km",
      "  Summer: out stopped by headwind after 0 km, home in 2.5 days",
    ])
  })
}

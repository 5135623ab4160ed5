const header = "season,lat,lon,from,knots\n"

test "readings are grouped by season, in the file's order" {
  seasons = parse(header + "Winter,10,60,0,5\nSummer,-4.5,40,180,20\n Winter , 11, 61, 90, 0\n")
  expect seasons.map(season => "{season.name} {season.readings.size}") == ["Winter 2", "Summer 1"]
  expect seasons[1].readings == [
    Reading { place: Place { lat: -4.5, lon: 40.0 }, wind: Wind { east: 0, north: 20_000_000 } },
  ]
}

test "columns may come in any order, with others among them" {
  expect parse("\u{feff}knots,ship,from,lon,lat,season\r\n5,Sohar,45,60,10,Winter\r\n")
    == parse(header + "Winter,10,60,45,5")
}

test "a bad cell is refused, by line and column" {
  (row, column) = each(
    (" ,10,60,45,5", "season"),
    ("Winter,91,60,45,5", "lat"),
    ("Winter,NaN,60,45,5", "lat"),
    ("Winter,10,361,45,5", "lon"),
    ("Winter,10,60,361,5", "from"),
    ("Winter,10,60,,5", "from"),
    ("Winter,10,60,45,-1", "knots"),
    ("Winter,10,60,45,999", "knots"),
  )

  _ = parse("{header}Winter,0,0,0,0\n{row}") catch csv.RecordError(e) {
    expect e.line == 3 and e.column == column
    return
  }

  panic("the row was accepted")
}

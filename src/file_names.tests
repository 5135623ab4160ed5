test "a season's file is named by its number and its words" {
  expect season(1, "North-east monsoon (Jan.)") == "1-north-east-monsoon-jan.svg"
  expect season(2, "???") == "2-season.svg"
  expect season(3, "شتاء") == "3-شتاء.svg"
  expect season(4, "a".repeat(300)).size == 66
}

test "a control character or a direction mark is left out of a file's name" {
  expect season(1, "Win{each("\u{9b}", "\u{85}", "\u{2028}", "\u{202e}")}ter") == "1-win-ter.svg"
}

test "every path's casing goes under all of the lines" {
  expect cased("route", ["M0 0", "M1 1"]).text()
    == "<path class='route-casing' d='M0 0'/><path class='route-casing' d='M1 1'/>"
      + "<path class='route' d='M0 0'/><path class='route' d='M1 1'/>"
}

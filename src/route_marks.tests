import ./routes { arrivals, equator, sailed }

test "arrowheads point each way that arrives, however little of the line is in view" {
  (from, eastward): (F64, List<F64>) = each((270.0, [1.0]), (90.0, [-1.0]), (0.0, [1.0, -1.0]))
  (last_lon, parts) = each((174.01, 1), (175.0, 1), (190.0, 6))
  route = arrivals(sailed("A,,0,100\nA,,0,{last_lon}", from), equator)[0]
  var taken = Clutter(vec2(1200.0, 200.0))
  heads = place_heads(spots_along(route), route.ways, edit taken)
  expect heads.size == parts * eastward.size
  for at, head in heads {
    expect head.heading.x.round_to(6) == eastward[at % eastward.size]
    expect head.point.y.is_near(equator.extent(1200.0).y / 2.0, 1e-6)
      and -2.5 < head.point.x < (last_lon - 174.0) * 100.0
  }
}

import ./samples { block, line }

test "land's edges include its lakes', and the side that closes a ring" {
  island = Land([:land([block(0.0, 0.0, 9.0, 9.0), block(3.0, 3.0, 6.0, 6.0)]), :land([])])
  (from, to, meets) = each(
    (-2.0, -1.0, false),
    (-1.0, 1.0, true),
    (1.0, 2.0, false),
    (2.0, 4.0, true),
    (4.0, 5.0, false),
    (-1.0, 10.0, true),
  )
  expect island.edge_meets(line([(from, 4.0), (to, 4.0)])) == meets
  expect not island.shore_meets(line([(from, 4.0), (to, 4.0)]))
}

test "a lake is water, unless another polygon covers it" {
  lakeland = Land([
    :land([block(0.0, 0.0, 9.0, 9.0), block(2.0, 2.0, 6.0, 6.0)]),
    :land([block(4.0, 3.0, 8.0, 5.0)]),
  ])
  expect [-1.0, 1.0, 3.0, 5.0, 7.0].map(lon => lakeland.covers(Place { lat: 4.0, lon }))
    == [false, true, false, true, true]
}

test "a shore line isn't closed, and has no inside" {
  bay = Land([:shore(block(0.0, 0.0, 9.0, 9.0))])
  expect not bay.shore_meets(line([(-1.0, 4.0), (4.0, 4.0)]))
  expect bay.shore_meets(line([(10.0, 4.0), (4.0, 4.0)]))
  expect not bay.covers(Place { lat: 4.0, lon: 4.0 })
}

test "land is found however its longitudes are written" {
  west = each(170.0, -190.0)
  island = Land([:land([block(west, -5.0, west + 20.0, 5.0)])])
  lon = each(185.0, -175.0)
  expect island.covers(Place { lat: 0.0, lon }) and not island.covers(Place { lat: 0.0, lon: 0.0 })
  expect island.edge_meets(line([(lon, 0.0), (lon, 9.0)]))
}

test "a line meets a corner that it touches, but not an edge that it's only in line with" {
  cape = Land([:land([line([(0.0, 0.0), (2.0, 0.0), (1.0, 3.0)])])])
  expect cape.edge_meets(line([(0.0, 3.0), (2.0, 3.0)]))
  expect not cape.edge_meets(line([(0.0, 3.000001), (2.0, 3.000001)]))
  expect not cape.edge_meets(line([(2.000001, 0.0), (4.0, 0.0)]))
}

test "a long outline has no gap between its runs" {
  saw = List.filled_by(600, at => Place { lat: F64(at) / 10.0, lon: F64(at % 2) })
  coastline = Land([:land([saw + line([(-9.0, 59.9), (-9.0, 0.0)])])])
  for at in 0..599 {
    lat = (F64(at) + 0.5) / 10.0
    expect coastline.edge_meets(line([(-1.0, lat), (2.0, lat)]))
    expect coastline.covers(Place { lat, lon: -1.0 })
  }
}

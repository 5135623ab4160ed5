const open_map = Rect { left: 0, top: 0, right: 1200, bottom: 600 }

fn site_at(x: Int, y: Int, width: Size? = 60) -> Site { Site { dot: Point { x, y }, width } }

test "a lone name sits beside its dot, away from the middle unless that's off the map" {
  (x, left) = each((300, 234), (900, 906), (65, 71), (1135, 1069))
  expect place([site_at(x, 100)], open_map)[0]
    == Label { room: Rect { left, top: 83, right: left + 60, bottom: 103 }, leader: none }
}

test "on a narrow map, a name goes above its dot if it fits at all" {
  narrow = Rect { ..open_map, right: 60 }
  expect place([site_at(20, 100)], narrow)[0]?.room
    == Rect { left: 0, top: 74, right: 60, bottom: 94 }
  expect place([site_at(20, 100, 61)], narrow)[0] is none
}

test "of many names at one dot, the first go beside it, the next have leaders and the last lose" {
  placed = place(List.filled(40, site_at(300, 300)), open_map)
  named = placed.count(label => label is not none)
  expect 8 <= named < 40 and placed[..named].all(label => label is not none)
  expect placed[..2].all(label => label?.leader is none)
  expect placed[3..named].all(label => label?.leader is not none)
}

data Crowded { x: u8, y: u8, width: u8 }

fn Crowded.site(self) -> Site { site_at(300 + Int(@x % 60), @y % 60, 18 + Int(@width % 90)) }

test "a later name never moves or displaces an earlier one" (crowd: [Crowded; 16]) {
  sites = crowd.map(spot => spot.site())
  count = each(1, 5, 12)
  without_later = sites[..count] + sites[count..].map(site => Site { ..site, width: none })
  expect place(without_later, open_map)[..count] == place(sites, open_map)[..count]
}

test "a leader ends at its own name, and passes through no name or far dot" (crowd: [Crowded; 16]) {
  sites = crowd.map(spot => spot.site())
  placed = place(sites, open_map)
  for at, site in sites {
    some(Label { room, leader: some(end) }) = placed[at] else continue
    expect room.left <= end.x <= room.right and room.top <= end.y <= room.bottom

    far = sites.filter(other => {
      max((other.dot.x - site.dot.x).abs(), (other.dot.y - site.dot.y).abs()) > 6
    })

    obstacles = placed.filter_map(label => label?.room) + far.map(other => around(other.dot, 5, 5))
    for step in 0..64 {
      x = F64(site.dot.x) + F64((end.x - site.dot.x) * step) / 64.0
      y = F64(site.dot.y) + F64((end.y - site.dot.y) * step) / 64.0
      expect not obstacles.any(
        box => F64(box.left) < x < F64(box.right) and F64(box.top) < y < F64(box.bottom)
      )
    }
  }
}

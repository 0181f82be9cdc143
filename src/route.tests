import ./samples { SampleAxis, Star, Telescope, small }

test "stepping on round the sky unwinds the cables each time they run out" {
  bearings = [280.0, 20.0, 120.0, 220.0, 320.0]
  pointings = bearings.map(bearing => Star { azimuth_deg: bearing, elevation_deg: 45.0 })
  route = legs(Telescope { ..small, pointings }.setup())
  expect route.map(leg => leg.to.azimuth) == [-80, 20, 120, 220, -40]
  expect route.map(leg => leg.from.azimuth) == [260, -80, 20, 120, 220]
}

test "a pointing that's out of reach moves neither axis" {
  low = Star { name: "low", azimuth_deg: 100.0, elevation_deg: 14.9 }
  high = Star { name: "high", azimuth_deg: 250.0, elevation_deg: 90.0 }
  route = legs(Telescope { ..small, pointings: [low, high] }.setup())
  start = Position { azimuth: 260, elevation: 45 }
  expect route == [
    Leg { from: start, to: start, blocked_by: :elevation },
    Leg { from: start, to: Position { azimuth: 250, elevation: 90 } },
  ]
}

test "the azimuth blocks a bearing that no winding reaches" {
  telescope = Telescope {
    ..small,
    azimuth: SampleAxis { ..small.azimuth, min_deg: 0.0 },
    pointings: [Star { name: "behind", azimuth_deg: 300.0, elevation_deg: 45.0 }],
  }

  expect legs(telescope.setup())[0].blocked_by == :azimuth
}

test "no pointings make no legs" { expect legs(small.setup()).is_empty() }

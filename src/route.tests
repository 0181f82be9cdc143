import ./samples { telescope }
import ./setup { parse }

test "stepping on round the sky unwinds the cables each time they run out" {
  bearings = [280.0, 20.0, 120.0, 220.0, 320.0]
  route = legs(parse(telescope(bearings.map(bearing => ("star"[..], bearing, 45.0)))))
  expect route.map(leg => leg.to.azimuth) == [-80, 20, 120, 220, -40]
  expect route.map(leg => leg.from.azimuth) == [260, -80, 20, 120, 220]
}

test "a pointing that's out of reach moves neither axis" {
  route = legs(parse(telescope([("low", 100.0, 14.9), ("high", 250.0, 90.0)])))
  start = Position { azimuth: 260, elevation: 45 }
  expect route == [
    Leg { from: start, to: start, blocked_by: :elevation },
    Leg { from: start, to: Position { azimuth: 250, elevation: 90 } },
  ]
}

test "the azimuth blocks a bearing that no winding reaches" {
  setup = parse(telescope([("behind", 300.0, 45.0)]).replace("-270", "0"))
  expect legs(setup)[0].blocked_by == :azimuth
}

test "no pointings make no legs" { expect legs(parse(telescope([]))).is_empty() }

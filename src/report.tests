import ./route { Position }

fn turning(degrees: Int) -> Leg {
  Leg {
    from: Position { azimuth: 10, elevation: 45 },
    to: Position { azimuth: Degrees(10 + degrees), elevation: 45 },
  }
}

test "a turn shows its direction" {
  expect [25, 0, -25].map(degrees => leg_cells(turning(degrees))[1])
    == ["+25.0000", "0.0000", "-25.0000"]
}

test "a turn is the long way if it's more than half a turn, in either direction" {
  sign = each(1, -1)
  expect notes(turning(sign * 180)).is_empty()
  expect notes(turning(sign * 181)) == ["long way, for the cables"]
}

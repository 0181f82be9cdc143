import ./route { Position }

fn turning(degrees: Int) -> Leg {
  Leg {
    from: Position { azimuth: 10, elevation: 45 },
    to: Position { azimuth: Degrees(10 + degrees), elevation: 45 },
  }
}

test "a turn shows its direction" {
  expect [25, 0, -25].map(degrees => leg_cells(turning(degrees))[1])
    == ["+25.0000", "0.0000", "-25.0000"]
}

test "a turn is the long way if it's more than half a turn, in either direction" {
  sign = each(1, -1)
  expect notes(turning(sign * 180)).is_empty()
  expect notes(turning(sign * 181)) == ["long way, for the cables"]
}

// At 3 Hz, ticks 1 and 2 are shown as 0.334 and 0.667, though a tick by itself is shown as 0.334.
test "the time saved is the difference of the ends that are shown, and may be negative" {
  (unshaped_end, end, saved) = each((2, 1, "0.333"), (1, 2, "-0.333"), (1, 5, "-1.333"))
  unshaped = Night { design: :unshaped, slots: [], end: unshaped_end }
  expect total_cells(Night { design: :cancel(:zv, 1), slots: [], end }, unshaped, 3)[3] == saved
}

test "no time is saved or lost if either night missed anything" {
  complete = Night { design: :unshaped, slots: [:out_of_reach(:azimuth)], end: 9 }
  missing = Night { ..complete, slots: [:missed(0)] }
  expect total_cells(complete, complete, 3)[3] == "0.000"
  expect total_cells(missing, complete, 3)[3] == "-" and total_cells(complete, missing, 3)[3] == "-"
}

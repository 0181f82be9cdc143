import ./route { Position }

fn turning(degrees: Int) -> Leg {
  Leg {
    from: Position { azimuth: 10, elevation: 45 },
    to: Position { azimuth: Degrees(10 + degrees), elevation: 45 },
  }
}

test "a turn shows its direction" {
  expect [25, 0, -25].map(degrees => leg_cells(turning(degrees))[1])
    == ["+25.0000", "0.0000", "-25.0000"]
}

// In billionths of a degree, so the last digit that's shown is 100,000.
type NearZero = Int where -300_000 <= it <= 300_000

fn expect_shown(cell: Str, units: Int, plus: Str) {
  digits = cell.trim_prefix("-").trim_prefix("+")
  shown = digits.replace(".", "").to_int() else panic("it's a number")
  expect (shown * 100_000 - units.abs()).abs() <= 50_000

  sign = if shown == 0 { "" } else if units < 0 { "-" } else { plus }
  expect cell == "{sign}{digits}"
}

test "an angle has its sign if it shows any digit but 0, and not otherwise" (
  from: NearZero,
  to: NearZero,
  elevation: NearZero,
) {
  cells = leg_cells(Leg {
    from: Position { azimuth: Degrees.units(from), elevation: 0 },
    to: Position { azimuth: Degrees.units(to), elevation: Degrees.units(elevation) },
  })

  expect_shown(cells[0], to, "")
  expect_shown(cells[1], to - from, "+")
  expect_shown(cells[2], elevation, "")
}

test "a turn is the long way if it's more than half a turn, in either direction" {
  sign = each(1, -1)
  expect notes(turning(sign * 180)).is_empty()
  expect notes(turning(sign * 181)) == ["long way, for the cables"]
}

// At 3 Hz, ticks 1 and 2 are shown as 0.334 and 0.667, though a tick by itself is shown as 0.334.
test "the time saved is the difference of the ends that are shown, and may be negative" {
  (unshaped_end, end, saved) = each((2, 1, "0.333"), (1, 2, "-0.333"), (1, 5, "-1.333"))
  unshaped = Night { design: :unshaped, slots: [], end: unshaped_end }
  expect total_cells(Night { design: :cancel(:zv, 1), slots: [], end }, unshaped, 3)[3] == saved
}

test "no time is saved or lost if either night missed anything" {
  complete = Night { design: :unshaped, slots: [:out_of_reach(:azimuth)], end: 9 }
  missing = Night { ..complete, slots: [:missed(0)] }
  expect total_cells(complete, complete, 3)[3] == "0.000"
  expect total_cells(missing, complete, 3)[3] == "-" and total_cells(complete, missing, 3)[3] == "-"
}

import ./shaper { Design }
import ./structure { Mode }

fn Curve.listed(self) -> List<i128> { List.filled_by(@duration() + 1, tick => @at(tick)) }

test "a shaper's stairs rise by each copy's weight, in the tick after its delay" {
  zvd = Design.cancel(:zvd, 1).tune([Mode { frequency_hz: 1.0, damping_ratio: 0.0 }], 0.0, 4)
  expect Curve.stairs(zvd).listed() == [0, 250_000, 250_000, 750_000, 750_000, 1_000_000]
}

test "the stairs of a shaper in steps rise to that many, and wait for its first copy" {
  zvdd = Design.cancel(:zvdd, 1).tune([Mode { frequency_hz: 1.0, damping_ratio: 0.0 }], 0.0, 4)
  expect Curve.stairs(zvdd.in_steps(2)).listed() == [0, 0, 0, 1, 1, 2]
}

test "one average of a jump is a ramp" {
  expect Curve.jump().smoothed(4).listed() == [0, 1, 2, 3, 4]
}

test "two averages speed up, cruise and slow down" {
  expect Curve.jump().smoothed(4).smoothed(2).listed() == [0, 1, 3, 5, 7, 8]
}

test "a curve is flat before its start and after its end" {
  curve = Curve.jump().smoothed(3)
  expect curve.at(-5) == 0 and curve.at(100) == 3
}

// Each way to pick one tick from every window is one unit of height, from the tick after their sum.
test "three averages match a count of the delays that have passed" {
  (a, b, c) = (each(1..6), each(1..6), each(1..6))
  curve = Curve.jump().smoothed(a).smoothed(b).smoothed(c)
  expect curve.duration() == a + b + c - 2

  for tick in 0..20 {
    var passed = 0
    for way in 0..a * b * c {
      if way % a + way / a % b + way / (a * b) < tick { passed += 1 }
    }

    expect curve.at(tick) == passed
  }
}

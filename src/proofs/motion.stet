part of motion

proof fn stairs_are_a_blend(stairs: Curve, impulses: [Impulse]) {
  require every tick: Int { stairs.height(tick) == begun(impulses, tick) }

  claim is_blend(stairs, [], impulses)
}

// The average of a blend of copies is the blend of their averages.
proof fn stays_a_blend(
  curve: Curve,
  smoothed: Curve,
  widths: [Int],
  width: Int,
  impulses: [Impulse],
) {
  require width >= 0, is_blend(curve, widths, impulses)
  require every tick: Int { smoothed.height(tick) == curve.window(tick, width) }

  claim is_blend(smoothed, widths + [width], impulses)

  prove every tick: Int {
    smoothed.height(tick) == blend(widths + [width], impulses, tick)
  } by {
    window_is_a_blend(curve, widths, width, impulses, tick)
  }
}

proof fn window_is_a_blend(
  curve: Curve,
  widths: [Int],
  width: Int,
  impulses: [Impulse],
  tick: Int,
) {
  require width >= 0, tick <= Int.max_value(), is_blend(curve, widths, impulses)

  claim curve.window(tick, width) == blend(widths + [width], impulses, tick)

  blend_widens(widths, width, impulses, tick)
  if width > 0 { window_is_a_blend(curve, widths, width - 1, impulses, tick) }
}

// An average that's one tick wider takes in one more tick of the blend.
proof fn blend_widens(widths: [Int], width: Int, impulses: [Impulse], tick: Int) {
  require width >= 0

  claim blend(widths + [width], impulses, tick)
    == if width == 0 {
      0
    } else {
      blend(widths + [width - 1], impulses, tick) + blend(widths, impulses, tick - width + 1)
    }

  if impulses.last() is some(last) {
    blend_widens(widths, width, impulses[..impulses.size - 1], tick)
    copy_widens(widths, width, tick - last.delay)
  }
}

proof fn copy_widens(widths: [Int], width: Int, tick: Int) {
  require width >= 0

  claim one_copy(widths + [width], tick)
    == if width == 0 {
      0
    } else {
      one_copy(widths + [width - 1], tick) + one_copy(widths, tick - width + 1)
    }
}

// If one ratio is within the drive's limits, so is any that's no larger.
proof fn smaller_is_allowed(
  drive: Drive,
  distance: Int,
  part: Int,
  scale: Int,
  most: Int,
  of: Int,
) {
  require scale >= 1, of >= 1, most >= 0, part.abs() * of <= most * scale

  claim if drive.allows_speed(distance * most, of) { drive.allows_speed(distance * part, scale) }
  claim if drive.allows_acceleration(distance * most, of) {
    drive.allows_acceleration(distance * part, scale)
  }

  spec per_second = distance.abs() * turn * drive.tick_hz
  spec counts = drive.travel.counts_per_turn
  smaller_ratio(per_second, drive.max_speed.units * counts, part.abs(), scale, most, of)
  smaller_ratio(
    per_second * drive.tick_hz,
    drive.max_acceleration.units * counts,
    part.abs(),
    scale,
    most,
    of,
  )
}

proof fn smaller_ratio(factor: Int, limit: Int, part: Int, scale: Int, most: Int, of: Int) {
  require factor >= 0, scale >= 1, of >= 1, part * of <= most * scale

  claim if factor * most <= limit * of { factor * part <= limit * scale }
}

// If `sent` is less than `slack` counts from `exact / scale`, it passes a limit by less than that.
proof fn rounding_adds_less(drive: Drive, sent: Int, exact: Int, scale: Int, slack: Int) {
  require scale >= 1, (sent * scale - exact).abs() < slack * scale

  claim if drive.allows_speed(exact, scale) { drive.is_under_speed(sent.abs() - slack) }
  claim if drive.allows_acceleration(exact, scale) {
    drive.is_under_acceleration(sent.abs() - slack)
  }

  spec per_second = turn * drive.tick_hz
  spec counts = drive.travel.counts_per_turn
  under_ratio(per_second, drive.max_speed.units * counts, sent.abs() - slack, exact.abs(), scale)
  under_ratio(
    per_second * drive.tick_hz,
    drive.max_acceleration.units * counts,
    sent.abs() - slack,
    exact.abs(),
    scale,
  )
}

proof fn under_ratio(factor: Int, limit: Int, value: Int, part: Int, scale: Int) {
  require factor >= 1, scale >= 1, value * scale < part

  claim if factor * part <= limit * scale { factor * value < limit }
}

// Of the widths whose product is large enough, the nearest to a square have the least sum.
proof fn squarest_is_quickest(product: Int, root: Int, long: Int, short: Int, a: Int, b: Int) {
  require 1 <= root <= long, root * root <= product < (root + 1) * (root + 1)
  require (short - 1) * long < product <= a * b, a >= 1, b >= 1, long == root or long <= a

  claim long + short <= a + b
}

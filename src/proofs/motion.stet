part of motion

// A weighted sum of delayed copies of a curve is as smooth as the curve.
proof fn blend_is_smooth(curve: Curve, impulses: [Impulse], longest_delay: Int, tick: Int) {
  require every impulse in impulses { impulse.delay <= longest_delay }

  spec weight = impulses.sum(impulse => impulse.weight)
  spec here = blend(curve, impulses, tick)
  spec rise = here - blend(curve, impulses, tick - 1)
  spec rise_before = blend(curve, impulses, tick - 1) - blend(curve, impulses, tick - 2)
  claim 0 <= here <= curve.top * weight
  claim if tick <= 0 { here == 0 }
  claim if tick >= curve.duration() + longest_delay { here == curve.top * weight }
  claim 0 <= rise <= curve.max_rise * weight
  claim (rise - rise_before).abs() <= curve.max_bend * weight

  if impulses.last() is some(last) {
    blend_is_smooth(curve, impulses[..impulses.size - 1], longest_delay, tick)
    spec at = tick - last.delay
    scaled_bounds(last.weight, 0, curve.height(at), curve.top)
    scaled_bounds(last.weight, 0, curve.rise(at), curve.max_rise)
    scaled_bounds(last.weight, -curve.max_bend, curve.bend(at), curve.max_bend)
  }
}

proof fn scaled_bounds(factor: Int, low: Int, value: Int, high: Int) {
  require factor >= 0, low <= value <= high

  claim factor * low <= factor * value <= factor * high
}

// If one ratio is within the drive's limits, so is any that's no larger.
proof fn smaller_is_allowed(
  drive: Drive,
  distance: Int,
  part: Int,
  scale: Int,
  most: Int,
  of: Int,
) {
  require scale >= 1, of >= 1, most >= 0, part.abs() * of <= most * scale

  claim if drive.allows_speed(distance * most, of) { drive.allows_speed(distance * part, scale) }
  claim if drive.allows_acceleration(distance * most, of) {
    drive.allows_acceleration(distance * part, scale)
  }

  spec per_second = distance.abs() * turn * drive.tick_hz
  spec counts = drive.travel.counts_per_turn
  smaller_ratio(per_second, drive.max_speed.units * counts, part.abs(), scale, most, of)
  smaller_ratio(
    per_second * drive.tick_hz,
    drive.max_acceleration.units * counts,
    part.abs(),
    scale,
    most,
    of,
  )
}

proof fn smaller_ratio(factor: Int, limit: Int, part: Int, scale: Int, most: Int, of: Int) {
  require factor >= 0, scale >= 1, of >= 1, part * of <= most * scale

  claim if factor * most <= limit * of { factor * part <= limit * scale }
}

// Rounding a share of a distance to the nearest count never passes either end.
proof fn rounds_within(distance: Int, progress: Int, scale: Int) {
  require distance >= 0, scale >= 1, 0 <= progress <= scale

  spec gone = (progress * distance + scale / 2) / scale
  claim 0 <= gone <= distance
  claim if progress == 0 { gone == 0 }
  claim if progress == scale { gone == distance }
  claim -scale < 2 * (gone * scale - progress * distance) <= scale
}

// If `sent` is less than `slack` counts from `exact / scale`, it passes a limit by less than that.
proof fn rounding_adds_less(drive: Drive, sent: Int, exact: Int, scale: Int, slack: Int) {
  require scale >= 1, (sent * scale - exact).abs() < slack * scale

  claim if drive.allows_speed(exact, scale) { drive.is_under_speed(sent.abs() - slack) }
  claim if drive.allows_acceleration(exact, scale) {
    drive.is_under_acceleration(sent.abs() - slack)
  }

  spec per_second = turn * drive.tick_hz
  spec counts = drive.travel.counts_per_turn
  under_ratio(per_second, drive.max_speed.units * counts, sent.abs() - slack, exact.abs(), scale)
  under_ratio(
    per_second * drive.tick_hz,
    drive.max_acceleration.units * counts,
    sent.abs() - slack,
    exact.abs(),
    scale,
  )
}

proof fn under_ratio(factor: Int, limit: Int, value: Int, part: Int, scale: Int) {
  require factor >= 1, scale >= 1, value * scale < part

  claim if factor * part <= limit * scale { factor * value < limit }
}

// Of the widths whose product is large enough, the nearest to a square have the least sum.
proof fn squarest_is_quickest(product: Int, root: Int, long: Int, short: Int, a: Int, b: Int) {
  require 1 <= root <= long, root * root <= product < (root + 1) * (root + 1)
  require (short - 1) * long < product <= a * b, a >= 1, b >= 1, long == root or long <= a

  claim long + short <= a + b
}

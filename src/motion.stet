// One axis's move, and the encoder count that it commands at each tick under a shaper.
import ./curve { Curve }
import ./shaper { Impulse, Shaper, whole }
import ./travel { Angle, Count, Degrees, Travel, turn }

part proofs/motion

// The most ticks in one move. A longer curve's heights could overflow.
pub const max_ticks = 5_000_000

pub type TickRate = Int where 1 <= it <= 1_000_000
pub type Rate = Degrees where it > 0

pub data TooLong {}

// What an axis's motor and controller can do.
pub data Drive {
  travel: Travel,
  tick_hz: TickRate,
  max_speed: Rate,         // degrees per second
  max_acceleration: Rate,  // degrees per second squared
  ramp_ticks: Size,        // how long the acceleration takes to build up
} where ramp_ticks >= 1

// Whether `counts / scale` counts per tick is within the speed limit.
pub spec fn Drive.allows_speed(self, counts: Int, scale: Int) -> Bool {
  counts.abs() * turn * @tick_hz <= @max_speed.units * @travel.counts_per_turn * scale
}

// Whether `counts / scale` counts per tick squared is within the acceleration limit.
pub spec fn Drive.allows_acceleration(self, counts: Int, scale: Int) -> Bool {
  counts.abs() * turn * @tick_hz * @tick_hz
    <= @max_acceleration.units * @travel.counts_per_turn * scale
}

// Whether this many counts per tick is strictly below the speed limit.
pub spec fn Drive.is_under_speed(self, counts: Int) -> Bool {
  counts * turn * @tick_hz < @max_speed.units * @travel.counts_per_turn
}

// Whether this many counts per tick squared is strictly below the acceleration limit.
pub spec fn Drive.is_under_acceleration(self, counts: Int) -> Bool {
  counts * turn * @tick_hz * @tick_hz < @max_acceleration.units * @travel.counts_per_turn
}

// Whether averages of these two widths keep a move of `distance` counts within the limits.
pub spec fn Drive.allows_widths(self, distance: Int, long: Int, short: Int) -> Bool {
  long >= 1
    and short >= 1
    and @allows_speed(distance, long)
    and @allows_acceleration(distance, long * short)
}

fn ceil_div(amount: i128, divisor: i128) -> i128 { (amount + divisor - 1) / divisor }

// Returns the widths of the two moving averages that make the quickest move over `distance` counts.
// It peaks at distance / long counts per tick, and at distance / (long × short) per tick squared.
fn Drive.widths(self, distance: Size) -> (Int, Int) {
  claim if succeeds { @allows_widths(distance, result.0, result.1) }

  // If any two widths keep to the limits then there's an answer, and it's as quick.
  claim every a in 1..=max_ticks {
    every b in 1..=max_ticks {
      if @allows_widths(distance, a, b) { succeeds and result.0 + result.1 <= a + b }
    }
  }

  per_second = i128(distance) * turn * @tick_hz
  least_long = ceil_div(per_second, i128(@max_speed.units) * @travel.counts_per_turn)
  least_product =
    ceil_div(per_second * @tick_hz, i128(@max_acceleration.units) * @travel.counts_per_turn)
  prove every a in 1..=max_ticks {
    every b in 1..=max_ticks {
      if @allows_widths(distance, a, b) {
        least_long <= a and least_product <= a * b <= max_ticks * max_ticks
      }
    }
  }

  if least_long > max_ticks or least_product > max_ticks * max_ticks { fail TooLong {} }

  product = max(Int(least_product), 1)
  long = max(Int(least_long), product.isqrt())
  prove every a in 1..=max_ticks {
    every b in 1..=max_ticks {
      if @allows_widths(distance, a, b) { long + product.ceil_div(long) <= a + b }
    }
  } by {
    squarest_is_quickest(product, product.isqrt(), long, product.ceil_div(long), a, b)
  }

  (long, product.ceil_div(long))
}

pub type Motion {
  pub readonly drive: Drive,
  pub readonly start: Count,
  pub readonly target: Count,
  curve: Curve,
}
  claim @drive.travel.allows_count(@start) and @drive.travel.allows_count(@target)
  claim @drive.allows_speed((@target - @start) * @curve.max_rise, @curve.top)
  claim @drive.allows_acceleration((@target - @start) * @curve.max_bend, @curve.top)

// Whether this is the drive's move between the counts of these two angles.
pub spec fn Motion.follows(self, drive: Drive, from: Angle, to: Angle) -> Bool {
  @drive == drive and @start == drive.travel.count_at(from) and @target == drive.travel.count_at(to)
}

pub fn Motion.new(drive: Drive, from: Angle, to: Angle) -> Motion {
  require drive.travel.allows(from), drive.travel.allows(to)

  claim if succeeds { result.follows(drive, from, to) }

  // A move is only refused if no widths are short enough, and no others would end it sooner.
  spec distance = (drive.travel.count_at(to) - drive.travel.count_at(from)).abs()
  claim every a in 1..=max_ticks {
    every b in 1..=max_ticks {
      if drive.allows_widths(distance, a, b) and a + b + drive.ramp_ticks <= max_ticks {
        succeeds and result.curve.duration() <= a + b + drive.ramp_ticks - 2
      }
    }
  }

  (start, target) = (drive.travel.count_at(from), drive.travel.count_at(to))
  (long, short) = drive.widths((target - start).abs())
  if long + short + drive.ramp_ticks > max_ticks { fail TooLong {} }

  curve = Curve.jump().smoothed(long).smoothed(short).smoothed(drive.ramp_ticks)

  // So the ramp raises neither peak: they're at most 1 / long and 1 / (long × short) of the top.
  prove curve.max_rise <= short * drive.ramp_ticks and curve.max_bend <= drive.ramp_ticks
  proof smaller_is_allowed(drive, target - start, curve.max_rise, curve.top, 1, long)
  proof smaller_is_allowed(drive, target - start, curve.max_bend, curve.top, 1, long * short)
  Motion { drive, start, target, curve }
}

// The tick at which the command has ended.
pub fn Motion.duration(self, shaper: Shaper) -> Int {
  if @start == @target { 0 } else { @curve.duration() + shaper.longest_delay }
}

// The weighted sum of the curve's delayed copies.
spec fn blend(curve: Curve, impulses: [Impulse], tick: Int) -> Int {
  impulses.sum(impulse => impulse.weight * curve.height(tick - impulse.delay))
}

pub spec fn Motion.scale(self) -> Int { @curve.top * whole }

// The position before it's rounded to a count, multiplied by `scale`.
pub spec fn Motion.exact(self, shaper: Shaper, tick: Int) -> Int {
  @start * @scale() + (@target - @start) * blend(@curve, shaper.impulses, tick)
}

// The encoder count that's commanded at this tick.
pub fn Motion.count_at(self, shaper: Shaper, tick: Size) -> Int {
  claim @drive.travel.allows_count(result)
  claim min(@start, @target) <= result <= max(@start, @target)
  claim if tick == 0 { result == @start }
  claim if tick >= @duration(shaper) { result == @target }
  claim 2 * (result * @scale() - @exact(shaper, tick)).abs() <= @scale()

  // A half always rounds toward the target, so two ticks' roundings differ by under a count.
  claim 2 * (result * @scale() - @exact(shaper, tick))
    != if @target >= @start { -@scale() } else { @scale() }

  var progress: i128 = 0
  for at, impulse in shaper.impulses {
    invariant progress == blend(@curve, shaper.impulses[..at], tick)

    progress += i128(impulse.weight) * @curve.at(tick - impulse.delay)
  }

  scale = i128(@curve.top) * whole
  proof blend_is_smooth(@curve, shaper.impulses, shaper.longest_delay, tick)
  proof rounds_within((@target - @start).abs(), progress, scale)
  gone = Int((progress * (@target - @start).abs() + scale / 2) / scale)
  if @target >= @start { @start + gone } else { @start - gone }
}

// Whatever the shaper, the position that `count_at` rounds keeps to the drive's limits.
pub proof fn keeps_to_limits(motion: Motion, shaper: Shaper, tick: Int) {
  spec speed = motion.exact(shaper, tick) - motion.exact(shaper, tick - 1)
  spec speed_before = motion.exact(shaper, tick - 1) - motion.exact(shaper, tick - 2)
  claim motion.drive.allows_speed(speed, motion.scale())
  claim motion.drive.allows_acceleration(speed - speed_before, motion.scale())

  spec curve = motion.curve
  spec distance = motion.target - motion.start
  spec rise = blend(curve, shaper.impulses, tick) - blend(curve, shaper.impulses, tick - 1)
  spec rise_before =
    blend(curve, shaper.impulses, tick - 1) - blend(curve, shaper.impulses, tick - 2)
  spec bend = rise - rise_before
  blend_is_smooth(curve, shaper.impulses, shaper.longest_delay, tick)
  smaller_is_allowed(motion.drive, distance, rise, motion.scale(), curve.max_rise, curve.top)
  smaller_is_allowed(motion.drive, distance, bend, motion.scale(), curve.max_bend, curve.top)
}

// The counts that are sent never step back, and exceed the speed limit by less than 1 count a tick.
pub proof fn sent_speed(motion: Motion, shaper: Shaper, tick: Size) {
  require tick >= 1

  spec speed = motion.count_at(shaper, tick) - motion.count_at(shaper, tick - 1)
  claim if motion.target >= motion.start { speed >= 0 } else { speed <= 0 }
  claim motion.drive.is_under_speed(speed.abs() - 1)

  keeps_to_limits(motion, shaper, tick)
  blend_is_smooth(motion.curve, shaper.impulses, shaper.longest_delay, tick)
  spec exact = motion.exact(shaper, tick) - motion.exact(shaper, tick - 1)
  prove (speed * motion.scale() - exact).abs() < motion.scale()
  rounding_adds_less(motion.drive, speed, exact, motion.scale(), 1)
}

// They exceed the acceleration limit by less than 2 counts a tick squared, starting from rest.
pub proof fn sent_acceleration(motion: Motion, shaper: Shaper, tick: Size) {
  require tick >= 1

  spec speed = motion.count_at(shaper, tick) - motion.count_at(shaper, tick - 1)
  spec speed_before = motion.count_at(shaper, tick - 1) - motion.count_at(shaper, max(tick - 2, 0))
  claim motion.drive.is_under_acceleration((speed - speed_before).abs() - 2)

  keeps_to_limits(motion, shaper, tick)
  blend_is_smooth(motion.curve, shaper.impulses, shaper.longest_delay, -1)
  spec exact =
    motion.exact(shaper, tick) - 2 * motion.exact(shaper, tick - 1) + motion.exact(shaper, tick - 2)

  // Each position is off by up to half a count, and the middle one of the three counts twice.
  prove ((speed - speed_before) * motion.scale() - exact).abs() < 2 * motion.scale()
  rounding_adds_less(motion.drive, speed - speed_before, exact, motion.scale(), 2)
}

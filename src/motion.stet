// One axis's move, and its command under a shaper: the encoder count to send at each tick.
import ./curve { Curve, begun }
import ./shaper { Impulse, Shaper }
import ./travel { Angle, Count, Degrees, Travel, turn }

part proofs/motion

// The most ticks in one move. A longer command's arithmetic could overflow.
pub const max_ticks = 5_000_000

pub type TickRate = Int where 1 <= it <= 1_000_000
pub type Rate = Degrees where it > 0

pub data TooLong {}

// What an axis's motor and controller can do.
pub data Drive {
  travel: Travel,
  tick_hz: TickRate,
  max_speed: Rate,         // degrees per second
  max_acceleration: Rate,  // degrees per second squared
  ramp_ticks: Size,        // how long the acceleration takes to build up
} where ramp_ticks >= 1

// Whether `counts / scale` counts per tick is within the speed limit.
pub spec fn Drive.allows_speed(self, counts: Int, scale: Int) -> Bool {
  counts.abs() * turn * @tick_hz <= @max_speed.units * @travel.counts_per_turn * scale
}

// Whether `counts / scale` counts per tick squared is within the acceleration limit.
pub spec fn Drive.allows_acceleration(self, counts: Int, scale: Int) -> Bool {
  counts.abs() * turn * @tick_hz * @tick_hz
    <= @max_acceleration.units * @travel.counts_per_turn * scale
}

// Whether this many counts per tick is strictly below the speed limit.
pub spec fn Drive.is_under_speed(self, counts: Int) -> Bool {
  counts * turn * @tick_hz < @max_speed.units * @travel.counts_per_turn
}

// Whether this many counts per tick squared is strictly below the acceleration limit.
pub spec fn Drive.is_under_acceleration(self, counts: Int) -> Bool {
  counts * turn * @tick_hz * @tick_hz < @max_acceleration.units * @travel.counts_per_turn
}

// Whether averages of these two widths keep a move of `distance` counts within the limits.
pub spec fn Drive.allows_widths(self, distance: Int, long: Int, short: Int) -> Bool {
  long >= 1
    and short >= 1
    and @allows_speed(distance, long)
    and @allows_acceleration(distance, long * short)
}

// Only an Int has `ceil_div` built in, and a distance times a turn and a tick rate needs an i128.
fn wide_ceil_div(amount: i128, divisor: i128) -> i128 { (amount + divisor - 1) / divisor }

// Returns the widths of the two moving averages that make the quickest move over `distance` counts.
// It peaks at distance / long counts per tick, and at distance / (long × short) per tick squared.
fn Drive.widths(self, distance: Size) -> (Int, Int) {
  claim if succeeds { @allows_widths(distance, result.0, result.1) }

  // If any two widths keep to the limits then there's an answer, and it's as quick.
  claim every a in 1..=max_ticks {
    every b in 1..=max_ticks {
      if @allows_widths(distance, a, b) { succeeds and result.0 + result.1 <= a + b }
    }
  }

  per_second = i128(distance) * turn * @tick_hz
  least_long = wide_ceil_div(per_second, i128(@max_speed.units) * @travel.counts_per_turn)
  least_product =
    wide_ceil_div(per_second * @tick_hz, i128(@max_acceleration.units) * @travel.counts_per_turn)
  prove every a in 1..=max_ticks {
    every b in 1..=max_ticks {
      if @allows_widths(distance, a, b) {
        least_long <= a and least_product <= a * b <= max_ticks * max_ticks
      }
    }
  }

  if least_long > max_ticks or least_product > max_ticks * max_ticks { fail TooLong {} }

  product = max(Int(least_product), 1)
  long = max(Int(least_long), product.isqrt())
  prove every a in 1..=max_ticks {
    every b in 1..=max_ticks {
      if @allows_widths(distance, a, b) { long + product.ceil_div(long) <= a + b }
    }
  } by {
    squarest_is_quickest(product, product.isqrt(), long, product.ceil_div(long), a, b)
  }

  (long, product.ceil_div(long))
}

// A move between two counts, and the widths of the averages that keep it within the drive's limits.
pub type Motion {
  pub readonly drive: Drive,
  pub readonly start: Count,
  pub readonly target: Count,
  long: Size,
  short: Size,
}
  claim @drive.travel.allows_count(@start) and @drive.travel.allows_count(@target)
  claim @drive.allows_widths(@target - @start, @long, @short)

// Whether this is the drive's move between the counts of these two angles.
pub spec fn Motion.follows(self, drive: Drive, from: Angle, to: Angle) -> Bool {
  @drive == drive and @start == drive.travel.count_at(from) and @target == drive.travel.count_at(to)
}

pub fn Motion.new(drive: Drive, from: Angle, to: Angle) -> Motion {
  require drive.travel.allows(from), drive.travel.allows(to)

  claim if succeeds { result.follows(drive, from, to) }

  // A move is only refused if no widths are short enough, and no others would end it sooner.
  spec distance = (drive.travel.count_at(to) - drive.travel.count_at(from)).abs()
  claim every a in 1..=max_ticks {
    every b in 1..=max_ticks {
      if drive.allows_widths(distance, a, b) and a + b + drive.ramp_ticks <= max_ticks {
        succeeds and result.unshaped_duration() <= a + b + drive.ramp_ticks - 2
      }
    }
  }

  (start, target) = (drive.travel.count_at(from), drive.travel.count_at(to))
  (long, short) = drive.widths((target - start).abs())
  if long + short + drive.ramp_ticks > max_ticks { fail TooLong {} }
  Motion { drive, start, target, long, short }
}

fn Motion.unshaped_duration(self) -> Int { @long + @short + @drive.ramp_ticks - 2 }

// The tick at which the command has ended.
pub fn Motion.duration(self, shaper: Shaper) -> Int {
  if @start == @target { 0 } else { @unshaped_duration() + shaper.longest_delay }
}

// A move under one shaper. It has gone the same share of the way as its curve has.
pub type Command {
  pub readonly drive: Drive,
  pub readonly start: Count,
  pub readonly target: Count,
  curve: Curve,
}
  claim @drive.travel.allows_count(@start) and @drive.travel.allows_count(@target)
  claim @drive.allows_speed((@target - @start) * @curve.max_rise, @curve.top)
  claim @drive.allows_acceleration((@target - @start) * @curve.max_bend, @curve.top)

// The height of one copy of a move: a jump of 1, under a moving average of each of these widths.
spec fn one_copy(widths: [Int], tick: Int) -> Int {
  claim if tick <= 0 { result == 0 }

  width = widths.last() else return if tick >= 1 { 1 } else { 0 }
  range_list(0, width).sum(ago => one_copy(widths[..widths.size - 1], tick - ago))
}

// The weighted sum of the delayed copies.
spec fn blend(widths: [Int], impulses: [Impulse], tick: Int) -> Int {
  claim if tick <= 0 { result == 0 }

  impulses.sum(impulse => impulse.weight * one_copy(widths, tick - impulse.delay))
}

spec fn is_blend(curve: Curve, widths: [Int], impulses: [Impulse]) -> Bool {
  every tick: Int { curve.height(tick) == blend(widths, impulses, tick) }
}

// Smoothing the shaper's stairs gives the same curve as adding up delayed copies of a smooth move,
// and doesn't visit every copy at every tick.
pub fn Motion.command(self, shaper: Shaper) -> Command {
  claim result.drive == @drive and result.start == @start and result.target == @target
  claim if @start != @target {
    result.curve.duration() == @duration(shaper)
      and is_blend(result.curve, [@drive.ramp_ticks, @short, @long], shaper.impulses)
  }

  if @start == @target {
    return Command { drive: @drive, start: @start, target: @target, curve: Curve.jump() }
  }

  // Any order gives the same curve. With the widest last, the ones before it stay small.
  stairs = Curve.stairs(shaper)
  ramped = stairs.smoothed(@drive.ramp_ticks)
  eased = ramped.smoothed(@short)
  curve = eased.smoothed(@long)

  proof stairs_are_a_blend(stairs, shaper.impulses)
  proof stays_a_blend(stairs, ramped, [], @drive.ramp_ticks, shaper.impulses)
  proof stays_a_blend(ramped, eased, [@drive.ramp_ticks], @short, shaper.impulses)
  proof stays_a_blend(eased, curve, [@drive.ramp_ticks, @short], @long, shaper.impulses)

  // So the ramp raises neither peak: they're at most 1 / long and 1 / (long × short) of the top.
  prove curve.max_rise <= eased.top and curve.max_bend <= ramped.top
  proof smaller_is_allowed(@drive, @target - @start, curve.max_rise, curve.top, 1, @long)
  proof smaller_is_allowed(@drive, @target - @start, curve.max_bend, curve.top, 1, @long * @short)
  Command { drive: @drive, start: @start, target: @target, curve }
}

pub spec fn Command.scale(self) -> Int { @curve.top }

// The position before it's rounded to a count, multiplied by `scale`.
pub spec fn Command.exact(self, tick: Int) -> Int {
  @start * @scale() + (@target - @start) * @curve.height(tick)
}

// The encoder count that's commanded at this tick.
pub fn Command.count_at(self, tick: Size) -> Int {
  claim @drive.travel.allows_count(result)
  claim min(@start, @target) <= result <= max(@start, @target)
  claim if tick == 0 { result == @start }
  claim if tick >= @curve.duration() { result == @target }
  claim 2 * (result * @scale() - @exact(tick)).abs() <= @scale()

  // A half always rounds toward the target, so two ticks' roundings differ by under a count.
  claim 2 * (result * @scale() - @exact(tick))
    != if @target >= @start { -@scale() } else { @scale() }

  (progress, scale) = (@curve.at(tick), @curve.top)
  gone = Int((progress * (@target - @start).abs() + scale / 2) / scale)
  if @target >= @start { @start + gone } else { @start - gone }
}

// The position that `count_at` rounds keeps to the drive's limits.
pub proof fn keeps_to_limits(command: Command, tick: Int) {
  spec speed = command.exact(tick) - command.exact(tick - 1)
  spec speed_before = command.exact(tick - 1) - command.exact(tick - 2)
  claim command.drive.allows_speed(speed, command.scale())
  claim command.drive.allows_acceleration(speed - speed_before, command.scale())

  spec curve = command.curve
  spec distance = command.target - command.start
  smaller_is_allowed(
    command.drive,
    distance,
    curve.rise(tick),
    curve.top,
    curve.max_rise,
    curve.top,
  )
  smaller_is_allowed(
    command.drive,
    distance,
    curve.bend(tick),
    curve.top,
    curve.max_bend,
    curve.top,
  )
}

// The counts that are sent never step back, and exceed the speed limit by less than 1 count a tick.
pub proof fn sent_speed(command: Command, tick: Size) {
  require tick >= 1

  spec speed = command.count_at(tick) - command.count_at(tick - 1)
  claim if command.target >= command.start { speed >= 0 } else { speed <= 0 }
  claim command.drive.is_under_speed(speed.abs() - 1)

  keeps_to_limits(command, tick)
  spec exact = command.exact(tick) - command.exact(tick - 1)
  prove (speed * command.scale() - exact).abs() < command.scale()
  rounding_adds_less(command.drive, speed, exact, command.scale(), 1)
}

// They exceed the acceleration limit by less than 2 counts a tick squared, starting from rest.
pub proof fn sent_acceleration(command: Command, tick: Size) {
  require tick >= 1

  spec speed = command.count_at(tick) - command.count_at(tick - 1)
  spec speed_before = command.count_at(tick - 1) - command.count_at(max(tick - 2, 0))
  claim command.drive.is_under_acceleration((speed - speed_before).abs() - 2)

  keeps_to_limits(command, tick)
  spec exact = command.exact(tick) - 2 * command.exact(tick - 1) + command.exact(tick - 2)

  // Each position is off by up to half a count, and the middle one of the three counts twice.
  prove ((speed - speed_before) * command.scale() - exact).abs() < 2 * command.scale()
  rounding_adds_less(command.drive, speed - speed_before, exact, command.scale(), 2)
}

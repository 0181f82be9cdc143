import ./shaper { Design, Kind }
import ./structure { Mode }

// A count is a millionth of a degree, so the limits are 20,000 counts a tick and 100 a tick
// squared.
const fine = Drive {
  travel: Travel { low: -270, high: 270, counts_per_turn: 360_000_000 },
  tick_hz: 100,
  max_speed: 2,
  max_acceleration: 1,
  ramp_ticks: 1,
}

const modes = [
  Mode { frequency_hz: 2.1, damping_ratio: 0.02 },
  Mode { frequency_hz: 5.3, damping_ratio: 0.01 },
]

fn tuned(design: Design) -> Shaper { design.tune(modes, 0.05, 100) }

fn Motion.counts(self, shaper: Shaper) -> List<Int> {
  command = @command(shaper)
  List.filled_by(@duration(shaper) + 3, tick => command.count_at(tick))
}

fn changes(values: [Int]) -> List<Int> {
  List.filled_by(values.size - 1, at => values[at + 1] - values[at])
}

test "a long move reaches both limits, and takes distance / speed + speed / acceleration" {
  motion = Motion(fine, 0, 20)
  expect motion.duration(tuned(:unshaped)) == 1199

  speeds = changes(motion.counts(tuned(:unshaped)))
  expect speeds.max() == 20_000
  expect changes(speeds).max() == 100 and changes(speeds).min() == -100
}

test "a short move never cruises, and takes 2 √(distance / acceleration)" {
  expect Motion(fine, 1, 0).duration(tuned(:unshaped)) == 199
}

test "the ramp builds the acceleration up evenly" {
  counts = Motion(Drive { ..fine, ramp_ticks: 4 }, 0, 20).counts(tuned(:unshaped))
  expect changes(changes([0] + counts[..7])) == [25, 50, 75, 100, 100, 100]
}

test "a shaped command is the mean of its delayed copies" {
  motion = Motion(fine, 0, 1)
  plain = motion.command(tuned(:unshaped))
  zv = motion.command(
    Design.cancel(:zv, 1).tune([Mode { frequency_hz: 2.0, damping_ratio: 0.0 }], 0.0, 100)
  )
  for tick in 25..250 {
    expect 2 * zv.count_at(tick) == plain.count_at(tick) + plain.count_at(tick - 25)
  }
}

test "staying put takes no time" {
  expect Motion(fine, 5, 5).duration(tuned(:cancel(:zvd, 2))) == 0
}

type Tenths = Int where -300 <= it <= 300

test "a shaped move goes one way, within its limits, and ends on its count" (
  from: Tenths,
  to: Tenths,
  kind: Kind,
) {
  drive = Drive { ..fine, ramp_ticks: 7 }
  motion = Motion(drive, Degrees.units(from * 100_000_000), Degrees.units(to * 100_000_000))
  counts = motion.counts(tuned(:cancel(kind, 2)))
  expect counts.first() == from * 100_000 and counts.last() == to * 100_000
  expect changes(counts).all(speed => 0 <= speed * (to - from).sign() <= 20_000)
  expect changes(changes(counts)).all(change => change.abs() <= 101)
}

// The example's azimuth, whose limits are 1491.3 counts a tick and 0.75 a tick squared.
test "rounding to whole counts can pass the limits, by as much as the claims allow" {
  travel = Travel { ..fine.travel, counts_per_turn: 1 << 28 }
  motion = Motion(Drive { ..fine, travel, tick_hz: 1000, ramp_ticks: 200 }, 180, 204.6)
  speeds = changes(motion.counts(Design.cancel(:ei, 1).tune(modes, 0.05, 1000)))
  expect speeds.max() == 1492
  expect changes(speeds).max() == 2 and changes(speeds).min() == -2
}

test "a move of too many ticks is refused" {
  expect Motion(Drive { ..fine, max_speed: 0.000000001 }, 0, 20) fails TooLong {}
  expect Motion(Drive { ..fine, max_acceleration: 0.000000001 }, 0, 20) fails TooLong {}
  expect Motion(Drive { ..fine, ramp_ticks: max_ticks }, 0, 20) fails TooLong {}
}

test "the largest distance on the tallest curve doesn't overflow" {
  set_time_limit(120s)
  drive = Drive {
    travel: Travel { low: -7200, high: 7200, counts_per_turn: 1 << 36 },
    tick_hz: 1_000_000,
    max_speed: 9_000_000_000,
    max_acceleration: 5185,
    ramp_ticks: 1_666_666,
  }

  motion = Motion(drive, -7200, 7200)
  expect motion.duration(tuned(:unshaped)) > max_ticks - 1000
  expect motion.command(tuned(:unshaped)).count_at(max_ticks) == 20 << 36
}

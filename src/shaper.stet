// Input shapers, which split a move into delayed copies whose ringing cancels.
import math { pi }
import ./structure { FrequencyError, Mode }

// The weight of a whole move, as a shaper is tuned. Weights are whole millionths, so that they add
// up exactly.
pub const whole = 1_000_000

// How many steps of weight make a whole move.
pub type Steps = Int where 1 <= it <= whole

pub type Weight = Int where 0 <= it <= whole

// One copy of the move. Its delay is in controller ticks, and its weight in its shaper's steps.
pub data Impulse { delay: Size, weight: Weight }

pub type Shaper {
  pub readonly impulses: List<Impulse>,
  pub readonly steps: Steps,
  pub readonly longest_delay: Size,
}
  claim @impulses.sum(impulse => impulse.weight) == @steps
  claim every impulse in @impulses { impulse.delay <= @longest_delay }

// From the quickest to the most forgiving of a wrong frequency.
pub table Kind | label: Str {
  zv           | "ZV"
  zvd          | "ZVD"
  ei           | "EI"
  zvdd         | "ZVDD"
}

// The sizes of the copies for an undamped mode, which come half a period apart.
fn Kind.pattern(self, frequency_error: FrequencyError) -> List<F64> {
  match self {
    :zv => [1.0, 1.0]
    :zvd => [1.0, 2.0, 1.0]
    :zvdd => [1.0, 3.0, 3.0, 1.0]
    :ei => {
      // EI leaves some ringing at the measured frequency to leave less on either side. This much
      // makes it the same in the middle of the error band as at its edges.
      zvd_leaves = (pi / 2.0 * frequency_error).sin().powi(2)
      leaves = zvd_leaves / (2.0 - zvd_leaves)
      [1.0 + leaves, 2.0 * (1.0 - leaves), 1.0 + leaves]
    }
  }
}

// A shaper to try: `cancel` applies its kind to that many of an axis's strongest modes.
pub type Design = unshaped | cancel(kind: Kind, mode_count: Size)

pub fn Design.name(self) -> Text {
  match self {
    :unshaped => "none"
    :cancel(kind, mode_count) => "{kind.label}-{mode_count}"
  }
}

// Every design for up to this many modes, simplest first.
pub fn designs(most_modes: Size) -> List<Design> {
  claim result.first() == :unshaped
  claim every kind: Kind {
    every count in 1..=most_modes { result.has(:cancel(kind, count)) }
  }

  var all: List<Design> = [:unshaped]
  for mode_count in 1..=most_modes {
    for kind in Kind.all { all.push(:cancel(kind, mode_count)) }
  }

  all
}

pub fn Design.tune(self, modes: [Mode], frequency_error: FrequencyError, tick_hz: Int) -> Shaper {
  var shares = Map<Int, F64>()
  shares[0] = 1.0

  if self is :cancel(kind, mode_count) {
    ringing = modes.filter(mode => mode.strength() > 0.0).sorted_by(mode => -mode.strength())
    for mode in ringing.first_items(mode_count) {
      shares = split_each(shares, kind.pattern(frequency_error), mode, tick_hz)
    }
  }

  round_weights(shares)
}

// Splits every copy in `shares`, which is keyed by delay, into copies that cancel `mode`.
fn split_each(shares: Map<Int, F64>, pattern: [F64], mode: Mode, tick_hz: Int) -> Map<Int, F64> {
  var split = Map<Int, F64>()
  for half_periods, size in pattern {
    seconds = F64(half_periods) / (2.0 * mode.ringing_hz())

    // A later copy is smaller, to match ringing that has had time to decay.
    factor = size * (-mode.decay_rate() * seconds).exp()
    if factor * F64(whole) < 0.5 { continue }

    ticks = (seconds * F64(tick_hz)).round().to_int() else panic("a half period fits in an Int")
    for delay, share in shares { split.get_or_insert(delay + ticks, 0.0) += share * factor }
  }

  total = split.values().sum()
  for _, edit share in split { share /= total }
  split
}

// Rounds the running total and not each share, so that the errors don't pile up.
fn round_weights(shares: Map<Int, F64>) -> Shaper {
  by_delay = shares.entry_list().sorted_by(entry => entry.key)
  last = by_delay.last() else panic("the undelayed copy is always there")

  var impulses = List<Impulse>(), longest_delay: Size = 0, given = 0, running = 0.0
  for entry in by_delay[..by_delay.size - 1] {
    running += entry.value
    due = (running * F64(whole)).round().to_int(given, whole) else panic("the shares add up to 1")
    if due == given { continue }

    impulses.push(Impulse { delay: entry.key, weight: due - given })
    longest_delay = max(longest_delay, entry.key)
    given = due
  }

  if given < whole {
    impulses.push(Impulse { delay: last.key, weight: whole - given })
    longest_delay = max(longest_delay, last.key)
  }

  Shaper { impulses, steps: whole, longest_delay }
}

// The nearest shaper whose weights are whole numbers of these steps. It has no copy of 0 steps.
pub fn Shaper.in_steps(self, steps: Steps) -> Shaper {
  claim result.steps == steps
  claim result.impulses == apportion(@impulses, @steps, steps).filter(impulse => impulse.weight > 0)

  // A command waits only for copies that move it.
  claim any impulse in result.impulses {
    impulse.weight > 0 and impulse.delay == result.longest_delay
  }

  impulses = apportion(@impulses, @steps, steps).filter(impulse => impulse.weight > 0)
  last = impulses.max_by(impulse => impulse.delay) else panic("some copy has a step")
  Shaper { impulses, steps, longest_delay: last.delay }
}

// Turns weights that add up to `from` into the nearest that add up to `to`, which rounding each to
// its own nearest might not. They're rounded down, and the steps left over go to the largest
// remainders. Of equal ones the earlier goes first, so that a tie never makes the command longer.
fn apportion(impulses: [Impulse], from: Steps, to: Steps) -> List<Impulse> {
  proved require impulses.sum(impulse => impulse.weight) == from

  claim result.size == impulses.size and result.sum(impulse => impulse.weight) == to

  // Each copy keeps its delay, and its weight changes by less than a step.
  claim every at in 0..impulses.size {
    result[at].delay == impulses[at].delay and gain(impulses[at], from, result[at], to).abs() < from
  }

  // Moving a step from one copy to another wouldn't bring the two any nearer.
  claim every a in 0..impulses.size {
    every b in 0..impulses.size {
      gain(impulses[a], from, result[a], to) - gain(impulses[b], from, result[b], to) <= from
    }
  }

  var rounded = impulses.map(impulse => Impulse { ..impulse, weight: impulse.weight * to / from })
  left_over = to - rounded.sum(impulse => impulse.weight)

  var places = List.filled_by(impulses.size, at => at)
  places.sort_by(at => -(impulses[at].weight * to % from))

  prove every a in 0..places.size {
    every b in 0..a {
      impulses[places[a]].weight * to % from <= impulses[places[b]].weight * to % from
    }
  }

  for given, at in places[..left_over] {
    invariant every rank, place in places {
      rounded[place].weight == impulses[place].weight * to / from + Int(rank < given)
    }

    rounded[at].weight += 1
  }

  prove every rank, place in places {
    gain(impulses[place], from, rounded[place], to)
      == (if rank < left_over { from } else { 0 }) - impulses[place].weight * to % from
  }

  prove every a in 0..impulses.size {
    every b in 0..impulses.size {
      gain(impulses[a], from, rounded[a], to) - gain(impulses[b], from, rounded[b], to) <= from
    }
  }

  proof gains_add_up(impulses, from, rounded, to)
  rounded
}

// How many steps a copy gains by rounding, multiplied by `from` to make it a whole number.
spec fn gain(before: Impulse, from: Int, after: Impulse, to: Int) -> Int {
  after.weight * from - before.weight * to
}

// If no copy loses weight, then none gains more than they all do together.
proof fn gains_add_up(before: [Impulse], from: Int, after: [Impulse], to: Int) {
  require before.size == after.size

  spec total =
    after.sum(impulse => impulse.weight) * from - before.sum(impulse => impulse.weight) * to
  claim if every at in 0..before.size { gain(before[at], from, after[at], to) >= 0 } {
    total >= 0 and every at in 0..before.size { gain(before[at], from, after[at], to) <= total }
  }

  if not before.is_empty() {
    gains_add_up(before[..before.size - 1], from, after[..after.size - 1], to)
  }
}

fn Shaper.pairs(self) -> List<(Int, Int)> {
  @impulses.map(each => (Int(each.delay), Int(each.weight)))
}

// The textbook measure: the ringing that's left, as a fraction of an unshaped move's.
fn Shaper.leaves(self, hz: F64, damping: F64, tick_hz: Int) -> F64 {
  omega = 2.0 * pi * hz
  var c = 0.0, s = 0.0
  for impulse in @impulses {
    ago = F64(@longest_delay - impulse.delay) / F64(tick_hz)
    size = F64(impulse.weight) / 1e6 * (-damping * omega * ago).exp()
    c += size * (omega * (1.0 - damping * damping).sqrt() * ago).cos()
    s += size * (omega * (1.0 - damping * damping).sqrt() * ago).sin()
  }

  c.hypot(s)
}

const two_hz = Mode { frequency_hz: 2.0, damping_ratio: 0.0 }

test "the textbook shapers for an undamped mode" {
  expect Design.unshaped.tune([two_hz], 0.05, 100).pairs() == [(0, 1_000_000)]
  expect Design.cancel(:zv, 1).tune([two_hz], 0.05, 100).pairs() == [(0, 500_000), (25, 500_000)]
  expect Design.cancel(:zvd, 1).tune([two_hz], 0.05, 100).pairs()
    == [(0, 250_000), (25, 500_000), (50, 250_000)]
}

test "each delay is rounded to its own nearest tick" {
  shaper = Design.cancel(:zvdd, 1).tune([Mode { ..two_hz, frequency_hz: 3.0 }], 0.05, 20)
  expect shaper.pairs() == [(0, 125_000), (3, 375_000), (7, 375_000), (10, 125_000)]
}

test "every kind cancels two damped modes at once" {
  damping = each(0.0, 0.02, 0.3)
  modes = [2.1, 5.3].map(hz => Mode { frequency_hz: hz, damping_ratio: damping })
  shaper = Design.cancel(each(Kind.all), 2).tune(modes, 0.0, 1_000_000)
  for mode in modes {
    expect shaper.leaves(mode.frequency_hz, damping, 1_000_000) < 2e-5
  }
}

test "each kind leaves less than the one before, over the error band" {
  worst = Kind.all.map(kind => {
    shaper = Design.cancel(kind, 1).tune([two_hz], 0.05, 1000)
    List.filled_by(21, step => shaper.leaves(1.9 + F64(step) / 100.0, 0.0, 1000)).max() else 1.0
  })

  for at, expected in [0.0785, 0.0062, 0.0031, 0.0005] { expect worst[at].is_near(expected, 1e-4) }
}

test "the strongest mode is cancelled first, and one that moves nothing never is" {
  modes = [
    Mode { frequency_hz: 1.0, damping_ratio: 0.0, coupling: 0.0 },
    Mode { frequency_hz: 2.0, damping_ratio: 0.0, coupling: 0.01 },
    Mode { frequency_hz: 5.0, damping_ratio: 0.0, coupling: -1.0 },
  ]

  expect Design.cancel(:zv, 1).tune(modes, 0.05, 100).longest_delay == 10
  expect Design.cancel(:zv, 3).tune(modes, 0.05, 100).longest_delay == 35
}

// At twice the frequency, a mode needs four times the coupling to be as strong.
test "a mode's strength falls with the square of its frequency" {
  (coupling, delay) = each((3.9, 50), (4.1, 25))
  modes = [Mode { ..two_hz, frequency_hz: 1.0 }, Mode { ..two_hz, coupling }]
  expect Design.cancel(:zv, 1).tune(modes, 0.05, 100).longest_delay == delay
}

test "EI leaves as much ringing in the middle of any error band as at its edges" {
  frequency_error = each(0.02, 0.1, 0.3)
  shaper = Design.cancel(:ei, 1).tune([two_hz], frequency_error, 1000)
  edge = 2.0 * (1.0 + each(-1.0, 1.0) * frequency_error)
  expect shaper.leaves(edge, 0.0, 1000).is_near(shaper.leaves(2.0, 0.0, 1000), 1e-5)
}

// Half periods of 30, 20 and 10 ticks, so the first mode's copy lands with the other two's.
test "three modes are cancelled, and copies that land on one tick add up" {
  modes = [2.0, 3.0, 6.0].map(hz => Mode { ..two_hz, frequency_hz: hz })
  shaper = Design.cancel(:zv, 3).tune(modes, 0.05, 120)
  expect shaper.pairs() == [
    (0, 125_000),
    (10, 125_000),
    (20, 125_000),
    (30, 250_000),
    (40, 125_000),
    (50, 125_000),
    (60, 125_000),
  ]
  for mode in modes { expect shaper.leaves(mode.frequency_hz, 0.0, 120) < 1e-9 }
}

test "a mode that's too damped to ring adds no delay" {
  modes = [Mode { frequency_hz: 0.001, damping_ratio: 0.9999999999999999 }]
  expect Design.cancel(each(Kind.all), 1).tune(modes, 0.05, 1_000_000).pairs() == [(0, 1_000_000)]
}

test "any modes give copies in order, the last of them at the longest delay" (
  kind: Kind,
  modes: [Mode; 3],
  frequency_error: FrequencyError,
) {
  shaper = Design.cancel(kind, 3).tune(modes, frequency_error, 1000)
  expect shaper.pairs().is_sorted()
  expect shaper.impulses.last()?.delay == shaper.longest_delay
}

test "the designs are named by kind and mode count" {
  expect designs(0).map(design => design.name()) == ["none"]
  expect designs(2).map(design => design.name()).join(" ")
    == "none ZV-1 ZVD-1 EI-1 ZVDD-1 ZV-2 ZVD-2 EI-2 ZVDD-2"
}

fn stepped(kind: Kind, damping_ratio: F64, steps: Steps) -> Shaper {
  Design.cancel(kind, 1).tune([Mode { ..two_hz, damping_ratio }], 0.05, 100).in_steps(steps)
}

// In 64ths, the weights are 17.02, 31.97 and 15.01.
test "each weight goes to its nearest step, if those add up to one move" {
  expect stepped(:zvd, 0.02, 64).pairs() == [(0, 17), (25, 32), (50, 15)]
}

// In 13ths they're 3.46, 6.49 and 3.05, and in 32nds they're 8.511, 15.98 and 7.505.
test "if they don't, the one that's nearest to a half goes the other way" {
  expect stepped(:zvd, 0.02, 13).pairs() == [(0, 3), (25, 7), (50, 3)]
  expect stepped(:zvd, 0.02, 32).pairs() == [(0, 9), (25, 16), (50, 7)]
}

test "of copies that are as near to a step, the earlier gets it" {
  expect stepped(:zv, 0.0, 3).pairs() == [(0, 2), (25, 1)]
  expect stepped(:zvdd, 0.0, 4).pairs() == [(0, 1), (25, 2), (50, 1)]
}

test "a copy of 0 steps is dropped, even the first, and the others keep their delays" {
  shaper = stepped(:zvdd, 0.0, 2)
  expect shaper.pairs() == [(25, 1), (50, 1)] and shaper.longest_delay == 50
}

// The least that the furthest weight can be off, in millionths of a step. It tries every way to
// share out the steps that are `left`.
fn least_miss(weights: [Int], steps: Int, left: Int) -> Int {
  if weights.size == 1 { return (left * 1_000_000 - weights[0] * steps).abs() }

  misses = List.filled_by(left + 1, given => {
    miss = (given * 1_000_000 - weights[0] * steps).abs()
    max(miss, least_miss(weights[1..], steps, left - given))
  })

  misses.min() else panic("there's always a way")
}

// How far each of the tuned weights is from its steps, in millionths of a step.
fn misses(tuned: Shaper, steps: Steps) -> List<Int> {
  given = Map.of_pairs(tuned.in_steps(steps).pairs())
  tuned.pairs().map(((delay, weight)) => (given.get(delay) else 0) * 1_000_000 - weight * steps)
}

test "no other way to share out the steps is nearer" {
  modes = [Mode { ..two_hz, damping_ratio: each(0.0, 0.02, 0.35) }]
  (tuned, steps) = (Design.cancel(each(Kind.all), 1).tune(modes, 0.05, 100), each(1..=16))
  expect misses(tuned, steps).map(miss => miss.abs()).max()
    == least_miss(tuned.pairs().map(pair => pair.1), steps, steps)
}

test "any shaper's steps make one move, and each is under a step from its weight" (
  kind: Kind,
  modes: [Mode; 3],
  steps: Steps,
) {
  tuned = Design.cancel(kind, 3).tune(modes, 0.05, 1000)
  expect misses(tuned, steps).sum() == 0
  expect misses(tuned, steps).all(miss => miss.abs() < 1_000_000)

  shaper = tuned.in_steps(steps)
  expect shaper.pairs().is_sorted() and shaper.impulses.all(impulse => impulse.weight > 0)
  expect shaper.impulses.last()?.delay == shaper.longest_delay
  expect tuned.in_steps(1_000_000) == tuned
}

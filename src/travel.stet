// Where an axis may go: its cable limits, the way round to a bearing, and its encoder counts.
// Angles are exact decimals, so that no rounding can carry an axis past a limit.

pub type Degrees = Decimal(9)

// These two ranges keep the exact arithmetic of a command within 128 bits.
pub type Angle = Degrees where -7200 <= it <= 7200
pub type CountsPerTurn = Int where 1 <= it <= 1 << 36

// An encoder reading. It's 0 at 0 degrees, and goes on counting past a full turn.
pub type Count = Int where -(20 << 36) <= it <= 20 << 36

// A full turn, in the units of Degrees.
pub const turn = 360_000_000_000

// The limits have to be a count apart, or there might be no count to stop on between them.
pub data Travel { low: Angle, high: Angle, counts_per_turn: CountsPerTurn }
  where i128(high.units - low.units) * counts_per_turn >= turn

pub fn Travel.allows(self, angle: Degrees) -> Bool { @low <= angle <= @high }

// Whether the exact angle of this count is within the limits.
pub spec fn Travel.allows_count(self, count: Int) -> Bool {
  @low.units * @counts_per_turn <= count * turn <= @high.units * @counts_per_turn
}

// Returns the angle that faces `bearing` and is nearest to `from`, of those that the cables allow.
// When both ways are half a turn, it takes the one toward the middle of the travel.
pub fn Travel.nearest_winding(self, from: Angle, bearing: Angle) -> Angle? {
  require @allows(from)

  claim if result is some(angle) { @allows(angle) and (angle.units - bearing.units) % turn == 0 }

  // If any winding is allowed then there's an answer, and it's at least as near.
  claim every turns: Int {
    other = bearing.units + turns * turn
    if @low.units <= other <= @high.units {
      result is some(angle) and (angle.units - from.units).abs() <= (other - from.units).abs()
    }
  }

  ahead = (bearing.units - from.units).floor_mod(turn)
  up = from + Degrees.units(ahead)
  down = up - 360
  prefers_up = if 2 * ahead == turn { from * 2 <= @low + @high } else { 2 * ahead < turn }

  if @allows(up) and (prefers_up or not @allows(down)) { return up }
  if @allows(down) { down } else { none }
}

// Returns the count nearest to `angle`, or the next one in if that would be past a limit.
pub fn Travel.count_at(self, angle: Angle) -> Count {
  require @allows(angle)

  claim @allows_count(result)
  claim (result * turn - angle.units * @counts_per_turn).abs() < turn
  claim every other: Int {
    exact = angle.units * @counts_per_turn
    if @allows_count(other) {
      (result * turn - exact).abs() <= (other * turn - exact).abs()
    }
  }

  nearest = (@scaled(angle) + turn / 2).floor_div(turn)
  if nearest * turn > @scaled(@high) { return Int(nearest - 1) }
  if nearest * turn < @scaled(@low) { return Int(nearest + 1) }
  Int(nearest)
}

// An angle in counts, multiplied by `turn` to keep it whole.
fn Travel.scaled(self, angle: Angle) -> i128 { i128(angle.units) * @counts_per_turn }

pub fn Travel.arcseconds_per_count(self) -> F64 { 360.0 * 3600.0 / F64(@counts_per_turn) }

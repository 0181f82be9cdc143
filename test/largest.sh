#!/bin/sh
# Runs each command of the built program, $PROGRAM, on the largest moves that it accepts.
set -eu
. "$(dirname "$0")/helpers"

# Prints a telescope with the widest travel, the finest encoder, and two modes on each axis.
# Its one move ends on a limit of each axis. The elevation crosses its whole travel at a speed of $1.
widest() {
  modes="$(mode 2.1 0.02 1), $(mode 5.6 0.015 0.2)"
  telescope counts_per_turn=68719476736 azimuth_modes="$modes" elevation_modes="$modes" \
    azimuth_min_deg=-7200 azimuth_max_deg=7200 azimuth_start_deg=7021 \
    elevation_min_deg=-7200 elevation_max_deg=7200 elevation_start_deg=7200 \
    elevation_speed="$1" elevation_acceleration=1 pointings="$(pointing far 0 -7200)"
}

# 14,400 degrees at this speed takes just under 5,000,000 ticks to simulate.
widest 2.901 > largest.json

"$PROGRAM" shapers largest.json > shapers
awk 'NR > 1 { sum[$1 " " $2] += int($4 * 1000000 + 0.5) }
  END { for (key in sum) { count++; if (sum[key] != 1000000) exit 1 } exit count != 18 }' shapers ||
  fail "expected 9 shapers on each axis, whose weights add up to 1"

"$PROGRAM" plan largest.json > plan
best=$(awk 'NR == 2 { print $6 }' plan)
ready_tick=$(awk 'NR == 2 { printf "%.0f", $8 * 1000 }' plan)

# The limits are at 20 turns, which is 20 × 2^36 counts.
"$PROGRAM" trace largest.json 1 --shaper "$best" |
  awk -F, -v ready="$ready_tick" -v limit=1374389534720 '
    NR == 1 { next }
    $2 > limit || $3 > limit || $3 < -limit { wrong = "a count is past a limit" }
    $4 > 0.1 { steady = $1 + 1 }
    { tick = $1; azimuth = $2; elevation = $3 }
    END {
      if (tick < 4990000) wrong = "it stops at tick " tick
      if (azimuth != limit || elevation != -limit) wrong = "it ends off its target"
      if (steady != ready) wrong = "it is steady from " steady ", but the plan says " ready
      if (wrong) { print "the trace is wrong: " wrong; exit 1 }
  }'

# A night of one move with no exposure opens when the plan is ready.
"$PROGRAM" night largest.json --shaper "$best" > night
[ "$(awk 'NR == 2 { printf "%.0f", $4 * 1000 }' night)" = "$ready_tick" ] ||
  fail "expected the night to open at tick $ready_tick, but got: $(cat night)"

widest 2.9 | expect_exit 2 plan -
expect_text err 'move 1 needs more than 5,000,000 ticks'

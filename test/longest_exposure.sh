#!/bin/sh
# Runs a night and a plan through the built program, $PROGRAM, with the longest exposures that it accepts.
set -eu
. "$(dirname "$0")/helpers"

# Prints a night that nods there and back, with a deadline of 31,113 ticks. The first exposure is the
# rest of 5,000,000 ticks, and the second lasts $1 seconds.
nod() {
  cat <<END
{
  "tick_hz": 1000, "tolerance_arcsec": 0.1,
  "azimuth": {
    "counts_per_turn": 268435456, "min_deg": -270, "max_deg": 270, "start_deg": 204.6,
    "max_speed_deg_s": 2, "max_acceleration_deg_s2": 1,
    "modes": [{"frequency_hz": 2.1, "damping_ratio": 0.02, "coupling": 0.7}]
  },
  "elevation": {
    "counts_per_turn": 268435456, "min_deg": 15, "max_deg": 89.5, "start_deg": 60,
    "max_speed_deg_s": 1, "max_acceleration_deg_s2": 0.5, "modes": []
  },
  "pointings": [
    {"name": "nod", "azimuth_deg": 204.61, "elevation_deg": 60, "exposure_s": 4968.887},
    {"name": "back", "azimuth_deg": 204.6, "elevation_deg": 60, "exposure_s": $1}
  ]
}
END
}

# Reads a trace of the longest exposure, which opens at tick $1.
expect_steady_from() {
  awk -F, -v opens="$1" '
    NR > 1 && $4 > 0.1 { steady = $1 + 1 }
    { tick = $1 }
    END { exit !(steady == opens && tick == opens + 4968887) }' ||
    fail "expected the trace to be steady from tick $1 to the close, and to end there"
}

nod 4968.887 > longest.json
"$PROGRAM" night longest.json > night
best=$(awk 'NR == 6 { print $1 }' night)
open=$(awk 'NR == 3 { printf "%.0f", ($4 - $3) * 1000 }' night)

"$PROGRAM" trace longest.json 2 --night --shaper "$best" | expect_steady_from "$open"

"$PROGRAM" plan longest.json > plan
ready=$(awk 'NR == 3 { printf "%.0f", $8 * 1000 }' plan)
"$PROGRAM" trace longest.json 2 --shaper "$(awk 'NR == 3 { print $6 }' plan)" |
  expect_steady_from "$ready"

nod 4968.888 > longer.json
for command in 'night longer.json' 'plan longer.json' 'trace longer.json 2'; do
  code=0
  "$PROGRAM" $command 2> err || code=$?
  [ "$code" = 2 ] && grep -qF 'move 2 needs more than 5,000,000 ticks' err ||
    fail "expected $command to be refused, but got exit code $code: $(cat err)"
done

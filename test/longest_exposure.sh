#!/bin/sh
# Runs a night through the built program, $PROGRAM, with the longest exposures that it accepts.
set -eu
. "$(dirname "$0")/helpers"

# Prints a night that nods there and back, with a deadline of 31,113 ticks. The first exposure is the
# rest of 5,000,000 ticks, and the second lasts $1 seconds.
nod() {
  cat <<END
{
  "tick_hz": 1000, "tolerance_arcsec": 0.1,
  "azimuth": {
    "counts_per_turn": 268435456, "min_deg": -270, "max_deg": 270, "start_deg": 204.6,
    "max_speed_deg_s": 2, "max_acceleration_deg_s2": 1,
    "modes": [{"frequency_hz": 2.1, "damping_ratio": 0.02, "coupling": 0.7}]
  },
  "elevation": {
    "counts_per_turn": 268435456, "min_deg": 15, "max_deg": 89.5, "start_deg": 60,
    "max_speed_deg_s": 1, "max_acceleration_deg_s2": 0.5, "modes": []
  },
  "pointings": [
    {"name": "nod", "azimuth_deg": 204.61, "elevation_deg": 60, "exposure_s": 4968.887},
    {"name": "back", "azimuth_deg": 204.6, "elevation_deg": 60, "exposure_s": $1}
  ]
}
END
}

nod 4968.887 > longest.json
"$PROGRAM" night longest.json > night
best=$(awk 'NR == 6 { print $1 }' night)
open=$(awk 'NR == 3 { printf "%.0f", ($4 - $3) * 1000 }' night)

"$PROGRAM" trace longest.json 2 --night --shaper "$best" |
  awk -F, -v opens="$open" '
    NR > 1 && $4 > 0.1 { steady = $1 + 1 }
    { tick = $1 }
    END { exit !(steady == opens && tick == opens + 4968887) }' ||
  fail "expected the trace to be steady from tick $open to the close, and to end there"

code=0
nod 4968.888 | "$PROGRAM" night - 2> err || code=$?
[ "$code" = 2 ] && grep -qF 'move 2 needs more than 5,000,000 ticks' err ||
  fail "expected a longer exposure to be refused, but got exit code $code: $(cat err)"

#!/bin/sh
# Runs a night and a plan through the built program, $PROGRAM, with the longest exposures that it accepts.
set -eu
. "$(dirname "$0")/helpers"

# Prints a night that nods there and back, with a deadline of 31,113 ticks. The first exposure is the
# rest of 5,000,000 ticks, and the second lasts $1 seconds.
nod() {
  telescope azimuth_start_deg=204.6 azimuth_modes="$(mode 2.1 0.02 0.7)" elevation_modes= \
    pointings="$(pointing nod 204.61 60 4968.887), $(pointing back 204.6 60 "$1")"
}

# Reads a trace of the longest exposure, which opens at tick $1.
expect_steady_from() {
  awk -F, -v opens="$1" '
    NR > 1 && $4 > 0.1 { steady = $1 + 1 }
    { tick = $1 }
    END { exit !(steady == opens && tick == opens + 4968887) }' ||
    fail "expected the trace to be steady from tick $1 to the close, and to end there"
}

nod 4968.887 > longest.json
"$PROGRAM" night longest.json > night
best=$(awk 'NR == 6 { print $1 }' night)
open=$(awk 'NR == 3 { printf "%.0f", ($4 - $3) * 1000 }' night)

"$PROGRAM" trace longest.json 2 --night --shaper "$best" | expect_steady_from "$open"

"$PROGRAM" plan longest.json > plan
ready=$(awk 'NR == 3 { printf "%.0f", $8 * 1000 }' plan)
"$PROGRAM" trace longest.json 2 --shaper "$(awk 'NR == 3 { print $6 }' plan)" |
  expect_steady_from "$ready"

nod 4968.888 > longer.json
for command in 'night longer.json' 'plan longer.json' 'trace longer.json 2'; do
  expect_exit 2 $command
  expect_text err 'move 2 needs more than 5,000,000 ticks'
done

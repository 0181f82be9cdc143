#!/bin/sh
# Checks that in the built program, $PROGRAM, a tick costs no more once the ringing has died away.
set -eu
. "$(dirname "$0")/helpers"

# The ringing is gone within minutes, and the wait goes on for over three hours.
cat > quiet.json <<END
{
  "tick_hz": 100, "tolerance_arcsec": 0.1, "frequency_error_percent": 5, "max_settle_s": 12000,
  "azimuth": {
    "counts_per_turn": 268435456, "min_deg": -270, "max_deg": 270, "start_deg": 180,
    "max_speed_deg_s": 2, "max_acceleration_deg_s2": 1,
    "modes": [
      {"frequency_hz": 2.1, "damping_ratio": 0.1, "coupling": 0.7},
      {"frequency_hz": 5.6, "damping_ratio": 0.1, "coupling": 0.2}
    ]
  },
  "elevation": {
    "counts_per_turn": 268435456, "min_deg": 15, "max_deg": 89.5, "start_deg": 60,
    "max_speed_deg_s": 1, "max_acceleration_deg_s2": 0.5,
    "modes": [
      {"frequency_hz": 3.3, "damping_ratio": 0.1, "coupling": 0.6},
      {"frequency_hz": 7.9, "damping_ratio": 0.1, "coupling": 0.25}
    ]
  },
  "pointings": [{"name": "Altair", "azimuth_deg": 204.6, "elevation_deg": 58.1}]
}
END

# With no frequency error, an undamped telescope is the same work, but it never goes quiet. The quiet
# one takes tens of times longer if its springs decay into subnormal floats.
sed 's/percent": 5/percent": 0/' quiet.json > exact.json
sed 's/ratio": 0.1/ratio": 0/' exact.json > ringing.json
limit=$(thrice_the_time_of plan ringing.json)
within "$limit" plan exact.json

# Covering this band is about four times the work.
within $((4 * limit)) plan quiet.json
grep -qF '1  Altair    204.6000  +24.6000    58.1000  EI-1       14.960   14.880' out ||
  fail "expected EI-1 to be ready at 14.880 s, but got: $(cat out)"

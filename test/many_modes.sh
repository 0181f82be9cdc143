#!/bin/sh
# Checks that the built program, $PROGRAM, is still quick when a shaper has thousands of copies.
set -eu

fail() {
  echo "$1"
  exit 1
}

modes=
for hz in 2.1 3.92 5.9 8.03 10.32 12.76 15.36 18.11 21.02 24.08; do
  modes="$modes${modes:+, }{\"frequency_hz\": $hz, \"damping_ratio\": 0.02, \"coupling\": 0.1}"
done

# The example's longest move, with a 10 kHz controller and ten modes on each axis.
cat > modes.json <<END
{
  "tick_hz": 10000, "tolerance_arcsec": 0.1,
  "azimuth": {
    "counts_per_turn": 360000000, "min_deg": -270, "max_deg": 270, "start_deg": 251.3,
    "max_speed_deg_s": 2, "max_acceleration_deg_s2": 1, "modes": [$modes]
  },
  "elevation": {
    "counts_per_turn": 360000000, "min_deg": 15, "max_deg": 89.5, "start_deg": 39.7,
    "max_speed_deg_s": 1, "max_acceleration_deg_s2": 0.5, "modes": [$modes]
  },
  "pointings": [{"name": "Vega", "azimuth_deg": 288.9, "elevation_deg": 61.4}]
}
END

copies=$("$PROGRAM" shapers modes.json | grep -c '^ZVDD-10 ')
[ "$copies" -gt 30000 ] || fail "expected ZVDD-10 to have over 30,000 copies, but it has $copies"

# This takes a second or two, and minutes if every copy is visited at every tick.
last_row=$(timeout 30 "$PROGRAM" trace modes.json 1 --shaper ZVDD-10 | tail -n 1)
case $last_row in
  19?????,-71100000,61400000,0.00*) ;;
  *) fail "expected the whole trace within 30 s, but its last row is '$last_row'" ;;
esac

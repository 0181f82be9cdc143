#!/bin/sh
# Checks that the built program, $PROGRAM, is still quick when a shaper has thousands of copies.
set -eu

fail() {
  echo "$1"
  exit 1
}

# Prints the example with a 10 kHz controller, and one move from 251.3, 39.7 to the angles $1, $2.
# Each axis has a mode at each of the frequencies in $3.
telescope() {
  modes=
  for hz in $3; do
    modes="$modes${modes:+, }{\"frequency_hz\": $hz, \"damping_ratio\": 0.02, \"coupling\": 0.1}"
  done

  cat <<END
{
  "tick_hz": 10000, "tolerance_arcsec": 0.1,
  "azimuth": {
    "counts_per_turn": 360000000, "min_deg": -270, "max_deg": 270, "start_deg": 251.3,
    "max_speed_deg_s": 2, "max_acceleration_deg_s2": 1, "modes": [$modes]
  },
  "elevation": {
    "counts_per_turn": 360000000, "min_deg": 15, "max_deg": 89.5, "start_deg": 39.7,
    "max_speed_deg_s": 1, "max_acceleration_deg_s2": 0.5, "modes": [$modes]
  },
  "pointings": [{"name": "star", "azimuth_deg": $1, "elevation_deg": $2}]
}
END
}

expect_many_copies() {
  copies=$("$PROGRAM" shapers "$1" | grep -c "^$2 ")
  [ "$copies" -gt 30000 ] || fail "expected $2 to have over 30,000 copies, but it has $copies"
}

# Each run below takes a second or two of CPU, and a minute or two if every copy is visited at
# every tick. A limit on CPU time doesn't depend on how many cores there are, or how busy they are.
ulimit -c 0
ulimit -t 30

telescope 288.9 61.4 '2.1 3.92 5.9 8.03 10.32 12.76 15.36 18.11 21.02 24.08' > long.json
expect_many_copies long.json ZVDD-10
last_row=$("$PROGRAM" trace long.json 1 --shaper ZVDD-10 | tail -n 1)
case $last_row in
  19?????,-71100000,61400000,0.00*) ;;
  *) fail "expected the whole trace within 30 s of CPU, but its last row is '$last_row'" ;;
esac

telescope 252 40 '0.53 0.71 0.97 1.31 1.73 2.39 3.17 4.21' > slow.json
expect_many_copies slow.json ZVDD-8
"$PROGRAM" plan slow.json --all > plan || fail "expected a ready move within 30 s of CPU"
[ "$(wc -l < plan)" -eq 34 ] || fail "expected a heading and 33 shapers, but got: $(cat plan)"

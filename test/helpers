# Functions that the scripts here and in slow/ share. They limit CPU time, which doesn't depend on
# how many cores there are, or how busy they are.
ulimit -c 0

fail() {
  echo "$1"
  exit 1
}

# Runs $PROGRAM for at most $1 seconds of CPU, and saves what it prints in the file out.
within() {
  seconds=$1
  shift
  (ulimit -t "$seconds" && "$PROGRAM" "$@" > out) ||
    fail "$*: expected success within $seconds s of CPU"
}

# Runs $PROGRAM, and prints three times the seconds of CPU that it took, rounded up. A limit that's
# found this way suits any processor, and the unoptimized build that a plain `stet test` makes.
thrice_the_time_of() {
  ("$PROGRAM" "$@" > /dev/null || true; times) |
    awk -F '[ms ]+' 'NR == 2 { print int(3 * (60 * $1 + $2 + 60 * $3 + $4)) + 2 }'
}

# Prints the example with a 10 kHz controller, and one move from 251.3, 39.7 to the angles $1, $2.
# Each axis has a mode at each of the frequencies in $3, which may be wrong by $4 percent.
many_modes() {
  modes=
  for hz in $3; do
    modes="$modes${modes:+, }{\"frequency_hz\": $hz, \"damping_ratio\": 0.02, \"coupling\": 0.1}"
  done

  cat <<END
{
  "tick_hz": 10000, "tolerance_arcsec": 0.1, "frequency_error_percent": $4,
  "azimuth": {
    "counts_per_turn": 360000000, "min_deg": -270, "max_deg": 270, "start_deg": 251.3,
    "max_speed_deg_s": 2, "max_acceleration_deg_s2": 1, "modes": [$modes]
  },
  "elevation": {
    "counts_per_turn": 360000000, "min_deg": 15, "max_deg": 89.5, "start_deg": 39.7,
    "max_speed_deg_s": 1, "max_acceleration_deg_s2": 0.5, "modes": [$modes]
  },
  "pointings": [{"name": "star", "azimuth_deg": $1, "elevation_deg": $2}]
}
END
}

ten_modes='2.1 3.92 5.9 8.03 10.32 12.76 15.36 18.11 21.02 24.08'
eight_slow_modes='0.53 0.71 0.97 1.31 1.73 2.39 3.17 4.21'

expect_long_trace() {
  last_row=$(tail -n 1 out)
  case $last_row in
    19?????,-71100000,61400000,0.00*) ;;
    *) fail "expected the whole trace, but its last row is '$last_row'" ;;
  esac
}

expect_33_shapers() {
  [ "$(wc -l < out)" -eq 34 ] || fail "expected a heading and 33 shapers, but got: $(cat out)"
}

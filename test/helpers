# Functions that the scripts here and in slow/ share.
ulimit -c 0

fail() {
  echo "$1" >&2
  exit 1
}

# Runs $PROGRAM, saves what it prints in the files out and err, and checks that it exits with $1.
expect_exit() {
  expected_code=$1
  shift
  code=0
  "$PROGRAM" "$@" > out 2> err || code=$?
  [ "$code" = "$expected_code" ] ||
    fail "$*: expected exit code $expected_code, but got $code: $(cat err)"
}

# Checks that the file $1 contains $2.
expect_text() {
  grep -qF -- "$2" "$1" || fail "expected '$2' in $1, but got: $(cat "$1")"
}

# Runs $PROGRAM for at most $1 seconds of CPU, and saves what it prints in the file out. Unlike the
# time on the clock, that doesn't depend on how many cores there are, or how busy they are.
within() {
  seconds=$1
  shift
  (ulimit -t "$seconds" && "$PROGRAM" "$@" > out) ||
    fail "$*: expected success within $seconds s of CPU"
}

# Runs $PROGRAM, and prints three times the seconds of CPU that it took, rounded up. A limit that's
# found this way suits any processor, and the unoptimized build that a plain `stet test` makes.
thrice_the_time_of() {
  ("$PROGRAM" "$@" > /dev/null || true; times) |
    awk -F '[ms ]+' 'NR == 2 { print int(3 * (60 * $1 + $2 + 60 * $3 + $4)) + 2 }'
}

# Prints a mode, given its frequency, its damping and its coupling.
mode() {
  printf '{"frequency_hz": %s, "damping_ratio": %s, "coupling": %s}' "$1" "$2" "$3"
}

# Prints a pointing, given its name, its azimuth, its elevation and any exposure.
pointing() {
  printf '{"name": "%s", "azimuth_deg": %s, "elevation_deg": %s, "exposure_s": %s}' \
    "$1" "$2" "$3" "${4:-0}"
}

# Prints the example's telescope, with no pointings. Each argument changes one of the settings below,
# as in tick_hz=100.
telescope() (
  tick_hz=1000 weight_steps= frequency_error_percent=5 max_settle_s=30 counts_per_turn=268435456
  azimuth_min_deg=-270 azimuth_max_deg=270 azimuth_start_deg=180
  elevation_min_deg=15 elevation_max_deg=89.5 elevation_start_deg=60
  elevation_speed=1 elevation_acceleration=0.5
  azimuth_modes="$(mode 2.1 0.02 0.7), $(mode 5.6 0.015 0.2)"
  elevation_modes="$(mode 3.3 0.02 0.6), $(mode 7.9 0.01 0.25)"
  pointings=

  for setting; do
    name=${setting%%=*}
    eval "[ \"\${$name+is set}\" ]" || fail "a telescope has no setting $name"
    export "$setting"
  done

  steps_field=${weight_steps:+\"weight_steps\": $weight_steps,}
  cat <<END
{
  "tick_hz": $tick_hz, $steps_field "tolerance_arcsec": 0.1,
  "frequency_error_percent": $frequency_error_percent, "max_settle_s": $max_settle_s,
  "azimuth": {
    "counts_per_turn": $counts_per_turn, "start_deg": $azimuth_start_deg,
    "min_deg": $azimuth_min_deg, "max_deg": $azimuth_max_deg,
    "max_speed_deg_s": 2, "max_acceleration_deg_s2": 1,
    "modes": [$azimuth_modes]
  },
  "elevation": {
    "counts_per_turn": $counts_per_turn, "start_deg": $elevation_start_deg,
    "min_deg": $elevation_min_deg, "max_deg": $elevation_max_deg,
    "max_speed_deg_s": $elevation_speed, "max_acceleration_deg_s2": $elevation_acceleration,
    "modes": [$elevation_modes]
  },
  "pointings": [$pointings]
}
END
)

# Prints the example with a 10 kHz controller, and the one pointing $2, which it moves to from 251.3,
# 39.7. Each axis has a mode at each of the frequencies in $1. Any other arguments are settings.
many_modes() (
  modes=
  for hz in $1; do modes="$modes${modes:+, }$(mode "$hz" 0.02 0.1)"; done
  star=$2
  shift 2

  telescope tick_hz=10000 counts_per_turn=360000000 \
    azimuth_start_deg=251.3 elevation_start_deg=39.7 \
    azimuth_modes="$modes" elevation_modes="$modes" pointings="$star" "$@"
)

far_star=$(pointing star 288.9 61.4)
near_star=$(pointing star 252 40)
ten_modes='2.1 3.92 5.9 8.03 10.32 12.76 15.36 18.11 21.02 24.08'
eight_slow_modes='0.53 0.71 0.97 1.31 1.73 2.39 3.17 4.21'

expect_long_trace() {
  last_row=$(tail -n 1 out)
  case $last_row in
    19?????,-71100000,61400000,0.00*) ;;
    *) fail "expected the whole trace, but its last row is '$last_row'" ;;
  esac
}

expect_33_shapers() {
  [ "$(wc -l < out)" -eq 34 ] || fail "expected a heading and 33 shapers, but got: $(cat out)"
}

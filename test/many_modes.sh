#!/bin/sh
# Checks that the built program, $PROGRAM, is still quick when a shaper has thousands of copies.
# There's no frequency error, since the work of covering a band would hide that of the copies.
set -eu
. "$(dirname "$0")/helpers"

expect_many_copies() {
  copies=$("$PROGRAM" shapers "$1" | grep -c "^$2 ")
  [ "$copies" -gt 30000 ] || fail "expected $2 to have over 30,000 copies, but it has $copies"
}

# Each run is compared with one that's as long, and has few copies. It takes tens of times longer
# if every copy is visited at every tick.
many_modes "$ten_modes" "$far_star" frequency_error_percent=0 > long.json
expect_many_copies long.json ZVDD-10
within "$(thrice_the_time_of trace long.json 1 --shaper none)" trace long.json 1 --shaper ZVDD-10
expect_long_trace

# Modes at the same frequency share their delays.
many_modes '1.2 1.2 1.2 1.2 1.2 1.2 1.2 1.2' "$near_star" frequency_error_percent=0 > alike.json
many_modes "$eight_slow_modes" "$near_star" frequency_error_percent=0 > slow.json
expect_many_copies slow.json ZVDD-8
within "$(thrice_the_time_of plan alike.json --all)" plan slow.json --all
expect_33_shapers

# Rounding them to steps is quick too, and each of the 41 shapers on each axis still makes one move.
many_modes "$ten_modes" "$far_star" frequency_error_percent=0 weight_steps=999983 > steps.json
within "$(thrice_the_time_of shapers long.json)" shapers steps.json
awk -F '[ /]+' 'NR > 1 { sum[$1 " " $2] += $4 }
  END { for (key in sum) { count++; if (sum[key] != 999983) exit 1 } exit count != 82 }' out ||
  fail "expected 41 shapers on each axis, whose steps add up to 999,983"
within "$(thrice_the_time_of trace long.json 1 --shaper none)" trace steps.json 1 --shaper ZVDD-10
expect_long_trace

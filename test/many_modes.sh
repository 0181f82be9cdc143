#!/bin/sh
# Checks that the built program, $PROGRAM, is still quick when a shaper has thousands of copies.
# There's no frequency error, since the work of covering a band would hide that of the copies.
set -eu
. "$(dirname "$0")/helpers"

expect_many_copies() {
  copies=$("$PROGRAM" shapers "$1" | grep -c "^$2 ")
  [ "$copies" -gt 30000 ] || fail "expected $2 to have over 30,000 copies, but it has $copies"
}

# Each run is compared with one that's as long, and has few copies. It takes tens of times longer
# if every copy is visited at every tick.
many_modes 288.9 61.4 "$ten_modes" 0 > long.json
expect_many_copies long.json ZVDD-10
within "$(thrice_the_time_of trace long.json 1 --shaper none)" trace long.json 1 --shaper ZVDD-10
expect_long_trace

# Modes at the same frequency share their delays.
many_modes 252 40 '1.2 1.2 1.2 1.2 1.2 1.2 1.2 1.2' 0 > alike.json
many_modes 252 40 "$eight_slow_modes" 0 > slow.json
expect_many_copies slow.json ZVDD-8
within "$(thrice_the_time_of plan alike.json --all)" plan slow.json --all
expect_33_shapers

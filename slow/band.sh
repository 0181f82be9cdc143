#!/bin/sh
# Checks that covering the frequency band stays practical. $PROGRAM is what `stet build` makes, and
# this writes its files in the current folder. The limits leave room for a processor that has AVX2
# and not AVX-512.
set -eu
. "$(dirname "$0")/../test/helpers"

# Prints the example's telescope, with $1 pointings all over the sky that are exposed for $2 seconds.
all_over_the_sky() {
  stars=$(
    awk -v count="$1" 'BEGIN {
      for (n = 1; n <= count; n++) printf "%.1f %.1f\n", n * n * 137.5 % 360, 20 + n * n * 41.3 % 65
    }' | while read -r azimuth elevation; do
      echo "$(pointing star "$azimuth" "$elevation" "$2"),"
    done
  )

  telescope pointings="${stars%,}"
}

all_over_the_sky 300 0 > night.json
within 600 plan night.json
[ "$(wc -l < out)" -eq 301 ] || fail "expected a heading and 300 moves"

all_over_the_sky 300 60 > exposed.json
within 900 plan exposed.json
[ "$(wc -l < out)" -eq 301 ] || fail "expected a heading and 300 moves"

all_over_the_sky 200 60 > exposures.json
within 700 night exposures.json
[ "$(wc -l < out)" -eq 212 ] || fail "expected 200 moves and 9 shapers"

many_modes "$ten_modes" "$far_star" > long.json
within 30 trace long.json 1 --shaper ZVDD-10
expect_long_trace

many_modes "$eight_slow_modes" "$near_star" > slow.json
within 120 plan slow.json --all
expect_33_shapers

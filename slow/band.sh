#!/bin/sh
# Checks that covering the frequency band stays practical. $PROGRAM is what `stet build` makes, and
# this writes its files in the current folder. The limits leave room for a processor that has AVX2
# and not AVX-512.
set -eu
top=$(dirname "$0")/..
. "$top/test/helpers"

# The example's telescope, with 300 pointings all over the sky.
{
  sed '/"pointings"/q' "$top/examples/night.json"
  awk 'BEGIN {
    for (n = 1; n <= 300; n++) {
      printf "{\"name\": \"star\", \"azimuth_deg\": %.1f, \"elevation_deg\": %.1f}%s\n",
        n * n * 137.5 % 360, 20 + n * n * 41.3 % 65, n < 300 ? "," : "]}"
    }
  }'
} > night.json
within 600 plan night.json
[ "$(wc -l < out)" -eq 301 ] || fail "expected a heading and 300 moves"

# The same, with exposures of a minute.
sed -e '/"star"/s/}/, "exposure_s": 60}/' night.json > exposed.json
within 900 plan exposed.json
[ "$(wc -l < out)" -eq 301 ] || fail "expected a heading and 300 moves"

# The first 200 of those.
awk '/"star"/ && ++count == 200 { sub(/,$/, "]}"); print; exit } { print }' exposed.json \
  > exposures.json
within 700 night exposures.json
[ "$(wc -l < out)" -eq 212 ] || fail "expected 200 moves and 9 shapers"

many_modes 288.9 61.4 "$ten_modes" 5 > long.json
within 30 trace long.json 1 --shaper ZVDD-10
expect_long_trace

many_modes 252 40 "$eight_slow_modes" 5 > slow.json
within 120 plan slow.json --all
expect_33_shapers

#!/bin/sh
# Checks that in the built program, $PROGRAM, a tick costs no more once the ringing has died away.
set -eu
. "$(dirname "$0")/helpers"

# Prints the example with a wait of over three hours. Every mode has a damping of $1, and its
# frequency may be wrong by $2 percent.
long_wait() {
  telescope tick_hz=100 max_settle_s=12000 frequency_error_percent="$2" \
    azimuth_modes="$(mode 2.1 "$1" 0.7), $(mode 5.6 "$1" 0.2)" \
    elevation_modes="$(mode 3.3 "$1" 0.6), $(mode 7.9 "$1" 0.25)" \
    pointings="$(pointing Altair 204.6 58.1)"
}

# The ringing is gone within minutes.
long_wait 0.1 5 > quiet.json

# With no frequency error, an undamped telescope is the same work, but it never goes quiet. The quiet
# one takes tens of times longer if its springs decay into subnormal floats.
long_wait 0.1 0 > exact.json
long_wait 0 0 > ringing.json
limit=$(thrice_the_time_of plan ringing.json)
within "$limit" plan exact.json

# Covering this band is about four times the work.
within $((4 * limit)) plan quiet.json
expect_text out '1  Altair    204.6000  +24.6000    58.1000  EI-1       14.960   14.880'

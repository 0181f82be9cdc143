#!/bin/sh
# Tests the output and exit codes of the built program, $PROGRAM. It runs in an empty folder.
set -eu
. "$(dirname "$0")/helpers"

# README.md shows all of the file $2, between the command $1 and the next paragraph.
expect_shown() {
  awk -v command="    \$ tmp/main $1" '
    /^[^ ]/ { shown = 0 } shown { print substr($0, 5) } $0 == command { shown = 1 }
  ' "$top/README.md" > shown
  [ "$(cat shown)" = "$(cat "$2")" ] || fail "README.md doesn't show $1 as: $(cat "$2")"
}

top=$(dirname "$0")/..
example=$top/examples/night.json

expect_exit 0 plan "$example"
expect_text out '4  Vega           -71.1000  -322.4000    61.4000  EI-1      163.875  163.798  long way'
expect_shown 'plan examples/night.json' out

expect_exit 0 night "$example"
expect_shown 'night examples/night.json' out

expect_exit 0 shapers "$top/examples/steps.json"
head -n 7 out > first_rows
expect_shown 'shapers examples/steps.json | head -n 7' first_rows

expect_exit 0 plan "$top/examples/steps.json"
expect_shown 'plan examples/steps.json' out

expect_exit 0 plan "$top/examples/steps.json" --all
expect_text out 'EI-1        0.875    1.984'

expect_exit 2 plan missing
expect_text err 'no such file or folder'

expect_exit 0 --help
expect_text out usage

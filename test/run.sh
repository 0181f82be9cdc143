#!/bin/sh
# Tests the output and exit codes of the built program, $PROGRAM. It runs in an empty folder.
set -eu

# Runs a command, saves what it prints in the files out and err, and checks its exit code.
expect_exit() {
  expected_code=$1
  shift
  code=0
  "$@" > out 2> err || code=$?
  if [ "$code" != "$expected_code" ]; then
    echo "$*: expected exit code $expected_code, but got $code: $(cat err)"
    exit 1
  fi
}

expect_text() {
  grep -qF -- "$2" "$1" || { echo "expected '$2' in $1, but got: $(cat "$1")"; exit 1; }
}

example=$(dirname "$0")/../examples/night.json

expect_exit 0 "$PROGRAM" plan "$example"
expect_text out '4  Vega           -71.1000  -322.4000    61.4000  EI-1      163.875  163.798  long way'

# README.md shows the whole output, between the command and the next paragraph.
expect_exit 0 "$PROGRAM" night "$example"
awk '/^[^ ]/ { shown = 0 } shown { print substr($0, 5) } /\$ tmp\/main night/ { shown = 1 }' \
  "$(dirname "$0")/../README.md" > shown
[ "$(cat shown)" = "$(cat out)" ] || { echo "README.md doesn't show this night: $(cat out)"; exit 1; }

expect_exit 2 "$PROGRAM" plan missing
expect_text err 'no such file or folder'

expect_exit 0 "$PROGRAM" --help
expect_text out usage

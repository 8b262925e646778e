#!/bin/sh
# Builds copies of the program that each have a fault in model.c, and checks that the fault stops
# the run before it becomes an answer. It runs in an empty folder.
set -eu
. "$(dirname "$0")/helpers.sh"

project=$(dirname "$0")/..
cp -R "$project/package.stet" "$project/src" .

# Builds the copy with this sed command applied to model.c.
build_with_fault() {
  sed "$1" "$project/src/model.c" > src/model.c
  if cmp -s "$project/src/model.c" src/model.c; then
    fail "model.c has changed, and this no longer puts a fault in it: $1"
  fi
  stet build > log 2>&1 || fail "$(cat log)"
}

# Takes the steps, the text to find in the panic, and all that should be printed before it.
expect_panic() {
  printf '%b' "$1" > steps
  expect_exit 101 tmp/main < steps
  expect_text err "$2"
  printf '%b' "$3" | diff - out
}

sound='A: calibrated: air 10.500 mV, oxygen 50.239 mV, expected 50.239 mV\n'

# The model hands over every output, whatever the cell is rated for.
build_with_fault '/return fail_with_OutOfRange/d'
guard='Ensures at src/model.stet'
expect_panic 'cell A --rated-min 10.501\ncalibrate A\n' "$guard" ''
expect_panic 'cell A --rated-max 50.238\ncalibrate A\n' "$guard" ''
expect_panic 'cell A\ncalibrate A\nread A 10\n' "$guard" "$sound"
expect_panic 'cell A\ncalibrate A\nread A 3000\n' "$guard" "$sound"

standing="standing isn't the one last written"

# The model withdraws no calibration and sets no flag, so a worn cell would go on giving readings.
build_with_fault 's/self->standing = (Standing){.kind = Standing_[fu].*};//'
limited='A: CURRENT-LIMITED: air 10.500 mV, oxygen 40.000 mV, expected 50.239 mV\n'
expect_panic 'cell A\ncalibrate A\nlimit A 40\ncalibrate A\nread A 500\n' "$standing" "$sound$limited"

# The model forgets the pot that a cell failed in.
build_with_fault 's/, \.flagged = failed_pot//'
limited='A: CURRENT-LIMITED: air 10.500 mV, oxygen 50.239 mV, expected 50.239 mV, pot 70.000 mV at 1600 mbar, expected 79.351 mV\n'
expect_panic 'cell A --limit 70\ncalibrate A --pot 1600\nstatus A\n' "$standing" "$limited"

# The model starts each cell with a calibration that nobody wrote.
build_with_fault 's/\.standing = {.*}/.standing = {.kind = Standing_calibrated, .calibrated = {{1}, {5}, 1013}}/'
expect_panic 'cell A\nread A 500\n' "$standing" ''
expect_panic 'cell A\nstatus A\n' "$standing" ''

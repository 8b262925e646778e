#!/bin/sh
# Tests the output and exit codes of the built program, $PROGRAM. It runs in an empty folder.
set -eu
. "$(dirname "$0")/helpers.sh"

passed='A: calibrated: air 10.500 mV, oxygen 50.239 mV, expected 50.239 mV'

printf 'cell A\ncalibrate A\nread A 1300\n' > sound
expect_exit 0 "$PROGRAM" sound
expect_text out 'A: at least 1299 mbar (64.472 mV), unchecked above 1013 mbar'

printf 'cell A --limit 40\ncalibrate A\nread A 1300\n' > worn
expect_exit 1 "$PROGRAM" < worn
expect_text out 'A: reading rejected: flagged as current-limited'

# A mistake ends the run of a FILE, but not that of the same file on standard input.
printf 'cell A\ncalibrate A\nage A 900d\nread A 700\n' > mistaken
expect_exit 2 "$PROGRAM" mistaken
expect_text err 'line 3'
echo "$passed" | diff - out

expect_exit 2 "$PROGRAM" < mistaken
expect_text out 'A: 699 mbar (34.716 mV)'

if [ -w /dev/full ]; then
  expect_exit 3 sh -c '"$PROGRAM" mistaken > /dev/full'
  expect_text err 'output was lost'

  expect_exit 3 sh -c '"$PROGRAM" worn > /dev/full'
  expect_text err 'output was lost'

  expect_exit 3 sh -c '"$PROGRAM" --help > /dev/full'
  expect_text err 'output was lost'
fi

expect_exit 2 "$PROGRAM" missing
expect_text err 'no such file or folder'

expect_exit 0 "$PROGRAM" --help
expect_text out usage

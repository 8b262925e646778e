#!/bin/sh
# Changes a FILE while the built program, $PROGRAM, is running it. It runs in an empty folder.
set -eu
. "$(dirname "$0")/helpers.sh"

passed='A: calibrated: air 10.500 mV, oxygen 50.239 mV, expected 50.239 mV'
awk 'BEGIN { print "cell A\ncalibrate A"; for (i = 0; i < 50000; i++) print "read A 700" }' > original
awk 'BEGIN { for (i = 0; i < 50000; i++) print "A: 699 mbar (34.716 mV)" }' > readings
mkfifo answers

# Takes the exit code and the message to expect, and then the command that makes the change. The
# answers are held up after the first, as by a pager, so the run can't have ended by then.
expect_after_change() {
  echo "changing the file by: $3"
  cp original steps
  touch -r original steps
  "$PROGRAM" steps > answers 2> messages &
  exec 3< answers
  read -r first <&3
  sh -c "$3"
  cat <&3 > rest
  expect_exit "$1" wait $!
  expect_equal "$(cat messages)" "$2"
  expect_equal "$first" "$passed"
  cmp readings rest
}

changed='o2cell: "steps": it has changed since it was read'
expect_after_change 2 "$changed" 'echo "status A" >> steps'
expect_after_change 2 "$changed" '{ echo "#"; cat original; } > steps'
expect_after_change 2 "$changed" ': > steps'
expect_after_change 2 "$changed" 'sed s/700/800/ original > steps; touch -r original steps'
expect_after_change 2 "$changed" 'echo "status A" > steps; cat original > steps'

expect_after_change 0 '' 'rm steps'
expect_after_change 0 '' 'echo "status A" > other; mv other steps'

# If a mistake ends the run, the change is reported too, since the line's number may have moved.
echo 'status B' >> original
expect_after_change 2 "o2cell: line 50003: there's no cell named B
$changed" 'echo "status A" >> steps'

# A pipe is answered as each line arrives, and its first mistake ends the run while it's still open.
mkfifo pipe
"$PROGRAM" pipe > answers 2> messages &
exec 3< answers 4> pipe
printf 'cell A\ncalibrate A\n' >&4
read -r first <&3
expect_equal "$first" "$passed"
printf 'age A 900d\nread A 700\n' >&4
expect_exit 2 wait $!
expect_equal "$(cat <&3)" ''

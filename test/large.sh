#!/bin/sh
# Runs four long sessions through the built program, $PROGRAM: of readings, of the pot, of restoring
# and of bad outputs. Then it runs two short ones with the largest values that the program takes.
set -eu
. "$(dirname "$0")/helpers.sh"

# Takes how many of the answers should match, and the pattern.
expect_answers() {
  count=$(grep -c -- "$2" out || true)
  [ "$count" = "$1" ] || fail "expected $1 answers that match '$2', but got $count"
}

# Each of 20,000 cells is calibrated and read ten times. Every other one is current-limited.
awk 'BEGIN {
  for (i = 0; i < 20000; i++) print "cell c" i " --limit " (i % 2 ? 40 : 150) "\ncalibrate c" i
  for (i = 0; i < 200000; i++) print "read c" (i % 20000) " 1300"
}' > steps
expect_exit 1 "$PROGRAM" steps
expect_answers 100000 '[02468]: at least 1299 mbar (64.472 mV), unchecked above 1013 mbar$'
expect_answers 100000 '[13579]: reading rejected: flagged as current-limited$'

# Each of 20,000 cells goes into the pot, and then has a plain check. Every other one fails the pot.
awk 'BEGIN {
  for (i = 0; i < 20000; i++) {
    print "cell c" i " --limit " (i % 2 ? 70 : 150) "\ncalibrate c" i " --pot 1600"
    print "read c" i " 1300\ncalibrate c" i
  }
}' > steps
expect_exit 1 "$PROGRAM" steps
expect_answers 10000 '[02468]: 1299 mbar (64.472 mV)$'
expect_answers 10000 '[13579]: calibration refused: needs a pot of at least 1600 mbar$'

# Each of 20,000 cells passes, has a check refused and is restored. Every other one is flagged first.
awk 'BEGIN {
  for (i = 0; i < 20000; i++) {
    print "cell c" i "\ncalibrate c" i " --pot 1600"
    if (i % 2) print "limit c" i " 40\ncalibrate c" i "\nlimit c" i " 150"
    print "calibrate c" i " --pot 16000\nrestore c" i "\nread c" i " 1300"
  }
}' > steps
expect_exit 1 "$PROGRAM" steps
expect_answers 10000 '[02468]: 1299 mbar (64.472 mV)$'
expect_answers 10000 '[13579]: restore refused: flagged as current-limited$'
expect_answers 10000 '[13579]: reading rejected: flagged as current-limited$'

# Each of 20,000 cells gives a bad output and is cured. Every other one then passes again.
awk 'BEGIN {
  for (i = 0; i < 20000; i++) {
    print "cell c" i "\ncalibrate c" i "\nlimit c" i " 0.5\ncalibrate c" i "\nlimit c" i " 150"
    if (i % 2) print "calibrate c" i
    print "calibrate c" i " --pot 16000\nrestore c" i "\nread c" i " 700"
  }
}' > steps
expect_exit 1 "$PROGRAM" steps
expect_answers 10000 '[02468]: restore refused: bad output since its last pass$'
expect_answers 10000 '[02468]: reading rejected: not calibrated$'
expect_answers 10000 '[13579]: 699 mbar (34.716 mV)$'

# The largest ambient pressure, margin, gas and number of days.
expect_exit 0 "$PROGRAM" --ambient 100000 --margin 50 --valid 100000 <<END
cell A --air 2 --limit 1000 --rated-max 1000 --drift 100 --wear 1000
calibrate A
read A 100000
age A 100000
status A
age A 1
status A
END
diff - out <<END
A: calibrated: air 197.433 mV, oxygen 944.657 mV, expected 944.655 mV
A: at least 99999 mbar (944.657 mV), unchecked above 100000 mbar
A: 100,000 days old, drift 100%, limit 0.000 mV, calibrated at 197.433 mV in air and 944.657 mV in oxygen
A: 100,001 days old, drift 100%, limit 0.000 mV, calibration expired
END

# The highest pot.
expect_exit 1 "$PROGRAM" --ambient 99999 <<END
cell A --air 2 --limit 1000 --rated-max 1000
calibrate A --pot 100000
read A 100000
limit A 897.42
calibrate A --pot 100000
status A
END
diff - out <<END
A: calibrated: air 197.431 mV, oxygen 944.647 mV, expected 944.645 mV, pot 944.657 mV at 100000 mbar, expected 944.655 mV
A: at least 99999 mbar (944.657 mV), unchecked above 100000 mbar
A: CURRENT-LIMITED: air 197.431 mV, oxygen 897.420 mV, expected 944.645 mV, pot 897.420 mV at 100000 mbar, expected 944.655 mV
A: 0 days old, drift 0%, limit 897.420 mV, flagged as current-limited at 100000 mbar
END

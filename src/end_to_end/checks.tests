// Checking a cell at ambient pressure: passing, being flagged and being refused.
import server/scenarios { CommandResult }
import ../main { limited, run_steps, sound }

with scenarios

test "each cell has its own standing" {
  input = """
    cell A
    cell B --limit 40
    cell C
    calibrate A
    calibrate B
    read B 500
    read C 500
    read A 500
    """
  stdout = """
    A: {sound}
    B: {limited}
    B: reading rejected: flagged as current-limited
    C: reading rejected: not calibrated
    A: 499 mbar (24.797 mV)

    """
  expect run_steps(input) == CommandResult { exit_code: 1, stdout }
}

test "a cell that wears out is flagged at its next calibration" {
  input = """
    cell A
    status A
    calibrate A
    age A 1
    status A
    age A 899
    calibrate A
    read A 212
    status A
    limit A 100
    read A 212
    calibrate A
    read A 212
    """
  stdout = """
    A: 0 days old, drift 0%, limit 150.000 mV, not calibrated
    A: {sound}
    A: 1 day old, drift 0.01%, limit 149.875 mV, calibrated at 10.500 mV in air and 50.239 mV in oxygen
    A: CURRENT-LIMITED: air 9.555 mV, oxygen 37.500 mV, expected 45.717 mV
    A: reading rejected: flagged as current-limited
    A: 900 days old, drift 9%, limit 37.500 mV, flagged as current-limited
    A: reading rejected: flagged as current-limited
    A: calibrated: air 9.555 mV, oxygen 45.717 mV, expected 45.717 mV
    A: 211 mbar (9.567 mV)

    """
  expect run_steps(input) == CommandResult { exit_code: 1, stdout }
}

test "the margin and the ambient pressure can be set" {
  worn = "cell A --limit 49\ncalibrate A\n"
  expect run_steps(worn, options: "--margin 2.47").exit_code == 0
  expect run_steps(worn, options: "--margin 2.46").exit_code == 1
  expect run_steps("cell A\ncalibrate A\nread A 700\n", options: "--ambient 800").stdout
    == "A: calibrated: air 8.292 mV, oxygen 39.675 mV, expected 39.674 mV\n"
      + "A: 699 mbar (34.716 mV)\n"
}

test "an output that's out of range or missing is refused, and the run goes on" {
  input = """
    cell A --rated-max 50
    cell B --rated-min 0 --air 0
    cell C
    calibrate A
    calibrate B
    calibrate C
    read C 2700
    """
  stdout = """
    A: calibration refused: 50.239 mV is outside the rated 1.000 to 50.000 mV
    B: calibration refused: no output in air
    C: {sound}
    C: reading rejected: 133.905 mV is outside the rated 1.000 to 130.000 mV

    """
  expect run_steps(input) == CommandResult { exit_code: 1, stdout }
}

test "a cell is flagged a microvolt past the margin, and one that passes reads true" {
  input = """
    cell A --limit 47.728
    cell B --limit 47.727
    calibrate A
    calibrate B
    limit A 150
    read A 700
    read B 700
    """
  stdout = """
    A: calibrated: air 10.500 mV, oxygen 47.728 mV, expected 50.239 mV
    B: CURRENT-LIMITED: air 10.500 mV, oxygen 47.727 mV, expected 50.239 mV
    A: 699 mbar (34.716 mV)
    B: reading rejected: flagged as current-limited

    """
  expect run_steps(input) == CommandResult { exit_code: 1, stdout }
}

test "--margin 0 flags a sound cell whose output was cut to just under its line" {
  input = """
    cell A
    cell B --air 10.45
    calibrate A
    calibrate B
    read B 700
    """
  stdout = """
    A: CURRENT-LIMITED: air 10.500 mV, oxygen 50.239 mV, expected 50.239 mV
    B: calibrated: air 10.450 mV, oxygen 50.000 mV, expected 50.000 mV
    B: 699 mbar (34.550 mV)

    """
  expect run_steps(input, options: "--margin 0") == CommandResult { exit_code: 1, stdout }
}

test "a reading is rejected just past either end of the rated range" {
  input = """
    cell A
    calibrate A
    read A 20
    read A 21
    read A 2621
    read A 2622
    read A 700
    """
  stdout = """
    A: {sound}
    A: reading rejected: 0.991 mV is outside the rated 1.000 to 130.000 mV
    A: 20 mbar (1.041 mV)
    A: at least 2620 mbar (129.987 mV), unchecked above 1013 mbar
    A: reading rejected: 130.036 mV is outside the rated 1.000 to 130.000 mV
    A: 699 mbar (34.716 mV)

    """
  expect run_steps(input) == CommandResult { exit_code: 1, stdout }
}

test "a flagged cell passes with no cure once its line has drifted down far enough" {
  input = """
    cell A --wear 0 --limit 45 --drift 0.1
    calibrate A
    age A 60
    read A 700
    calibrate A
    read A 700
    read A 1300
    """
  stdout = """
    A: CURRENT-LIMITED: air 10.500 mV, oxygen 45.000 mV, expected 50.239 mV
    A: reading rejected: flagged as current-limited
    A: calibrated: air 9.870 mV, oxygen 45.000 mV, expected 47.224 mV
    A: 699 mbar (32.633 mV)
    A: at least 965 mbar (45.000 mV), unchecked above 1013 mbar

    """
  expect run_steps(input) == CommandResult { exit_code: 1, stdout }
}

// Checking a cell at ambient pressure: passing, being flagged and being refused.
import server/scenarios { CommandResult }
import ../main { limited, run_steps, sound }

with scenarios

test "each cell has its own standing" {
  input = """
    cell A
    cell B --limit 40
    cell C
    calibrate A
    calibrate B
    read B 500
    read C 500
    read A 500
    """
  stdout = """
    A: {sound}
    B: {limited}
    B: reading rejected: flagged as current-limited
    C: reading rejected: not calibrated
    A: 499 mbar (24.797 mV)

    """
  expect run_steps(input) == CommandResult { exit_code: 1, stdout }
}

test "a cell that wears out is flagged at its next calibration" {
  input = """
    cell A
    status A
    calibrate A
    age A 1
    status A
    age A 899
    calibrate A
    read A 212
    status A
    limit A 100
    read A 212
    calibrate A
    read A 212
    """
  stdout = """
    A: 0 days old, drift 0%, limit 150.000 mV, not calibrated
    A: {sound}
    A: 1 day old, drift 0.01%, limit 149.875 mV, calibrated at 10.500 mV in air and 50.239 mV in oxygen
    A: CURRENT-LIMITED: air 9.555 mV, oxygen 37.500 mV, expected 45.717 mV
    A: reading rejected: flagged as current-limited
    A: 900 days old, drift 9%, limit 37.500 mV, flagged as current-limited
    A: reading rejected: flagged as current-limited
    A: calibrated: air 9.555 mV, oxygen 45.717 mV, expected 45.717 mV
    A: 211 mbar (9.567 mV)

    """
  expect run_steps(input) == CommandResult { exit_code: 1, stdout }
}

test "the margin and the ambient pressure can be set" {
  worn = "cell A --limit 49\ncalibrate A\n"
  expect run_steps(worn, options: "--margin 2.47").exit_code == 0
  expect run_steps(worn, options: "--margin 2.46").exit_code == 1
  expect run_steps("cell A\ncalibrate A\nread A 700\n", options: "--ambient 800").stdout
    == "A: calibrated: air 8.292 mV, oxygen 39.675 mV, expected 39.674 mV\n"
      + "A: 699 mbar (34.716 mV)\n"
}

test "an output that's out of range or missing is refused, and the run goes on" {
  input = """
    cell A --rated-max 50
    cell B --rated-min 0 --air 0
    cell C
    calibrate A
    calibrate B
    calibrate C
    read C 2700
    """
  stdout = """
    A: calibration refused: 50.239 mV is outside the rated 1.000 to 50.000 mV
    B: calibration refused: no output in air
    C: {sound}
    C: reading rejected: 133.905 mV is outside the rated 1.000 to 130.000 mV

    """
  expect run_steps(input) == CommandResult { exit_code: 1, stdout }
}

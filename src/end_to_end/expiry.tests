// When a calibration expires. pot.tests and restore.tests have expiry after those steps.
import server/scenarios { CommandResult }
import ../main { calibrate_a, help_for, run_file, run_steps, sound }

with scenarios

test "an old calibration gives no reading, and a flag outlasts it" {
  input = """
    cell A
    calibrate A
    age A 1000
    read A 1300
    calibrate A
    age A 1000
    read A 1300
    status A
    """
  stdout = """
    A: {sound}
    A: reading rejected: calibration expired
    A: CURRENT-LIMITED: air 9.450 mV, oxygen 25.000 mV, expected 45.215 mV
    A: reading rejected: flagged as current-limited
    A: 2,000 days old, drift 20%, limit 0.000 mV, flagged as current-limited

    """
  expect run_steps(input) == CommandResult { exit_code: 1, stdout }
}

test "a calibration lasts for 30 of its own cell's days, from when it passed" {
  input = """
    cell A
    cell B
    age A 100
    calibrate A
    calibrate B
    age A 20
    age A 10
    read A 700
    age A 1
    read A 700
    read A 5000
    status A
    read B 700
    calibrate A
    age A 30
    read A 700
    """
  stdout = """
    A: calibrated: air 10.395 mV, oxygen 49.736 mV, expected 49.736 mV
    B: {sound}
    A: 697 mbar (34.264 mV)
    A: reading rejected: calibration expired
    A: reading rejected: calibration expired
    A: 131 days old, drift 1.31%, limit 133.625 mV, calibration expired
    B: 699 mbar (34.716 mV)
    A: calibrated: air 10.362 mV, oxygen 49.581 mV, expected 49.578 mV
    A: 697 mbar (34.157 mV)

    """
  expect run_steps(input) == CommandResult { exit_code: 1, stdout }
}

test "with --valid 0, one day expires a calibration, and status alone exits with 0" {
  input = "cell A\ncalibrate A\nage A 0\nread A 700\nage A 1\nstatus A\n"
  stdout = """
    A: {sound}
    A: 699 mbar (34.716 mV)
    A: 1 day old, drift 0.01%, limit 149.875 mV, calibration expired

    """
  expect run_steps(input, options: "--valid 0") == CommandResult { stdout }
}

test "a cell that has no calibration, or had it withdrawn, doesn't expire" {
  input = """
    cell A
    cell B
    calibrate A
    age A 8
    age B 8
    read B 700
    limit A 0.5
    read A 700
    calibrate A
    read A 700
    status A
    """
  stdout = """
    A: {sound}
    B: reading rejected: not calibrated
    A: reading rejected: calibration expired
    A: calibration refused: 0.500 mV is outside the rated 1.000 to 130.000 mV
    A: reading rejected: not calibrated
    A: 8 days old, drift 0.08%, limit 0.500 mV, not calibrated

    """
  expect run_steps(input, options: "--valid 7") == CommandResult { exit_code: 1, stdout }
}

test "--valid takes only a whole number from 0 to 100,000, as the help says" {
  for days in ["-1", "100001", "1.5", "30d", "1e3", "month", "18446744073709551646"] {
    result = run_file(calibrate_a, options: "--valid {days}")
    expect result is CommandResult { exit_code: 2, stdout: "", .. }
    expect result.stderr.contains("--valid")
  }

  expect help_for("--valid DAYS").ends_with("(0 to 100000) (30 by default)")
}

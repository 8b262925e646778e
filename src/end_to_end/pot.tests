// Checking a cell in the pressure pot, by `calibrate --pot`.
import server/scenarios { CommandResult }
import ../main { limited, pot_too_high, run_steps, sound }

with scenarios

test "a pass in the pot moves the mark, until a plain calibration replaces it" {
  input = """
    cell A
    calibrate A --pot 1600
    read A 1300
    read A 1439
    read A 1440
    status A
    calibrate A
    read A 1300
    status A
    """
  stdout = """
    A: {sound}, pot 79.351 mV at 1600 mbar, expected 79.351 mV
    A: 1299 mbar (64.472 mV)
    A: 1438 mbar (71.366 mV)
    A: at least 1439 mbar (71.416 mV), unchecked above 1600 mbar
    A: 0 days old, drift 0%, limit 150.000 mV, calibrated at 10.500 mV in air and 50.239 mV in oxygen, checked to 1600 mbar
    A: {sound}
    A: at least 1299 mbar (64.472 mV), unchecked above 1013 mbar
    A: 0 days old, drift 0%, limit 150.000 mV, calibrated at 10.500 mV in air and 50.239 mV in oxygen

    """
  expect run_steps(input) == CommandResult { stdout }
}

test "a cell fails in the pot a microvolt past the margin, and the mark goes by its output" {
  input = """
    cell A --limit 75.384
    cell B --limit 75.383
    calibrate A --pot 1600
    calibrate B --pot 1600
    read A 1367
    read A 1369
    read A 2000
    read B 700
    """
  stdout = """
    A: {sound}, pot 75.384 mV at 1600 mbar, expected 79.351 mV
    B: CURRENT-LIMITED: air 10.500 mV, oxygen 50.239 mV, expected 50.239 mV, pot 75.383 mV at 1600 mbar, expected 79.351 mV
    A: 1366 mbar (67.795 mV)
    A: at least 1368 mbar (67.894 mV), unchecked above 1600 mbar
    A: at least 1519 mbar (75.384 mV), unchecked above 1600 mbar
    B: reading rejected: flagged as current-limited

    """
  expect run_steps(input) == CommandResult { exit_code: 1, stdout }
}

test "a cell that fails at ambient pressure stays out of the pot, and any pass clears it" {
  input = """
    cell A --limit 40
    calibrate A --pot 1600
    status A
    limit A 120
    calibrate A --pot 3000
    read A 700
    calibrate A
    calibrate A --pot 16000
    read A 700
    """
  stdout = """
    A: {limited}
    A: 0 days old, drift 0%, limit 40.000 mV, flagged as current-limited
    A: calibration refused: the pot would give 148.783 mV, above the rated 130.000 mV
    A: reading rejected: flagged as current-limited
    A: {sound}
    A: {pot_too_high}
    A: reading rejected: not calibrated

    """
  expect run_steps(input) == CommandResult { exit_code: 1, stdout }
}

test "a worn cell that passes at ambient pressure fails in the pot, and then needs that pot" {
  input = """
    cell A
    age A 700
    calibrate A
    calibrate A --pot 1600
    read A 700
    calibrate A
    calibrate A --pot 1599
    age A 40
    status A
    """
  stdout = """
    A: calibrated: air 9.765 mV, oxygen 46.722 mV, expected 46.722 mV
    A: CURRENT-LIMITED: air 9.765 mV, oxygen 46.722 mV, expected 46.722 mV, pot 62.500 mV at 1600 mbar, expected 73.796 mV
    A: reading rejected: flagged as current-limited
    A: calibration refused: needs a pot of at least 1600 mbar
    A: calibration refused: needs a pot of at least 1600 mbar
    A: 740 days old, drift 7.4%, limit 57.500 mV, flagged as current-limited at 1600 mbar

    """
  expect run_steps(input) == CommandResult { exit_code: 1, stdout }
}

test "a flag keeps the highest pot that was failed, until the cell passes in one as high" {
  input = """
    cell A --limit 70
    calibrate A --pot 1600
    calibrate A --pot 2000
    limit A 40
    calibrate A --pot 2400
    status A
    limit A 150
    calibrate A --pot 1600
    calibrate A --pot 3000
    status A
    calibrate A --pot 2000
    read A 1600
    calibrate A
    """
  stdout = """
    A: CURRENT-LIMITED: air 10.500 mV, oxygen 50.239 mV, expected 50.239 mV, pot 70.000 mV at 1600 mbar, expected 79.351 mV
    A: CURRENT-LIMITED: air 10.500 mV, oxygen 50.239 mV, expected 50.239 mV, pot 70.000 mV at 2000 mbar, expected 99.189 mV
    A: {limited}
    A: 0 days old, drift 0%, limit 40.000 mV, flagged as current-limited at 2000 mbar
    A: calibration refused: needs a pot of at least 2000 mbar
    A: calibration refused: the pot would give 148.783 mV, above the rated 130.000 mV
    A: 0 days old, drift 0%, limit 150.000 mV, flagged as current-limited at 2000 mbar
    A: {sound}, pot 99.189 mV at 2000 mbar, expected 99.189 mV
    A: 1599 mbar (79.351 mV)
    A: {sound}

    """
  expect run_steps(input) == CommandResult { exit_code: 1, stdout }
}

// README.md gives these pots. Each limit is the least that passes its pot, or is well above it.
test "1600 mbar is unmarked from a pot of 1778, or 1872 if the cell only just passes" {
  (limit, pot, reading) = each<(Str, Int, Str)>(
    ("150", 1777, "at least 1599 mbar (79.351 mV), unchecked above 1777 mbar"),
    ("150", 1778, "1599 mbar (79.351 mV)"),
    ("88.152", 1871, "at least 1599 mbar (79.351 mV), unchecked above 1871 mbar"),
    ("88.199", 1872, "1599 mbar (79.351 mV)"),
  )

  result = run_steps("cell A --limit {limit}\ncalibrate A --pot {pot}\nread A 1600\n")
  expect result.exit_code == 0 and result.stdout.ends_with("\nA: {reading}\n")
}

test "a calibration with a pot expires as a whole" {
  input = """
    cell A
    calibrate A --pot 1600
    age A 7
    read A 1300
    read A 1700
    age A 1
    read A 1300
    status A
    """
  stdout = """
    A: calibrated: air 8.810 mV, oxygen 42.155 mV, expected 42.153 mV, pot 79.351 mV at 1600 mbar, expected 79.347 mV
    A: 1298 mbar (64.427 mV)
    A: at least 1698 mbar (84.251 mV), unchecked above 1600 mbar
    A: reading rejected: calibration expired
    A: 8 days old, drift 0.08%, limit 149.000 mV, calibration expired

    """
  expect run_steps(input, options: "--ambient 850 --valid 7")
    == CommandResult { exit_code: 1, stdout }
}

test "the pot isn't used if the line, as it's shown, is above the rated maximum" {
  input = """
    cell A --rated-max 79.342
    cell B --rated-max 79.343
    cell C --rated-max 79.351
    calibrate A --pot 1600
    calibrate B --pot 1600
    calibrate C --pot 1600
    status B
    """
  stdout = """
    A: calibration refused: the pot would give 79.343 mV, above the rated 79.342 mV
    B: calibration refused: 79.351 mV is outside the rated 1.000 to 79.343 mV
    C: calibrated: air 7.255 mV, oxygen 34.716 mV, expected 34.712 mV, pot 79.351 mV at 1600 mbar, expected 79.343 mV
    B: 0 days old, drift 0%, limit 150.000 mV, not calibrated

    """
  expect run_steps(input, options: "--ambient 700") == CommandResult { exit_code: 1, stdout }
}

test "a pot that isn't above the ambient pressure, or is above 100,000, changes nothing" {
  input = """
    cell A
    calibrate A --pot 1600
    calibrate A --pot 1013
    calibrate A --pot 100001
    read A 1300
    calibrate A --pot 1014
    """
  stdout = """
    A: {sound}, pot 79.351 mV at 1600 mbar, expected 79.351 mV
    A: 1299 mbar (64.472 mV)
    A: {sound}, pot 50.288 mV at 1014 mbar, expected 50.288 mV

    """
  stderr = """
    o2cell: line 3: --pot: has to be above the ambient pressure of 1013 mbar
    o2cell: line 4: --pot: has to be above the ambient pressure, and at most 100000

    """
  expect run_steps(input) == CommandResult { exit_code: 2, stdout, stderr }
}

test "any other --pot is a mistake that names it, and doesn't restart the count of days" {
  pot = each("", "0", "-1600", "1013", "1600.5", "1,600", "1e4", "high", "18446744073709553216")
  name = each("A", "unknown")
  input = "cell A\ncalibrate A\nage A 30\ncalibrate {name} --pot {pot}\nage A 1\nread A 700\n"
  result = run_steps(input)
  expect result.exit_code == 2 and result.stderr.starts_with("o2cell: line 4: --pot")
  expect result.stdout == "A: {sound}\nA: reading rejected: calibration expired\n"
}

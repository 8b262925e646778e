// Putting back a lost calibration, and each reason for refusing to.
import server/scenarios { CommandResult }
import ../main { limited, pot_too_high, run_steps, sound }

with scenarios

test "a calibration that's lost to a slip is restored, with its pot" {
  input = """
    cell A
    calibrate A --pot 1600
    calibrate A --pot 16000
    read A 1300
    restore A
    read A 1300
    read A 1440
    status A
    """
  stdout = """
    A: {sound}, pot 79.351 mV at 1600 mbar, expected 79.351 mV
    A: {pot_too_high}
    A: reading rejected: not calibrated
    A: restored: calibrated at 10.500 mV in air and 50.239 mV in oxygen, checked to 1600 mbar
    A: 1299 mbar (64.472 mV)
    A: at least 1439 mbar (71.416 mV), unchecked above 1600 mbar
    A: 0 days old, drift 0%, limit 150.000 mV, calibrated at 10.500 mV in air and 50.239 mV in oxygen, checked to 1600 mbar

    """
  expect run_steps(input) == CommandResult { exit_code: 1, stdout }
}

test "restore takes the last pass of the cell that it names, however many checks were refused since" {
  input = """
    cell A
    cell B
    calibrate A --pot 2000
    age A 20
    calibrate A
    calibrate B --pot 1600
    calibrate A --pot 16000
    calibrate A --pot 3000
    calibrate B --pot 16000
    restore A
    read A 1300
    read B 1300
    """
  stdout = """
    A: {sound}, pot 99.189 mV at 2000 mbar, expected 99.189 mV
    A: calibrated: air 10.479 mV, oxygen 50.138 mV, expected 50.138 mV
    B: {sound}, pot 79.351 mV at 1600 mbar, expected 79.351 mV
    A: calibration refused: the pot would give 791.925 mV, above the rated 130.000 mV
    A: calibration refused: the pot would give 148.485 mV, above the rated 130.000 mV
    B: {pot_too_high}
    A: restored: calibrated at 10.479 mV in air and 50.138 mV in oxygen
    A: at least 1299 mbar (64.343 mV), unchecked above 1013 mbar
    B: reading rejected: not calibrated

    """
  expect run_steps(input) == CommandResult { exit_code: 1, stdout }
}

test "a restored calibration expires on the day that it always would have" {
  input = """
    cell A --drift 0.1
    calibrate A
    age A 10
    calibrate A --pot 16000
    age A 20
    restore A
    read A 700
    status A
    age A 1
    read A 700
    restore A
    status A
    """
  stdout = """
    A: {sound}
    A: calibration refused: the pot would give 785.576 mV, above the rated 130.000 mV
    A: restored: calibrated at 10.500 mV in air and 50.239 mV in oxygen
    A: 678 mbar (33.674 mV)
    A: 30 days old, drift 3%, limit 146.250 mV, calibrated at 10.500 mV in air and 50.239 mV in oxygen
    A: reading rejected: calibration expired
    A: restore refused: nothing to restore
    A: 31 days old, drift 3.1%, limit 146.125 mV, calibration expired

    """
  expect run_steps(input) == CommandResult { exit_code: 1, stdout }
}

test "a calibration that would have expired isn't restored" {
  input = """
    cell A
    cell B
    calibrate A
    calibrate B
    age A 3
    calibrate A --pot 16000
    age A 5
    restore A
    status A
    read A 700
    age B 8
    calibrate B --pot 16000
    restore B
    """
  stdout = """
    A: {sound}
    B: {sound}
    A: calibration refused: the pot would give 793.209 mV, above the rated 130.000 mV
    A: restore refused: calibration expired
    A: 8 days old, drift 0.08%, limit 149.000 mV, not calibrated
    A: reading rejected: not calibrated
    B: calibration refused: the pot would give 792.831 mV, above the rated 130.000 mV
    B: restore refused: calibration expired

    """
  expect run_steps(input, options: "--valid 7") == CommandResult { exit_code: 1, stdout }
}

test "there's nothing to restore if a cell has never passed, or still has its calibration" {
  input = """
    cell A
    restore A
    calibrate A --pot 16000
    restore A
    read A 700
    calibrate A
    restore A
    read A 700
    """
  stdout = """
    A: restore refused: nothing to restore
    A: {pot_too_high}
    A: restore refused: nothing to restore
    A: reading rejected: not calibrated
    A: {sound}
    A: restore refused: nothing to restore
    A: 699 mbar (34.716 mV)

    """
  expect run_steps(input) == CommandResult { exit_code: 1, stdout }
}

test "a calibration can be lost and restored again, and the cell's limit stays as it is now" {
  input = """
    cell A
    calibrate A --pot 1600
    calibrate A --pot 16000
    limit A 120
    restore A
    restore A
    calibrate A --pot 16000
    restore A
    read A 1300
    status A
    """
  stdout = """
    A: calibrated: air 8.810 mV, oxygen 42.155 mV, expected 42.153 mV, pot 79.351 mV at 1600 mbar, expected 79.347 mV
    A: calibration refused: the pot would give 793.470 mV, above the rated 130.000 mV
    A: restored: calibrated at 8.810 mV in air and 42.155 mV in oxygen, checked to 1600 mbar
    A: restore refused: nothing to restore
    A: calibration refused: the pot would give 793.470 mV, above the rated 130.000 mV
    A: restored: calibrated at 8.810 mV in air and 42.155 mV in oxygen, checked to 1600 mbar
    A: 1299 mbar (64.472 mV)
    A: 0 days old, drift 0%, limit 120.000 mV, calibrated at 8.810 mV in air and 42.155 mV in oxygen, checked to 1600 mbar

    """
  expect run_steps(input, options: "--ambient 850") == CommandResult { exit_code: 1, stdout }
}

test "restoring an unknown name is a mistake, and restores no other cell" {
  input = """
    cell A
    calibrate A
    calibrate A --pot 16000
    restore a
    read A 700
    """
  stdout = """
    A: {sound}
    A: {pot_too_high}
    A: reading rejected: not calibrated

    """
  stderr = "o2cell: line 4: there's no cell named a\n"
  expect run_steps(input) == CommandResult { exit_code: 2, stdout, stderr }
}

test "restore doesn't clear a flag, even once the fault is gone or another check is refused" {
  input = """
    cell A
    cell B
    calibrate A
    calibrate B
    limit A 40
    limit B 70
    calibrate A
    calibrate B --pot 1600
    restore A
    restore B
    limit A 150
    calibrate A --pot 16000
    restore A
    read A 700
    read B 700
    status B
    """
  stdout = """
    A: {sound}
    B: {sound}
    A: {limited}
    B: CURRENT-LIMITED: air 10.500 mV, oxygen 50.239 mV, expected 50.239 mV, pot 70.000 mV at 1600 mbar, expected 79.351 mV
    A: restore refused: flagged as current-limited
    B: restore refused: flagged as current-limited
    A: {pot_too_high}
    A: restore refused: flagged as current-limited
    A: reading rejected: flagged as current-limited
    B: reading rejected: flagged as current-limited
    B: 0 days old, drift 0%, limit 70.000 mV, flagged as current-limited at 1600 mbar

    """
  expect run_steps(input) == CommandResult { exit_code: 1, stdout }
}

test "a flagged cell that has never passed, or passed too long ago, is refused for that" {
  input = """
    cell A --limit 40
    calibrate A
    restore A
    limit A 150
    calibrate A
    limit A 40
    calibrate A
    age A 30
    restore A
    age A 1
    restore A
    read A 700
    """
  stdout = """
    A: {limited}
    A: restore refused: nothing to restore
    A: {sound}
    A: {limited}
    A: restore refused: flagged as current-limited
    A: restore refused: calibration expired
    A: reading rejected: flagged as current-limited

    """
  expect run_steps(input) == CommandResult { exit_code: 1, stdout }
}

test "a cell whose check was refused for its output in air isn't restored" {
  input = """
    cell A --air 9.01 --rated-min 9
    calibrate A
    age A 20
    limit A 30
    calibrate A
    restore A
    read A 1300
    status A
    """
  stdout = """
    A: calibrated: air 9.010 mV, oxygen 43.110 mV, expected 43.110 mV
    A: calibration refused: 8.991 mV is outside the rated 9.000 to 130.000 mV
    A: restore refused: bad output since its last pass
    A: reading rejected: not calibrated
    A: 20 days old, drift 0.2%, limit 30.000 mV, not calibrated

    """
  expect run_steps(input) == CommandResult { exit_code: 1, stdout }
}

test "a bad output in air bars restore until a fresh pass, whatever is refused in between" {
  (limit, rated_min, reason) = each<(Str, Int, Str)>(
    ("0", 0, "no output in air"),
    ("0.5", 1, "0.500 mV is outside the rated 1.000 to 130.000 mV"),
  )

  input = """
    cell A --rated-min {rated_min}
    calibrate A
    calibrate A --pot 16000
    limit A {limit}
    calibrate A
    restore A
    limit A 150
    calibrate A --pot 16000
    restore A
    read A 700
    calibrate A
    calibrate A --pot 16000
    restore A
    read A 700
    """
  stdout = """
    A: {sound}
    A: {pot_too_high}
    A: calibration refused: {reason}
    A: restore refused: bad output since its last pass
    A: {pot_too_high}
    A: restore refused: bad output since its last pass
    A: reading rejected: not calibrated
    A: {sound}
    A: {pot_too_high}
    A: restored: calibrated at 10.500 mV in air and 50.239 mV in oxygen
    A: 699 mbar (34.716 mV)

    """
  expect run_steps(input) == CommandResult { exit_code: 1, stdout }
}

test "a bad output in the pot bars restore, and one in a reading doesn't" {
  input = """
    cell A --rated-max 79.343
    cell B
    calibrate A
    calibrate B
    calibrate A --pot 1600
    read B 5000
    calibrate B --pot 16000
    restore A
    restore B
    """
  stdout = """
    A: calibrated: air 7.255 mV, oxygen 34.716 mV, expected 34.712 mV
    B: calibrated: air 7.255 mV, oxygen 34.716 mV, expected 34.712 mV
    A: calibration refused: 79.351 mV is outside the rated 1.000 to 79.343 mV
    B: reading rejected: 150.000 mV is outside the rated 1.000 to 130.000 mV
    B: calibration refused: the pot would give 793.438 mV, above the rated 130.000 mV
    A: restore refused: bad output since its last pass
    B: restored: calibrated at 7.255 mV in air and 34.716 mV in oxygen

    """
  expect run_steps(input, options: "--ambient 700") == CommandResult { exit_code: 1, stdout }
}

test "a bad output is the reason for refusing restore only if there's no other" {
  input = """
    cell A --limit 0.5
    calibrate A
    restore A
    limit A 150
    calibrate A
    limit A 0.5
    calibrate A
    limit A 40
    calibrate A
    restore A
    limit A 150
    calibrate A
    limit A 0.5
    calibrate A
    age A 31
    restore A
    """
  stdout = """
    A: calibration refused: 0.500 mV is outside the rated 1.000 to 130.000 mV
    A: restore refused: nothing to restore
    A: {sound}
    A: calibration refused: 0.500 mV is outside the rated 1.000 to 130.000 mV
    A: {limited}
    A: restore refused: flagged as current-limited
    A: {sound}
    A: calibration refused: 0.500 mV is outside the rated 1.000 to 130.000 mV
    A: restore refused: calibration expired

    """
  expect run_steps(input) == CommandResult { exit_code: 1, stdout }
}

test "curing a cell that gave a bad output doesn't let it be restored" {
  input = """
    cell A
    calibrate A
    limit A 0.5
    calibrate A
    limit A 120
    restore A
    read A 1300
    status A
    """
  stdout = """
    A: {sound}
    A: calibration refused: 0.500 mV is outside the rated 1.000 to 130.000 mV
    A: restore refused: bad output since its last pass
    A: reading rejected: not calibrated
    A: 0 days old, drift 0%, limit 120.000 mV, not calibrated

    """
  expect run_steps(input) == CommandResult { exit_code: 1, stdout }
}

test "a refused restore is enough to exit with 1" {
  expect run_steps("cell A\nrestore A\n")
    == CommandResult { exit_code: 1, stdout: "A: restore refused: nothing to restore\n" }
}

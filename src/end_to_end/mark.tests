// The mark `at least …`, and the low readings that go without it. pot.tests has the mark after a
// pot.
import server/scenarios { CommandResult }
import ../main { run_steps }

with scenarios

test "a reading in gas that's richer than the check is marked" {
  input = """
    cell A
    age A 830
    calibrate A
    read A 700
    read A 1600
    age A 2
    read A 1600
    """
  stdout = """
    A: calibrated: air 9.628 mV, oxygen 46.069 mV, expected 46.066 mV
    A: 699 mbar (31.834 mV)
    A: at least 1016 mbar (46.250 mV), unchecked above 1013 mbar
    A: at least 1011 mbar (46.000 mV), unchecked above 1013 mbar

    """
  expect run_steps(input) == CommandResult { stdout }
}

test "the mark starts at exactly 90% of the check's output, whatever the margin" {
  margin = each(1, 5, 20)
  input = """
    cell A --limit 50
    calibrate A
    limit A 45
    read A 1300
    limit A 44.999
    read A 1300
    """
  stdout = """
    A: calibrated: air 10.500 mV, oxygen 50.000 mV, expected 50.239 mV
    A: at least 907 mbar (45.000 mV), unchecked above 1013 mbar
    A: 907 mbar (44.999 mV)

    """
  expect run_steps(input, options: "--margin {margin}") == CommandResult { stdout }
}

// 90% of 24.797 mV is 22.3173 mV, so rounding that would mark the first reading too.
test "a sound cell is marked too, with the pressure of its calibration" {
  input = "cell A\ncalibrate A\nread A 450\nread A 451\nread A 1300\n"
  stdout = """
    A: calibrated: air 5.182 mV, oxygen 24.797 mV, expected 24.794 mV
    A: 449 mbar (22.317 mV)
    A: at least 450 mbar (22.367 mV), unchecked above 500 mbar
    A: at least 1299 mbar (64.472 mV), unchecked above 500 mbar

    """
  expect run_steps(input, options: "--ambient 500") == CommandResult { stdout }
}

// README.md warns of each of these.
test "a fault or drift since the check can give a low reading with no mark" {
  (input, reading) = each<(Str, Str)>(
    ("cell A\ncalibrate A\nlimit A 40\nread A 1300\n", "806 mbar (40.000 mV)"),
    ("cell A\ncalibrate A --pot 1600\nlimit A 60\nread A 1600\n", "1209 mbar (60.000 mV)"),
    ("cell A --drift 1\ncalibrate A\nage A 30\nread A 1300\n", "909 mbar (45.131 mV)"),
  )

  result = run_steps(input)
  expect result.exit_code == 0 and result.stdout.ends_with("\nA: {reading}\n")
}

// README.md gives this cell, and both ways to avoid its low reading.
test "a weak cell wears past the mark at the defaults, but not with fewer valid days or a pot" {
  worn = "cell A --air 9\nage A 902\n"
  passed = "A: calibrated: air 8.188 mV, oxygen 37.250 mV, expected 39.177 mV\n"
  expect run_steps("{worn}calibrate A\nage A 30\nread A 1600\n")
    == CommandResult { stdout: "{passed}A: 866 mbar (33.500 mV)\n" }

  input = "{worn}calibrate A\nage A 29\nread A 1600\nage A 1\nread A 1600\n"
  expect run_steps(input, options: "--valid 29").stdout
    == "{passed}A: at least 869 mbar (33.625 mV), unchecked above 1013 mbar\n"
      + "A: reading rejected: calibration expired\n"

  expect run_steps("{worn}calibrate A --pot 1600\n").stdout.contains("CURRENT-LIMITED")
}

test "at the default wear and days, only an output under 37.5 mV can wear past the mark" {
  (limit, reading) = each<(Str, Str)>(
    ("37.5", "at least 893 mbar (33.750 mV), unchecked above 1013 mbar"),
    ("37.499", "893 mbar (33.749 mV)"),
  )

  input = "cell A --air 8 --limit {limit}\ncalibrate A\nage A 30\nread A 1600\n"
  result = run_steps(input)
  expect result.exit_code == 0 and result.stdout.ends_with("\nA: {reading}\n")
}

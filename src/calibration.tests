fn check_of(air: Millivolts, oxygen: Millivolts) -> Check { Check { air, oxygen, ambient: 1000 } }

// A cell that gives 10.45 mV in air should give exactly 50 mV in oxygen.
test "a cell is flagged only when it's more than the margin below the line" {
  expect check_of(10.45, 50).judge(5) == :passed(check_of(10.45, 50))
  expect check_of(10.45, 47.5).judge(5) is :passed(_)
  expect check_of(10.45, 47.499).judge(5) == :current_limited
  expect check_of(10.45, 50).judge(0) is :passed(_)
  expect check_of(10.45, 49.999).judge(0) == :current_limited
}

test "an output above the line passes" { expect check_of(10.45, 60).judge(5) is :passed(_) }

test "a flat or dead cell fails even the widest margin" {
  expect check_of(10.45, 10.45).judge(50) == :current_limited
  expect check_of(10.45, 0).judge(50) == :current_limited
  expect check_of(0, each(0, 50)).judge(50) == :no_output
}

// That cell should give exactly 80 mV in a pot at 1600 mbar.
fn pot_check_of(oxygen: Millivolts, output: Millivolts) -> Check {
  Check { ..check_of(10.45, oxygen), pot: Exposure { pressure: 1600, output } }
}

test "a cell fails in the pot only when it's more than the margin below the line" {
  expect pot_check_of(50, 76).judge(5) == :passed(pot_check_of(50, 76))
  expect pot_check_of(50, 75.999).judge(5) == :current_limited
  expect pot_check_of(50, 80).judge(0) is :passed(_)
  expect pot_check_of(50, 79.999).judge(0) == :current_limited
  expect pot_check_of(50, 100).judge(0) is :passed(_)
}

test "a good output in the pot doesn't make up for a poor one in oxygen" {
  expect pot_check_of(47.499, 80).judge(5) == :current_limited
}

// The line reaches 79.3512 mV, which is shown as 79.351.
test "the line in the pot is rounded down to be shown, but not to judge by" {
  pot = Exposure { pressure: 1600, output: 79.351 }
  check = Check { air: 10.5, oxygen: 50.24, ambient: 1013, pot }
  expect check.expected_at(1600) == 79.351
  expect check.judge(0) == :current_limited
  expect Check { ..check, pot: none }.judge(0) is :passed(_)
}

test "the largest check in the pot doesn't overflow" {
  pot = Exposure { pressure: 100_000, output: 1000 }
  expect Check { air: 209, oxygen: 1000, ambient: 99_999, pot }.judge(0) == :current_limited
  expect Check { air: 1000, oxygen: 1000, ambient: 500 }.expected_at(100_000) == 956_937.799
}

test "a reading rounds down" {
  calibration = check_of(10.45, 50)
  expect partial_pressure(calibration, 0) == 0
  expect partial_pressure(calibration, 10.45) == 208
  expect partial_pressure(calibration, 10.451) == 209
  expect partial_pressure(calibration, 65.006) == 1299
  expect partial_pressure(calibration, 65.007) == 1300
}

test "a reading is the lower of the answers from air and from oxygen" {
  expect partial_pressure(check_of(10.45, 47.5), 10.451) == 209  // Oxygen alone would say 220.
  expect partial_pressure(check_of(10.45, 55), 55) == 1000       // Air alone would say 1100.
}

test "the largest reading doesn't overflow" {
  faintest = Check { air: 0.001, oxygen: 0.003, ambient: 100_000 }
  expect partial_pressure(faintest, 1000) == 10_450_000_000
}

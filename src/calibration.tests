fn check_of(air: Millivolts, oxygen: Millivolts) -> Check { Check { air, oxygen, ambient: 1000 } }

// A cell that gives 10.45 mV in air should give exactly 50 mV in oxygen.
test "a cell is flagged only when it's more than the margin below the line" {
  expect check_of(10.45, 50).judge(5) == :passed(check_of(10.45, 50))
  expect check_of(10.45, 47.5).judge(5) is :passed(_)
  expect check_of(10.45, 47.499).judge(5) == :current_limited
  expect check_of(10.45, 50).judge(0) is :passed(_)
  expect check_of(10.45, 49.999).judge(0) == :current_limited
}

test "an output above the line passes" { expect check_of(10.45, 60).judge(5) is :passed(_) }

test "a flat or dead cell fails even the widest margin" {
  expect check_of(10.45, 10.45).judge(50) == :current_limited
  expect check_of(10.45, 0).judge(50) == :current_limited
  expect check_of(0, each(0, 50)).judge(50) == :no_output
}

test "a reading rounds down" {
  calibration = check_of(10.45, 50)
  expect partial_pressure(calibration, 0) == 0
  expect partial_pressure(calibration, 10.45) == 208
  expect partial_pressure(calibration, 10.451) == 209
  expect partial_pressure(calibration, 65.006) == 1299
  expect partial_pressure(calibration, 65.007) == 1300
}

test "a reading is the lower of the answers from air and from oxygen" {
  expect partial_pressure(check_of(10.45, 47.5), 10.451) == 209  // Oxygen alone would say 220.
  expect partial_pressure(check_of(10.45, 55), 55) == 1000       // Air alone would say 1100.
}

test "the largest reading doesn't overflow" {
  faintest = Check { air: 0.001, oxygen: 0.003, ambient: 100_000 }
  expect partial_pressure(faintest, 1000) == 10_450_000_000
}

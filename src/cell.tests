// These tests call the real C model.
import ./fixtures { typical }

const valid_days = 500

fn new_cell(low: Millivolts = 1, high: Millivolts = 130) -> Cell {
  Cell.new(typical, RatedRange { low, high })
}

fn Cell.verdict(edit self) -> Verdict { @calibrate(1013, 5).verdict }

test "there's no reading until a calibration has been written" {
  var cell = new_cell()
  expect cell.read(1013, valid_days) fails Rejection.uncalibrated
  expect Model.measure never called

  expect cell.verdict() == :passed(Check { air: 10.5, oxygen: 50.239, ambient: 1013 })
  expect cell.read(1013, valid_days)
    == Reading { output: 50.239, millibar: 1012, unchecked_above: 1013 }
}

test "a flagged cell is rejected until it passes a fresh calibration" {
  var cell = new_cell()
  expect cell.verdict() is :passed(_)
  cell.set_limit(40)
  expect cell.verdict() == :current_limited
  expect cell.read(200, valid_days) fails Rejection.flagged

  cell.set_limit(150)
  expect cell.read(200, valid_days) fails Rejection.flagged
  expect cell.verdict() is :passed(_)
  expect cell.read(1013, valid_days).millibar == 1012
}

test "a calibration that's out of range or dead doesn't clear a flag" {
  var cell = new_cell(low: 0, high: 45)
  cell.set_limit(40)
  expect cell.verdict() == :current_limited

  cell.set_limit(150)
  expect cell.verdict() fails OutOfRange { output: 50.239 }
  cell.set_limit(0)
  expect cell.verdict() == :no_output
  expect cell.read(200, valid_days) fails Rejection.flagged
}

test "a calibration that can't finish withdraws the last one" {
  var cell = new_cell()
  expect cell.verdict() is :passed(_)
  cell.set_limit(0.5)
  expect cell.verdict() fails OutOfRange { output: 0.5 }

  cell.set_limit(150)
  expect cell.read(200, valid_days) fails Rejection.uncalibrated
}

test "a reading that's out of range is refused, and the calibration stays" {
  var cell = new_cell()
  expect cell.verdict() is :passed(_)
  expect cell.read(3000, valid_days) fails OutOfRange { output: 148.783 }
  expect cell.read(10, valid_days) fails OutOfRange { output: 0.495 }
  expect cell.read(1013, valid_days).millibar == 1012
}

test "drift lowers the readings until the next calibration" {
  var cell = new_cell()
  expect cell.verdict() is :passed(_)
  cell.age(500)
  expect cell.read(1013, valid_days).millibar == 962
  expect cell.verdict() is :passed(_)
  expect cell.read(1013, valid_days).millibar == 1012
}

test "a weak cell in rich gas doesn't read above it" {
  var cell = Cell.new(Traits { ..typical, air_output: 1.006 }, RatedRange { low: 1, high: 130 })
  cell.age(3)
  expect cell.verdict() is :passed(_)
  expect cell.read(6000, valid_days)
    == Reading { output: 28.501, millibar: 5998, unchecked_above: 1013 }
}

type Action = calibrate(Ambient) | read(Millibar) | age(Days) | limit(Millivolts)

test "in any history, readings follow the last check and never exceed the gas" (
  air_output: Millivolts,
  margin: Margin,
  drawn_valid: Days,
  actions: List<Action>,
) {
  valid = each(drawn_valid, 100_000)  // With the longest, most aged cells still give readings.
  traits = Traits { ..typical, air_output, drift_per_day: 0.001, wear_per_day: 0.01 }
  var cell = Cell.new(traits, RatedRange { low: 0, high: 1000 })
  var rejection: Rejection? = :uncalibrated, days_left = 0
  for action in actions {
    match action {
      :age(days) => {
        cell.age(days)
        days_left -= days
      }
      :limit(limit) => cell.set_limit(limit)
      :calibrate(ambient) => {
        rejection = match cell.calibrate(ambient, margin).verdict {
          :passed(_) => none
          :current_limited => :flagged
          :no_output => rejection else :uncalibrated
        }

        if rejection is none { days_left = valid }
      }
      :read(gas) => match rejection {
        none if days_left >= 0 => expect cell.read(gas, valid).millibar <= gas
        none | some(:expired) => expect cell.read(gas, valid) fails Rejection.expired
        some(:flagged) => expect cell.read(gas, valid) fails Rejection.flagged
        some(:uncalibrated) => expect cell.read(gas, valid) fails Rejection.uncalibrated
      }
    }
  }
}

test "a check that's gentler than a failed pot measures nothing and changes nothing" {
  var cell = new_cell()
  cell.set_limit(70)
  expect cell.calibrate(1013, 5, 1600).verdict == :current_limited
  expect Model.measure.calls.size == 3

  cell.set_limit(150)
  expect cell.calibrate(1013, 5, each<Pot?>(none, 1014, 1599)) fails PotRefusal.too_low(1600)
  expect Model.measure.calls.size == 3 and Model.withdraw_calibration.calls.size == 1
  expect cell.standing() == :flagged(1600)
}

test "restoring writes the last pass to the model, and measures nothing" {
  var cell = new_cell()
  :passed(passed) = cell.calibrate(1013, 5, 1600).verdict else panic("a new cell passes")
  expect cell.calibrate(1013, 5, 16_000) fails PotRefusal.too_high(_)
  measured = Model.measure.calls.size

  expect cell.restore(valid_days) == passed
  expect cell.standing() == :calibrated(passed)
  expect Model.measure.calls.size == measured
}

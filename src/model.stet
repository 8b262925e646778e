// The oxygen-sensor model. model.c answers the port.
import ./calibration { Calibration }
import ./units { Days, Microbar, Millivolts, Percent, Pot }

// What a cell is like when it's new, and how quickly it ages.
pub data Traits {
  air_output: Millivolts,    // Its output in air at 1013 mbar.
  drift_per_day: Percent,    // The share of that output that it loses each day.
  limit: Millivolts,         // The most that it can give in any gas.
  wear_per_day: Millivolts,  // How far that limit falls each day.
}

// What time has done to a cell.
pub data Condition { age_days: Int, drift: Percent, limit: Millivolts }

// The outputs that a cell is rated for, including both ends.
pub data RatedRange { low: Millivolts, high: Millivolts } where low <= high

pub data OutOfRange { output: Millivolts }

// A flag holds the highest pot that the cell has failed since it last passed, if there's one.
pub type Standing = uncalibrated | calibrated(Calibration) | flagged(Pot?)

// One cell's state, which stays in C between calls.
pub foreign type Sensor

pub port Model {
  Sensor.new(traits: Traits) -> Sensor
  Sensor.age(edit self, days: Days)
  Sensor.set_limit(edit self, limit: Millivolts)
  Sensor.condition(self) readonly -> Condition

  Sensor.standing(self) readonly -> Standing
  Sensor.flag(edit self, failed_pot: Pot?)

  // This is the only operation that clears a flag.
  Sensor.write_calibration(edit self, calibration: Calibration)
  Sensor.withdraw_calibration(edit self)

  // Exposes the cell to this partial pressure of oxygen. A worn cell or a rich gas can take the
  // output out of range, which mustn't end the run, so the model reports that as a failure. The
  // guard holds the model to it, since nothing is proved about the C.
  Sensor.measure(self, oxygen: Microbar, rated: RatedRange) readonly -> Millivolts fails OutOfRange
    guarded claim if succeeds { rated.low <= result <= rated.high }
}

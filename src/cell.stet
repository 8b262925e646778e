// Calibrating and reading one cell, by way of the model.
import ./calibration { Check, Margin, Verdict, is_supported, partial_pressure }
import ./model { Condition, Model, OutOfRange, RatedRange, Sensor, Standing, Traits }
import ./units { Ambient, Days, Millibar, Millivolts, air_oxygen_per_mille }

// The sensor is private, so that no other module can measure it or change its standing.
pub type Cell {
  sensor: Sensor,
  pub readonly rated: RatedRange,
  pub readonly written: Standing = :uncalibrated,  // What the model should hold, to check it by.
}

pub data Outcome { check: Check, verdict: Verdict }
pub data Reading { output: Millivolts, millibar: Int }
pub type Rejection = uncalibrated | flagged

pub fn Cell.new(traits: Traits, rated: RatedRange) -> Cell {
  Cell { sensor: Sensor.new(traits), rated }
}

pub fn Cell.age(edit self, days: Days) { @sensor.age(days) }
pub fn Cell.set_limit(edit self, limit: Millivolts) { @sensor.set_limit(limit) }
pub fn Cell.condition(self) -> Condition { @sensor.condition() }

// A model that has lost a flag or made up a calibration is broken, so that ends the run.
pub fn Cell.standing(self) -> Standing {
  claim result == @written

  held = @sensor.standing()
  if held != @written {
    panic("the model's standing isn't the one last written to it")
  }

  held
}

// Exposes the cell to air and then to pure oxygen, and writes the verdict to the model.
pub fn Cell.calibrate(edit self, ambient: Ambient, margin: Margin) -> Outcome fails OutOfRange {
  // The check holds what the model gave in each gas, and both outputs are in the rated range.
  claim if succeeds {
    result.check.ambient == ambient
      and Model.measure(oxygen: ambient * 209) returned result.check.air
      and Model.measure(oxygen: ambient * 1000) returned result.check.oxygen
      and is_rated(@rated, result.check.air)
      and is_rated(@rated, result.check.oxygen)
  }

  claim fails == (Model.measure failed)

  // A calibration is written exactly when the check passes, and a flag when it's current-limited.
  claim if succeeds { result.verdict == result.check.judge(margin) }
  claim (Model.write_calibration called) == (succeeds and result.verdict is :passed(_))
  claim (Model.flag called) == (succeeds and result.verdict is :current_limited)
  claim if succeeds {
    every Model.write_calibration(_, written) returned _ { written == result.check }
  }

  // This comes first, so that a cell that can't finish the check doesn't keep its old calibration.
  @sensor.withdraw_calibration()
  if @written is :calibrated(_) { @written = :uncalibrated }

  air = @sensor.measure(ambient * air_oxygen_per_mille, @rated)
  oxygen = @sensor.measure(ambient * 1000, @rated)
  check = Check { air, oxygen, ambient }
  verdict = check.judge(margin)
  match verdict {
    :passed(passed) => {
      @sensor.write_calibration(passed)
      @written = :calibrated(passed)
    }
    :current_limited => {
      @sensor.flag()
      @written = :flagged
    }
    :no_output => {}
  }

  Outcome { check, verdict }
}

// Exposes the cell to a gas with this much oxygen, and converts its output.
pub fn Cell.read(self, gas: Millibar) -> Reading fails Rejection | OutOfRange {
  // There's a reading exactly when the model holds a calibration and gives an output in range.
  claim succeeds == (Model.standing returned :calibrated(_) and not Model.measure failed)
  claim if succeeds {
    Model.measure(oxygen: gas * 1000) returned result.output and is_rated(@rated, result.output)
  }

  // It's that output by that calibration, rounded down.
  claim if succeeds {
    last Model.standing returned :calibrated(held)
      and is_supported(held, result.output, result.millibar)
      and not is_supported(held, result.output, result.millibar + 1)
  }

  held = match @standing() {
    :calibrated(written) => written
    :uncalibrated => fail Rejection.uncalibrated
    :flagged => fail Rejection.flagged
  }

  output = @sensor.measure(gas * 1000, @rated)
  Reading { output, millibar: partial_pressure(held, output) }
}

spec fn is_rated(rated: RatedRange, output: Millivolts) -> Bool {
  rated.low <= output <= rated.high
}

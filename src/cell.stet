// Calibrating and reading one cell, by way of the model.
import ./calibration {
  Calibration, Check, Exposure, Extrapolated, Line, Margin, Verdict, is_short_in_oxygen,
  is_short_in_pot, is_supported, is_unchecked, never_overstates, partial_pressure, was_on_line,
}
import ./model { Condition, Model, OutOfRange, RatedRange, Sensor, Standing, Traits }
import ./units { Ambient, Days, Millibar, Millivolts, Pot, air_oxygen_per_mille }

// The sensor is private, so that no other module can measure it or change its standing.
pub type Cell {
  sensor: Sensor,
  pub readonly rated: RatedRange,
  pub readonly written: Standing = :uncalibrated,  // What the model should hold, to check it by.
  pub readonly last_pass: Calibration? = none,     // This is kept when the model's is withdrawn.
  pub readonly days_since_pass: Int = 0,           // This only matters once it has passed.
  pub readonly gave_bad_output: Bool = false,      // In a check, since it last passed.
}
  // A cell whose check was refused for its output holds no calibration until it passes again.
  claim if @gave_bad_output { @written is not :calibrated(_) }

  // The only calibration that a cell ever holds is the one from its last pass.
  claim if @written is :calibrated(held) { @last_pass == held }

  // No cell has a calibration that came from an output out of range, or from one that's flat.
  claim if @last_pass is some(held) {
    is_rated(@rated, held.air) and is_rated(@rated, held.oxygen) and held.oxygen > 2 * held.air
  }

  // The same range holds in the pot, which is always the richest gas of a calibration that has one.
  claim if @last_pass is some(held) and held.pot is some(pot) {
    is_rated(@rated, pot.output) and pot.pressure > held.ambient
  }

  // After a failure in the pot, a cell stays flagged at that pressure or higher until it holds a
  // calibration from a pot at least as high.
  claim every method { keeps_failed_pot(old @written, @written) }

  // Only a check changes a cell's flag, its last pass or its record of a bad output, or takes any
  // days off its count.
  claim every method except [calibrate] {
    (if old @written is :flagged(_) { @written == old @written })
      and @last_pass == old @last_pass
      and @gave_bad_output == old @gave_bad_output
      and @days_since_pass >= old @days_since_pass
  }

  // Only checking or restoring it changes its standing, and nothing changes its rated range.
  claim every method except [calibrate, restore] { @written == old @written }
  claim every method { @rated == old @rated }

pub data Outcome { check: Check, verdict: Verdict }

pub data Reading {
  output: Millivolts,
  millibar: Int,
  unchecked_above: Millibar?,  // The calibration's richest gas, if this one may be far richer.
}

pub type Rejection = uncalibrated | flagged | expired

pub type PotRefusal =
  | too_low(needed: Pot)              // The cell has failed in a higher pot than this check has.
  | too_high(expected: Extrapolated)  // Its line would be above the rated maximum there.

pub type RestoreRefusal = nothing_lost | expired | flagged | bad_output

pub fn Cell.new(traits: Traits, rated: RatedRange) -> Cell {
  claim result.written is :uncalibrated and result.last_pass is none and result.rated == rated
  claim not result.gave_bad_output

  Cell { sensor: Sensor.new(traits), rated }
}

pub fn Cell.age(edit self, days: Days) {
  // The count of days keeps step with the model.
  claim Model.age(days: days) called and Model.age.calls.size == 1
  claim @days_since_pass == old @days_since_pass + days

  @sensor.age(days)
  @days_since_pass += days
}

pub fn Cell.set_limit(edit self, limit: Millivolts) { @sensor.set_limit(limit) }
pub fn Cell.condition(self) -> Condition { @sensor.condition() }

pub fn Cell.has_expired(self, valid_days: Days) -> Bool {
  @written is :calibrated(_) and @days_since_pass > valid_days
}

fn Cell.failed_pot(self) -> Pot? {
  if @written is :flagged(pot) { pot } else { none }
}

// A model that has lost a flag or made up a calibration is broken, so that ends the run.
pub fn Cell.standing(self) -> Standing {
  claim result == @written

  held = @sensor.standing()
  if held != @written {
    panic("the model's standing isn't the one last written to it")
  }

  held
}

// Exposes the cell to air, to pure oxygen and then to any pot, and writes the verdict to the model.
pub fn Cell.calibrate(edit self, ambient: Ambient, margin: Margin, pot: Pot? = none) -> Outcome
    fails OutOfRange | PotRefusal {
  proved require if pot is some(pressure) { pressure > ambient }

  // The check holds what the model gave in each gas, and both outputs are in the rated range.
  claim if succeeds {
    result.check.ambient == ambient
      and Model.measure(oxygen: ambient * 209) returned result.check.air
      and Model.measure(oxygen: ambient * 1000) returned result.check.oxygen
      and is_rated(@rated, result.check.air)
      and is_rated(@rated, result.check.oxygen)
  }

  // A cell goes into the pot exactly when there's one and it has passed at ambient pressure.
  claim if succeeds {
    (result.check.pot is not none)
      == (pot is not none and result.check.air > 0 and not is_short_in_oxygen(result.check, margin))
  }

  claim if succeeds and result.check.pot is some(exposure) {
    pot == exposure.pressure
      and Model.measure(oxygen: exposure.pressure * 1000) returned exposure.output
      and is_rated(@rated, exposure.output)
  }

  // Nothing about the pot can save a cell from the flag that it earns at ambient pressure.
  claim every Model.measure(_, thin, _) returned air {
    every Model.measure(_, pure, _) returned oxygen {
      if thin == ambient * 209
          and pure == ambient * 1000
          and is_short_in_oxygen(Check { air, oxygen, ambient }, margin) {
        succeeds and result.verdict is :current_limited and result.check.pot is none
      }
    }
  }

  // No cell is passed or condemned in a pot where its line is above the rated maximum, and that's
  // the only pot that's too high.
  claim if succeeds and result.check.pot is some(exposure) {
    not is_above_rated(@rated, result.check.air, ambient, exposure.pressure)
  }

  claim if fails PotRefusal.too_high(_) {
    pot is some(pressure)
      and any Model.measure(_, oxygen, _) returned air {
        oxygen == ambient * 209 and is_above_rated(@rated, air, ambient, pressure)
      }
  }

  // A check is too low exactly when the cell has failed a higher pot. It then does nothing at all.
  claim (fails PotRefusal.too_low(_))
    == (old @written is :flagged(some(failed)) and if pot is some(pressure) { pressure < failed })
  claim if fails PotRefusal.too_low(_) {
    Model.measure never called and Model.withdraw_calibration never called
  }

  // An output is out of range only if the model refuses it, by this cell's own rated range.
  claim (fails OutOfRange) == (Model.measure failed)
  claim before Model.measure(_, _, rated) { rated == old @rated }

  // The old calibration is withdrawn before anything is measured, and never after the new one is
  // in.
  claim before Model.measure(_, _, _) { Model.withdraw_calibration returned _ }
  claim before Model.withdraw_calibration(_) { Model.write_calibration never called }

  // A calibration is written exactly when the check passes, and a flag when it's current-limited.
  claim if succeeds { result.verdict == result.check.judge(margin) }
  claim (Model.write_calibration called) == (succeeds and result.verdict is :passed(_))
  claim (Model.flag called) == (succeeds and result.verdict is :current_limited)
  claim if succeeds {
    every Model.write_calibration(_, written) returned _ { written == result.check }
  }

  // A cell is left calibrated only by passing this check, which is also all that clears a flag.
  claim if succeeds and result.verdict is :passed(passed) { @written == :calibrated(passed) }
  claim if fails or result.verdict is :no_output {
    if old @written is :flagged(_) { @written == old @written } else { @written is :uncalibrated }
  }

  // A failure in the pot flags it at that pressure. One at ambient keeps any pressure that it had.
  claim if succeeds and result.verdict is :current_limited {
    @written is :flagged(highest)
      and Model.flag(failed_pot: highest) called
      and match result.check.pot {
        some(exposure) => highest == exposure.pressure
        none => if old @written is :flagged(earlier) { highest == earlier } else { highest is none }
      }
  }

  // It never passes by skipping the pot, or with an output that's too far below the line.
  claim if @written is :calibrated(held) {
    held.pot?.pressure == pot
      and not is_short_in_oxygen(held, margin)
      and not is_short_in_pot(held, margin)
  }

  // Every pass replaces the last one, and no other check does.
  claim @last_pass
    == if succeeds and result.verdict is :passed(_) { some(result.check) } else { old @last_pass }

  // An output is bad if it's out of range in any gas, or there's none in air. Only a pass makes up
  // for one.
  claim @gave_bad_output
    == (Model.measure failed
      or Model.measure(oxygen: ambient * 209) returned 0
      or (old @gave_bad_output and not (succeeds and result.verdict is :passed(_))))

  // Only passing restarts its count of days.
  claim @days_since_pass == if @written is :calibrated(_) { 0 } else { old @days_since_pass }

  // Whatever else happens, a cell is never left with a calibration that the model wasn't just
  // given.
  claim if @written is :calibrated(held) { Model.write_calibration(calibration: held) returned _ }

  // Thin gas hides wear, so no cell passes without giving its output in at least 500 mbar of
  // oxygen.
  claim if @written is :calibrated(held) {
    any Model.measure(_, oxygen, _) returned output { oxygen >= 500_000 and output == held.oxygen }
  }

  // A cell that passes was on its line in air, whatever its limit. `read` relies on that.
  claim every line: Line, limit: Int {
    if @written is :calibrated(held) and outputs_follow(line, limit) { was_on_line(held, line) }
  }

  // A cell that has failed in the pot would pass a gentler check.
  failed_pot = @failed_pot()
  if failed_pot is some(needed) and not (pot is some(given) and given >= needed) {
    fail PotRefusal.too_low(needed)
  }

  // This comes before any gas, so that a cell that can't finish the check doesn't keep its old
  // calibration.
  @sensor.withdraw_calibration()
  if @written is :calibrated(_) { @written = :uncalibrated }

  check = @expose(ambient, margin, pot) catch OutOfRange(failure) {
    @gave_bad_output = true
    fail failure
  }

  verdict = check.judge(margin)
  match verdict {
    :passed(passed) => {
      @sensor.write_calibration(passed)
      @written = :calibrated(passed)
      @last_pass = passed
      @days_since_pass = 0
      @gave_bad_output = false
    }
    :current_limited => {
      // A pot that the cell went into is at least as high as any that it had failed.
      highest_failed: Pot? = check.pot?.pressure else failed_pot
      @sensor.flag(highest_failed)
      @written = :flagged(highest_failed)
    }
    :no_output => @gave_bad_output = true
  }

  Outcome { check, verdict }
}

// Measures the cell in each gas of a check. It goes into the pot only if it has passed so far.
fn Cell.expose(self, ambient: Ambient, margin: Margin, pot: Pot?) -> Check {
  air = @sensor.measure(ambient * air_oxygen_per_mille, @rated)
  oxygen = @sensor.measure(ambient * 1000, @rated)
  var check = Check { air, oxygen, ambient }
  if pot is some(pressure) and check.judge(margin) is :passed(_) {
    // Even a sound cell stops rising somewhere above its rated range, and would be flagged there.
    expected = check.expected_at(pressure)
    if expected.units > @rated.high.units { fail PotRefusal.too_high(expected) }
    check.pot = Exposure { pressure, output: @sensor.measure(pressure * 1000, @rated) }
  }

  check
}

// Writes the calibration from the cell's last pass back to the model, and returns it.
pub fn Cell.restore(edit self, valid_days: Days) -> Calibration fails RestoreRefusal {
  // It's refused for the first of these reasons that applies, and for no other.
  spec has_lost = (old @last_pass) is not none and (old @written) is not :calibrated(_)
  claim (fails RestoreRefusal.nothing_lost) == not has_lost
  claim (fails RestoreRefusal.expired) == (has_lost and @days_since_pass > valid_days)
  claim (fails RestoreRefusal.flagged)
    == (has_lost and @days_since_pass <= valid_days and old @written is :flagged(_))
  claim (fails RestoreRefusal.bad_output)
    == (has_lost
      and @days_since_pass <= valid_days
      and old @written is :uncalibrated
      and @gave_bad_output)

  // The cell and the model both get the whole of the last pass.
  claim if succeeds {
    old @last_pass == result
      and @written == :calibrated(result)
      and Model.write_calibration(calibration: result) returned _
  }

  // That's all that it asks of the model, and a refusal changes nothing.
  claim never uses Model except [Model.write_calibration]
  claim Model.write_calibration.calls.size == if succeeds { 1 } else { 0 }
  claim if fails { identical(self, old self) }

  // The days go on counting from the pass.
  claim @days_since_pass == old @days_since_pass

  lost = @last_pass else fail RestoreRefusal.nothing_lost
  if @written is :calibrated(_) { fail RestoreRefusal.nothing_lost }
  if @days_since_pass > valid_days { fail RestoreRefusal.expired }

  // Writing a calibration would clear the flag, which only a fresh pass may do.
  if @written is :flagged(_) { fail RestoreRefusal.flagged }
  if @gave_bad_output { fail RestoreRefusal.bad_output }

  @sensor.write_calibration(lost)
  @written = :calibrated(lost)
  lost
}

// Exposes the cell to a gas with this much oxygen, and converts its output.
pub fn Cell.read(self, gas: Millibar, valid_days: Days) -> Reading fails Rejection | OutOfRange {
  // There's a reading exactly when the model holds a calibration, the cell hasn't outlived it, and
  // the output is in range.
  claim succeeds
    == (Model.standing returned :calibrated(_)
      and @days_since_pass <= valid_days
      and not Model.measure failed)
  claim before Model.measure(_, _, rated) { rated == @rated }
  claim if succeeds {
    Model.measure(oxygen: gas * 1000) returned result.output and is_rated(@rated, result.output)
  }

  // Whatever the model says, there's none from a cell that's flagged, not calibrated or expired.
  claim (fails Rejection.flagged) == (@written is :flagged(_))
  claim (fails Rejection.uncalibrated) == (@written is :uncalibrated)
  claim (fails Rejection.expired) == (@written is :calibrated(_) and @days_since_pass > valid_days)

  // It's that output by that calibration, rounded down.
  claim if succeeds {
    last Model.standing returned :calibrated(held)
      and @written == :calibrated(held)
      and is_supported(held, result.output, result.millibar)
      and not is_supported(held, result.output, result.millibar + 1)
  }

  // It never shows more oxygen than the gas has, unless the cell has risen above the line that it
  // was on when it passed.
  claim every line: Line {
    if succeeds
        and @written is :calibrated(held)
        and was_on_line(held, line)
        and outputs_stay_under(line) {
      result.millibar <= gas
    }
  }

  // Without a mark, it isn't held down by a limit that's still 90% or more of the check's output.
  claim every line: Line, limit: Int {
    if succeeds
        and result.unchecked_above is none
        and @written is :calibrated(held)
        and outputs_follow(line, limit)
        and 100 * limit >= 90 * (held.pot?.output else held.oxygen).units {
      result.output.units == line.at(1000 * gas)
    }
  }

  held = match @standing() {
    :calibrated(written) => written
    :uncalibrated => fail Rejection.uncalibrated
    :flagged(_) => fail Rejection.flagged
  }

  if @has_expired(valid_days) { fail Rejection.expired }

  output = @sensor.measure(gas * 1000, @rated)
  prove every line: Line {
    if was_on_line(held, line) and output.units <= line.at(1000 * gas) {
      partial_pressure(held, output) <= gas
    }
  } by {
    never_overstates(held, line, gas, output)
  }

  Reading {
    output,
    millibar: partial_pressure(held, output),
    unchecked_above: if is_unchecked(held, output) { held.richest().pressure } else { none },
  }
}

pub spec fn keeps_failed_pot(earlier: Standing, later: Standing) -> Bool {
  if earlier is :flagged(some(failed)) {
    match later {
      :uncalibrated => false
      :flagged(highest) => highest is some(pressure) and pressure >= failed
      :calibrated(held) => held.pot is some(pot) and pot.pressure >= failed
    }
  }
}

// Whether the line from air, rounded down, is above the rated maximum at this pressure.
spec fn is_above_rated(rated: RatedRange, air: Millivolts, ambient: Ambient, pot: Int) -> Bool {
  1000 * air.units * pot >= (rated.high.units + 1) * 209 * ambient
}

spec fn is_rated(rated: RatedRange, output: Millivolts) -> Bool {
  rated.low <= output <= rated.high
}

// These two are what's assumed of the C model, where a claim names them. model.tests tries both.
spec fn outputs_follow(line: Line, limit: Int) -> Bool {
  every Model.measure(_, oxygen, _) returned output { output.units == min(line.at(oxygen), limit) }
}

spec fn outputs_stay_under(line: Line) -> Bool {
  every Model.measure(_, oxygen, _) returned output { output.units <= line.at(oxygen) }
}

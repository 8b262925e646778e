// Calibrating and reading one cell, by way of the model.
import ./calibration {
  Calibration, Check, Exposure, Extrapolated, Line, Margin, Verdict, is_short_in_oxygen,
  is_short_in_pot, is_supported, is_unchecked, never_overstates, partial_pressure, was_on_line,
}
import ./model { Condition, Model, OutOfRange, RatedRange, Sensor, Standing, Traits }
import ./units {
  Ambient, Days, Millibar, Millivolts, Pot, air_oxygen_per_mille, pure_oxygen_per_mille,
}

// The sensor is private, so that no other module can measure it or change its standing.
pub type Cell {
  sensor: Sensor,
  pub readonly rated: RatedRange,
  pub readonly written: Standing = :uncalibrated,  // What the model should hold, to check it by.
  pub readonly last_pass: Calibration? = none,     // This is kept when the model's is withdrawn.
  pub readonly days_since_pass: Int = 0,           // This only matters once it has passed.
  pub readonly gave_bad_output: Bool = false,      // In a check, since it last passed.
}
  // A cell whose check was refused for its output holds no calibration until it passes again.
  claim if @gave_bad_output { @written is not :calibrated(_) }

  // The only calibration that a cell ever holds is the one from its last pass.
  claim if @written is :calibrated(held) { @last_pass == held }

  // No cell has a calibration that came from an output out of range, or from one that's flat.
  claim if @last_pass is some(held) {
    is_rated(@rated, held.air) and is_rated(@rated, held.oxygen) and held.oxygen > 2 * held.air
  }

  // The same range holds in the pot, which is always the richest gas of a calibration that has one.
  claim if @last_pass is some(held) and held.pot is some(pot) {
    is_rated(@rated, pot.output) and pot.pressure > held.ambient
  }

  // After a failure in the pot, a cell stays flagged at that pressure or higher until it holds a
  // calibration from a pot at least as high.
  claim every method { keeps_failed_pot(old @written, @written) }

  // Only a check changes a cell's flag, its last pass or its record of a bad output, or takes any
  // days off its count.
  claim every method except [calibrate] {
    (if old @written is :flagged(_) { @written == old @written })
      and @last_pass == old @last_pass
      and @gave_bad_output == old @gave_bad_output
      and @days_since_pass >= old @days_since_pass
  }

  // Only checking or restoring it changes its standing, and nothing changes its rated range.
  claim every method except [calibrate, restore] { @written == old @written }
  claim every method { @rated == old @rated }

pub data Outcome { check: Check, verdict: Verdict }

pub data Reading {
  output: Millivolts,
  millibar: Int,
  unchecked_above: Millibar?,  // The calibration's richest gas, if this one may be far richer.
}

pub type Rejection = uncalibrated | flagged | expired

pub type PotRefusal =
  | too_low(needed: Pot)              // The cell has failed in a higher pot than this check has.
  | too_high(expected: Extrapolated)  // Its line would be above the rated maximum there.

pub type RestoreRefusal = nothing_lost | expired | flagged | bad_output

pub fn Cell.new(traits: Traits, rated: RatedRange) -> Cell {
  claim result.written is :uncalibrated and result.last_pass is none and result.rated == rated
  claim not result.gave_bad_output

  Cell { sensor: Sensor.new(traits), rated }
}

pub fn Cell.age(edit self, days: Days) {
  // The count of days keeps step with the model.
  claim Model.age(days: days) called and Model.age.calls.size == 1
  claim @days_since_pass == old @days_since_pass + days

  @sensor.age(days)
  @days_since_pass += days
}

pub fn Cell.set_limit(edit self, limit: Millivolts) { @sensor.set_limit(limit) }
pub fn Cell.condition(self) -> Condition { @sensor.condition() }

pub fn Cell.has_expired(self, valid_days: Days) -> Bool {
  @written is :calibrated(_) and @days_since_pass > valid_days
}

fn Cell.failed_pot(self) -> Pot? {
  if @written is :flagged(pot) { pot } else { none }
}

// A model that has lost a flag or made up a calibration is broken, so that ends the run.
pub fn Cell.standing(self) -> Standing {
  claim result == @written

  held = @sensor.standing()
  if held != @written {
    panic("the model's standing isn't the one last written to it")
  }

  held
}

// Exposes the cell to air, to pure oxygen and then to any pot, and writes the verdict to the model.
pub fn Cell.calibrate(edit self, ambient: Ambient, margin: Margin, pot: Pot? = none) -> Outcome
    fails OutOfRange | PotRefusal {
  proved require if pot is some(pressure) { pressure > ambient }

  spec passes = succeeds and result.verdict is :passed(_)
  spec is_limited = succeeds and result.verdict is :current_limited

  // 1. No gentler check. One that's gentler than a pot which the cell has failed does nothing.
  claim (fails PotRefusal.too_low(_)) == has_failed_higher_pot(old @written, pot)
  claim if fails PotRefusal.too_low(_) {
    Model.measure never called and Model.withdraw_calibration never called
  }

  // 2. Withdrawal. The old calibration goes before any gas, and never after the new one is in.
  claim before Model.measure(_, _, _) { Model.withdraw_calibration returned _ }
  claim before Model.withdraw_calibration(_) { Model.write_calibration never called }

  // 3. Outputs. The check holds what the model gave in each gas. An output is out of range exactly
  // when the model refuses it, by this cell's own rated range.
  claim if succeeds {
    result.check.ambient == ambient and was_measured(result.check, @rated)
  }

  claim (fails OutOfRange) == (Model.measure failed)
  claim before Model.measure(_, _, rated) { rated == old @rated }

  // 4. The pot. It's used exactly when the cell has passed at ambient pressure, and can't save one
  // that hasn't. No cell is passed or flagged where its line is above the rated maximum, and that's
  // the only pot that's too high.
  claim if succeeds {
    result.check.pot?.pressure == pot_to_use(result.check, margin, pot)
  }

  claim if fell_short_at_ambient(ambient, margin) { is_limited and result.check.pot is none }
  claim if fails PotRefusal.too_high(_) { was_pot_too_high(ambient, pot, @rated) }
  claim if succeeds and result.check.pot is some(used) {
    not is_above_rated(@rated, result.check.air, ambient, used.pressure)
  }

  // 5. The verdict. The model gets this check exactly when it passes, and the cell's flag exactly
  // when it's current-limited.
  claim if succeeds { result.verdict == result.check.judge(margin) }
  claim (Model.write_calibration called) == passes and (Model.flag called) == is_limited
  claim if succeeds {
    every Model.write_calibration(_, given) returned _ { given == result.check }
  }

  claim if is_limited {
    @written is :flagged(highest) and Model.flag(failed_pot: highest) called
  }

  // 6. What the cell holds afterward, field by field.
  claim @written == standing_after(old @written, if succeeds { some(result) } else { none })
  claim @last_pass == if passes { some(result.check) } else { old @last_pass }
  claim @days_since_pass == if passes { 0 } else { old @days_since_pass }
  claim @gave_bad_output == (had_bad_output(ambient) or (old @gave_bad_output and not passes))

  // 7. No false pass. Only these four claims follow from others, in rules 3 to 6. They go by the
  // calibration that's left, and are kept to catch a slip in those rules.
  claim if @written is :calibrated(held) { Model.write_calibration(calibration: held) returned _ }
  claim if @written is :calibrated(held) { passed_every_gas(held, margin, pot) }
  claim if @written is :calibrated(held) { was_checked_in_rich_gas(held) }
  claim every line: Line, limit: Int {
    // `read` relies on this one, which holds whatever the cell's limit is.
    if @written is :calibrated(held) and outputs_follow(line, limit) { was_on_line(held, line) }
  }

  // A cell that has failed in the pot would pass a gentler check.
  failed_pot = @failed_pot()
  if failed_pot is some(needed) and not (pot is some(given) and given >= needed) {
    fail PotRefusal.too_low(needed)
  }

  // This comes before any gas, so that a cell that can't finish the check doesn't keep its old
  // calibration.
  @sensor.withdraw_calibration()
  if @written is :calibrated(_) { @written = :uncalibrated }

  check = @expose(ambient, margin, pot) catch OutOfRange(failure) {
    @gave_bad_output = true
    fail failure
  }

  verdict = check.judge(margin)
  match verdict {
    :passed(passed) => {
      @sensor.write_calibration(passed)
      @written = :calibrated(passed)
      @last_pass = passed
      @days_since_pass = 0
      @gave_bad_output = false
    }
    :current_limited => {
      // A pot that the cell went into is at least as high as any that it had failed.
      highest_failed: Pot? = check.pot?.pressure else failed_pot
      @sensor.flag(highest_failed)
      @written = :flagged(highest_failed)
    }
    :no_output => @gave_bad_output = true
  }

  Outcome { check, verdict }
}

// Measures the cell in each gas of a check. It goes into the pot only if it has passed so far.
fn Cell.expose(self, ambient: Ambient, margin: Margin, pot: Pot?) -> Check {
  air = @sensor.measure(ambient * air_oxygen_per_mille, @rated)
  oxygen = @sensor.measure(ambient * pure_oxygen_per_mille, @rated)
  var check = Check { air, oxygen, ambient }
  if pot is some(pressure) and check.judge(margin) is :passed(_) {
    // Even a sound cell stops rising somewhere above its rated range, and would be flagged there.
    expected = check.expected_at(pressure)
    if expected.units > @rated.high.units { fail PotRefusal.too_high(expected) }
    output = @sensor.measure(pressure * pure_oxygen_per_mille, @rated)
    check.pot = Exposure { pressure, output }
  }

  check
}

// The terms of `calibrate`'s claims follow, in the order of its rules.

spec fn has_failed_higher_pot(standing: Standing, pot: Pot?) -> Bool {
  standing is :flagged(some(failed)) and if pot is some(pressure) { pressure < failed }
}

// Whether each output in the check is one that the model gave in that gas, and is in range.
spec fn was_measured(check: Check, rated: RatedRange) -> Bool {
  gave_rated_output(air_at(check.ambient), check.air, rated)
    and gave_rated_output(pure_oxygen_at(check.ambient), check.oxygen, rated)
    and if check.pot is some(pot) {
      gave_rated_output(pure_oxygen_at(pot.pressure), pot.output, rated)
    }
}

spec fn gave_rated_output(gas: Int, output: Millivolts, rated: RatedRange) -> Bool {
  Model.measure(oxygen: gas) returned output and is_rated(rated, output)
}

spec fn pot_to_use(check: Check, margin: Margin, pot: Pot?) -> Pot? {
  if check.air > 0 and not is_short_in_oxygen(check, margin) { pot } else { none }
}

// This goes by the model's answers, so it covers a check that's then refused.
spec fn fell_short_at_ambient(ambient: Ambient, margin: Margin) -> Bool {
  any Model.measure(_, thin, _) returned air {
    any Model.measure(_, pure, _) returned oxygen {
      thin == air_at(ambient)
        and pure == pure_oxygen_at(ambient)
        and is_short_in_oxygen(Check { air, oxygen, ambient }, margin)
    }
  }
}

spec fn was_pot_too_high(ambient: Ambient, pot: Pot?, rated: RatedRange) -> Bool {
  pot is some(pressure)
    and any Model.measure(_, gas, _) returned air {
      gas == air_at(ambient) and is_above_rated(rated, air, ambient, pressure)
    }
}

// Whether the line from air, rounded down, is above the rated maximum at this pressure.
spec fn is_above_rated(rated: RatedRange, air: Millivolts, ambient: Ambient, pot: Int) -> Bool {
  1000 * air.units * pot >= (rated.high.units + 1) * 209 * ambient
}

// A pass is all that leaves a calibration or clears a flag. A failure in the pot flags the cell at
// that pressure, and one at ambient keeps any pressure that it had. A refused check has no outcome.
spec fn standing_after(earlier: Standing, outcome: Outcome?) -> Standing {
  match outcome?.verdict {
    some(:passed(calibration)) => :calibrated(calibration)
    some(:current_limited) if outcome?.check.pot is some(pot) => :flagged(pot.pressure)
    some(:current_limited) => if earlier is :flagged(_) { earlier } else { :flagged(none) }
    some(:no_output) | none => if earlier is :flagged(_) { earlier } else { :uncalibrated }
  }
}

// An output is bad if it's out of range in any gas, or there's none in air.
pub spec fn had_bad_output(ambient: Ambient) -> Bool {
  Model.measure failed or Model.measure(oxygen: air_at(ambient)) returned 0
}

// No cell passes by skipping the pot, or with an output that's too far below the line.
spec fn passed_every_gas(held: Calibration, margin: Margin, pot: Pot?) -> Bool {
  held.pot?.pressure == pot
    and not is_short_in_oxygen(held, margin)
    and not is_short_in_pot(held, margin)
}

// Thin gas hides wear, so no cell passes without giving its output in at least 500 mbar of oxygen.
spec fn was_checked_in_rich_gas(held: Calibration) -> Bool {
  any Model.measure(_, gas, _) returned output {
    gas >= pure_oxygen_at(500) and output == held.oxygen
  }
}

// Writes the calibration from the cell's last pass back to the model, and returns it.
pub fn Cell.restore(edit self, valid_days: Days) -> Calibration fails RestoreRefusal {
  // It's refused for the first of these reasons that applies, and for no other.
  spec has_lost = (old @last_pass) is not none and (old @written) is not :calibrated(_)
  claim (fails RestoreRefusal.nothing_lost) == not has_lost
  claim (fails RestoreRefusal.expired) == (has_lost and @days_since_pass > valid_days)
  claim (fails RestoreRefusal.flagged)
    == (has_lost and @days_since_pass <= valid_days and old @written is :flagged(_))
  claim (fails RestoreRefusal.bad_output)
    == (has_lost
      and @days_since_pass <= valid_days
      and old @written is :uncalibrated
      and @gave_bad_output)

  // The cell and the model both get the whole of the last pass.
  claim if succeeds {
    old @last_pass == result
      and @written == :calibrated(result)
      and Model.write_calibration(calibration: result) returned _
  }

  // That's all that it asks of the model, and a refusal changes nothing.
  claim never uses Model except [Model.write_calibration]
  claim Model.write_calibration.calls.size == if succeeds { 1 } else { 0 }
  claim if fails { identical(self, old self) }

  // The days go on counting from the pass.
  claim @days_since_pass == old @days_since_pass

  lost = @last_pass else fail RestoreRefusal.nothing_lost
  if @written is :calibrated(_) { fail RestoreRefusal.nothing_lost }
  if @days_since_pass > valid_days { fail RestoreRefusal.expired }

  // Writing a calibration would clear the flag, which only a fresh pass may do.
  if @written is :flagged(_) { fail RestoreRefusal.flagged }
  if @gave_bad_output { fail RestoreRefusal.bad_output }

  @sensor.write_calibration(lost)
  @written = :calibrated(lost)
  lost
}

// Exposes the cell to a gas with this much oxygen, and converts its output.
pub fn Cell.read(self, gas: Millibar, valid_days: Days) -> Reading fails Rejection | OutOfRange {
  // There's a reading exactly when the model holds a calibration, the cell hasn't outlived it, and
  // the output is in range.
  claim succeeds
    == (Model.standing returned :calibrated(_)
      and @days_since_pass <= valid_days
      and not Model.measure failed)
  claim before Model.measure(_, _, rated) { rated == @rated }
  claim if succeeds {
    Model.measure(oxygen: gas * 1000) returned result.output and is_rated(@rated, result.output)
  }

  // Whatever the model says, there's none from a cell that's flagged, not calibrated or expired.
  claim (fails Rejection.flagged) == (@written is :flagged(_))
  claim (fails Rejection.uncalibrated) == (@written is :uncalibrated)
  claim (fails Rejection.expired) == (@written is :calibrated(_) and @days_since_pass > valid_days)

  // It's that output by that calibration, rounded down.
  claim if succeeds {
    last Model.standing returned :calibrated(held)
      and @written == :calibrated(held)
      and is_supported(held, result.output, result.millibar)
      and not is_supported(held, result.output, result.millibar + 1)
  }

  // It never shows more oxygen than the gas has, unless the cell has risen above the line that it
  // was on when it passed.
  claim every line: Line {
    if succeeds
        and @written is :calibrated(held)
        and was_on_line(held, line)
        and outputs_stay_under(line) {
      result.millibar <= gas
    }
  }

  // Without a mark, it isn't held down by a limit that's still 90% or more of the check's output.
  claim every line: Line, limit: Int {
    if succeeds
        and result.unchecked_above is none
        and @written is :calibrated(held)
        and outputs_follow(line, limit)
        and 100 * limit >= 90 * (held.pot?.output else held.oxygen).units {
      result.output.units == line.at(1000 * gas)
    }
  }

  held = match @standing() {
    :calibrated(written) => written
    :uncalibrated => fail Rejection.uncalibrated
    :flagged(_) => fail Rejection.flagged
  }

  if @has_expired(valid_days) { fail Rejection.expired }

  output = @sensor.measure(gas * 1000, @rated)
  prove every line: Line {
    if was_on_line(held, line) and output.units <= line.at(1000 * gas) {
      partial_pressure(held, output) <= gas
    }
  } by {
    never_overstates(held, line, gas, output)
  }

  Reading {
    output,
    millibar: partial_pressure(held, output),
    unchecked_above: if is_unchecked(held, output) { held.richest().pressure } else { none },
  }
}

pub spec fn keeps_failed_pot(earlier: Standing, later: Standing) -> Bool {
  if earlier is :flagged(some(failed)) {
    match later {
      :uncalibrated => false
      :flagged(highest) => highest is some(pressure) and pressure >= failed
      :calibrated(held) => held.pot is some(pot) and pot.pressure >= failed
    }
  }
}

// The oxygen in each gas at this pressure, in microbar. These don't use the code's constants, so
// that a slip in one of those can't change the claims too.
spec fn air_at(millibar: Int) -> Int { millibar * 209 }
spec fn pure_oxygen_at(millibar: Int) -> Int { millibar * 1000 }

spec fn is_rated(rated: RatedRange, output: Millivolts) -> Bool {
  rated.low <= output <= rated.high
}

// These two are what's assumed of the C model, where a claim names them. model.tests tries both.
spec fn outputs_follow(line: Line, limit: Int) -> Bool {
  every Model.measure(_, oxygen, _) returned output { output.units == min(line.at(oxygen), limit) }
}

spec fn outputs_stay_under(line: Line) -> Bool {
  every Model.measure(_, oxygen, _) returned output { output.units <= line.at(oxygen) }
}

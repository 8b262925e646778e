// The arithmetic of a calibration: judging a pure-oxygen check, and converting a cell's output.
import ./units { Ambient, Millibar, Millivolts, air_oxygen_per_mille }

// How far the output in oxygen may fall below the line from air, in percent. A margin near 80 would
// pass a cell whose output doesn't rise at all.
pub type Margin = Decimal(2) where 0 <= it <= 50

// A whole, in a Margin's units.
const hundred_percent = 10_000

// A cell's output in pure oxygen at some pressure.
pub data Exposure { pressure: Millibar, output: Millivolts }

// A cell's outputs in air and in pure oxygen, both at the ambient pressure, and then in the pot if
// it went in.
pub data Check { air: Millivolts, oxygen: Millivolts, ambient: Ambient, pot: Exposure? = none }

// A check that has a slope to convert by.
pub type Calibration = Check where it.air > 0 and it.oxygen > 0

// Millivolts on the line from air, which can be more than any cell gives.
pub type Extrapolated = Decimal(3)

pub type Verdict = passed(Calibration) | current_limited | no_output

pub fn Check.judge(self, margin: Margin) -> Verdict {
  // A cell is flagged exactly when it falls short by more than the margin, in either gas.
  claim (result is :current_limited)
    == (is_short_in_oxygen(self, margin) or is_short_in_pot(self, margin))
  claim (result is :no_output) == (@air == 0)
  claim if result is :passed(calibration) { calibration == self }

  // Whatever the margin, a cell whose output doesn't even double in pure oxygen never passes.
  claim if @oxygen.units <= 2 * @air.units { result is not :passed(_) }

  if @air == 0 { return :no_output }
  if @falls_short(@at_ambient(), margin) { return :current_limited }
  if @pot is some(pot) and @falls_short(pot, margin) { return :current_limited }
  :passed(self)
}

fn Check.at_ambient(self) -> Exposure { Exposure { pressure: @ambient, output: @oxygen } }

pub fn Check.richest(self) -> Exposure { @pot else @at_ambient() }

// Both sides are multiplied out, so that no rounding can decide a close case.
fn Check.falls_short(self, exposure: Exposure, margin: Margin) -> Bool {
  measured = exposure.output.units * air_oxygen_per_mille * @ambient * hundred_percent
  least_allowed = @air.units * 1000 * exposure.pressure * (hundred_percent - margin.units)
  measured < least_allowed
}

// The line from air reaches air / 20.9% in pure oxygen.
pub spec fn is_short_in_oxygen(check: Check, margin: Margin) -> Bool {
  10_000 * (1000 * check.air.units - 209 * check.oxygen.units)
    > margin.units * 1000 * check.air.units
}

// In the pot, it reaches air × pressure / (20.9% of ambient).
pub spec fn is_short_in_pot(check: Check, margin: Margin) -> Bool {
  check.pot is some(pot)
    and 10_000 * (1000 * check.air.units * pot.pressure - 209 * check.ambient * pot.output.units)
      > margin.units * 1000 * check.air.units * pot.pressure
}

// A cell whose output has stopped rising can't get past a pot that it failed by taking a higher
// one.
pub proof fn higher_pot_is_no_gentler(
  check: Check,
  failed: Exposure,
  higher: Millibar,
  margin: Margin,
) {
  require Check { ..check, pot: failed }.judge(margin) is :current_limited
  require higher >= failed.pressure
  claim Check { ..check, pot: Exposure { ..failed, pressure: higher } }.judge(margin)
    is :current_limited
}

// Returns where the line from air reaches pure oxygen at this pressure, rounded down.
pub fn Check.expected_at(self, pressure: Millibar) -> Extrapolated {
  Extrapolated.units(@air.units * 1000 * pressure / (air_oxygen_per_mille * @ambient))
}

// Returns the partial pressure of oxygen in whole millibar, rounded down.
//
// Air and oxygen each give a line through zero, and this takes the lower answer. A cell can pass
// with its oxygen output a little low, and that line alone would overstate thinner gas. The output
// in air was cut to whole microvolts, so its line goes through the next one up, which the cell
// didn't reach.
pub fn partial_pressure(calibration: Calibration, output: Millivolts) -> Int {
  claim is_supported(calibration, output, result)
  claim not is_supported(calibration, output, result + 1)

  // A cell that gives no more than it did in air never shows more oxygen than air has.
  claim if output <= calibration.air { 1000 * result <= 209 * calibration.ambient }

  scaled = output.units * calibration.ambient
  by_air = scaled * air_oxygen_per_mille / ((calibration.air.units + 1) * 1000)
  by_oxygen = scaled / calibration.oxygen.units
  min(by_air, by_oxygen)
}

// Whether the cell's limit could be what's holding this output down, for all that the check showed.
// The band starts below the output in the richest gas, because a limit goes on falling afterward.
pub fn is_unchecked(calibration: Calibration, output: Millivolts) -> Bool {
  10 * output.units >= 9 * calibration.richest().output.units
}

// Whether the output stands for at least this many millibar, by both points of the calibration.
pub spec fn is_supported(calibration: Calibration, output: Millivolts, millibar: Int) -> Bool {
  millibar * calibration.oxygen.units <= output.units * calibration.ambient
    and millibar * (calibration.air.units + 1) * 1000 <= output.units * calibration.ambient * 209
}

// A cell's true response, which the command never knows: `microvolts` for each `microbar` of
// oxygen.
pub data Line { microvolts: Int, microbar: Int } where microvolts > 0 and microbar > 0

// The output on the line, cut to whole microvolts.
pub spec fn Line.at(self, oxygen_microbar: Int) -> Int { @microvolts * oxygen_microbar / @microbar }

pub spec fn was_on_line(calibration: Calibration, line: Line) -> Bool {
  calibration.air.units == line.at(209 * calibration.ambient)
}

// Take any cell which was on its line in air. However it has drifted down or been limited since, it
// never reads above the gas.
pub proof fn never_overstates(
  calibration: Calibration,
  line: Line,
  gas: Millibar,
  output: Millivolts,
) {
  require was_on_line(calibration, line)
  require output.units <= line.at(1000 * gas)
  claim partial_pressure(calibration, output) <= gas

  above_air = calibration.air.units + 1
  air_microbar = 209 * calibration.ambient
  prove line.microvolts * air_microbar <= above_air * line.microbar
  prove output.units * line.microbar <= line.microvolts * 1000 * gas

  // Scaling the second bound lets the first one cancel the slope, which nobody knows.
  prove output.units * line.microbar * air_microbar <= line.microvolts * air_microbar * 1000 * gas
}

// The words of each answer, which the bench prints after the cell's name.
import ./calibration { Check }
import ./cell { Outcome, PotRefusal, Reading, Rejection, RestoreRefusal }
import ./model { Condition, OutOfRange, RatedRange, Standing }

// A cell that's in one of these states is described alike by every step.
const uncalibrated = "not calibrated"
const flagged = "flagged as current-limited"
const expired = "calibration expired"

pub fn checked(outcome: Outcome) -> Text {
  match outcome.verdict {
    :passed(_) => "calibrated: {describe_outputs(outcome.check)}"
    :current_limited => "CURRENT-LIMITED: {describe_outputs(outcome.check)}"
    :no_output => check_refused_for("no output in air")
  }
}

pub fn check_out_of_range(failure: OutOfRange, rated: RatedRange) -> Text {
  check_refused_for(describe_out_of_range(failure, rated))
}

pub fn pot_refused(refusal: PotRefusal, rated: RatedRange) -> Text {
  check_refused_for(match refusal {
    :too_low(needed) => "needs a pot of at least {needed} mbar"
    :too_high(expected) => "the pot would give {expected} mV, above the rated {rated.high} mV"
  })
}

fn check_refused_for(reason: Str) -> Text { "calibration refused: {reason}" }

pub fn restored(calibration: Check) -> Text { "restored: {describe_calibration(calibration)}" }

pub fn restore_refused(refusal: RestoreRefusal) -> Text {
  reason = match refusal {
    :nothing_lost => "nothing to restore"
    :expired => expired
    :flagged => flagged
    :bad_output => "bad output since its last pass"
  }

  "restore refused: {reason}"
}

pub fn reading(taken: Reading) -> Text {
  shown = "{taken.millibar} mbar ({taken.output} mV)"
  pressure = taken.unchecked_above else return shown
  "at least {shown}, unchecked above {pressure} mbar"
}

pub fn reading_rejected(rejection: Rejection) -> Text {
  reading_rejected_for(match rejection {
    :uncalibrated => uncalibrated
    :flagged => flagged
    :expired => expired
  })
}

pub fn reading_out_of_range(failure: OutOfRange, rated: RatedRange) -> Text {
  reading_rejected_for(describe_out_of_range(failure, rated))
}

fn reading_rejected_for(reason: Str) -> Text { "reading rejected: {reason}" }

pub fn status(standing: Standing, has_expired: Bool, condition: Condition) -> Text {
  state: Text = match standing {
    :uncalibrated => uncalibrated
    :flagged(none) => flagged
    :flagged(some(pot)) => "{flagged} at {pot} mbar"
    :calibrated(_) if has_expired => expired
    :calibrated(held) => describe_calibration(held)
  }

  age = condition.age_days.with_noun("day", "days")
  drift = condition.drift.text().without_trailing_zeros()
  "{age} old, drift {drift}%, limit {condition.limit} mV, {state}"
}

fn describe_outputs(check: Check) -> Text {
  expected = check.expected_at(check.ambient)
  outputs = "air {check.air} mV, oxygen {check.oxygen} mV, expected {expected} mV"
  pot = check.pot else return outputs
  expected_in_pot = check.expected_at(pot.pressure)
  "{outputs}, pot {pot.output} mV at {pot.pressure} mbar, expected {expected_in_pot} mV"
}

fn describe_calibration(held: Check) -> Text {
  outputs = "calibrated at {held.air} mV in air and {held.oxygen} mV in oxygen"
  pot = held.pot else return outputs
  "{outputs}, checked to {pot.pressure} mbar"
}

fn describe_out_of_range(failure: OutOfRange, rated: RatedRange) -> Text {
  "{failure.output} mV is outside the rated {rated.low} to {rated.high} mV"
}

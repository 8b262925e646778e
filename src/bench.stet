// The cells of one run. Each step is carried out here, and its answer is printed.
import ./calibration { Margin }
import ./cell { Cell, Rejection }
import ./model { OutOfRange, RatedRange }
import ./steps { NewCell, Step }
import ./units { Ambient, Days, Millibar, Millivolts }

pub type Bench { ambient: Ambient, margin: Margin, cells: Map<Text, Cell> = Map() }

// A step is `refused` if it shows a fault in the cell, or asks for a reading that can't be given.
pub type Ending = done | refused

pub type NameError = unknown(Text) | taken(Text)

pub NameError is Shown {
  fn text(self) -> LogLine {
    match self {
      :unknown(name) => "there's no cell named {name}"
      :taken(name) => "there's already a cell named {name}"
    }
  }
}

pub fn Bench.new(ambient: Ambient, margin: Margin) -> Bench { Bench { ambient, margin } }

pub fn Bench.run(edit self, step: Step) -> Ending fails NameError {
  match step {
    :cell(name, options) => @add(name, options)
    :calibrate(name) => @calibrate(name)
    :read(name, gas) => @read(name, gas)
    :age(name, days) => @age(name, days)
    :limit(name, limit) => @set_limit(name, limit)
    :status(name) => @status(name)
  }
}

fn Bench.add(edit self, name: Str, options: NewCell) -> Ending {
  // Replacing a cell would lose its flag.
  if @cells.has(name) { fail NameError.taken(name) }
  @cells[name] = Cell.new(options.traits(), options.rated())
  :done
}

fn Bench.calibrate(edit self, name: Str) -> Ending {
  edit found = @cells.get(name) else fail NameError.unknown(name)
  outcome = found.calibrate(@ambient, @margin) catch e {
    return refuse(name, "calibration refused: {describe_out_of_range(e, found.rated)}")
  }

  check = outcome.check
  outputs = "air {check.air} mV, oxygen {check.oxygen} mV, expected {check.expected_oxygen()} mV"
  match outcome.verdict {
    :passed(_) => report(name, "calibrated: {outputs}")
    :current_limited => refuse(name, "CURRENT-LIMITED: {outputs}")
    :no_output => refuse(name, "calibration refused: no output in air")
  }
}

fn Bench.read(self, name: Str, gas: Millibar) -> Ending {
  found = @cells.get(name) else fail NameError.unknown(name)
  reading = found.read(gas) catch e {
    reason: Text = match e {
      Rejection(:uncalibrated) => "not calibrated"
      Rejection(:flagged) => "flagged as current-limited"
      OutOfRange(failure) => describe_out_of_range(failure, found.rated)
    }

    return refuse(name, "reading rejected: {reason}")
  }

  report(name, "{reading.millibar} mbar ({reading.output} mV)")
}

fn Bench.age(edit self, name: Str, days: Days) -> Ending {
  edit found = @cells.get(name) else fail NameError.unknown(name)
  found.age(days)
  :done
}

fn Bench.set_limit(edit self, name: Str, limit: Millivolts) -> Ending {
  edit found = @cells.get(name) else fail NameError.unknown(name)
  found.set_limit(limit)
  :done
}

fn Bench.status(self, name: Str) -> Ending {
  found = @cells.get(name) else fail NameError.unknown(name)
  standing: Text = match found.standing() {
    :uncalibrated => "not calibrated"
    :flagged => "flagged as current-limited"
    :calibrated(held) => "calibrated at {held.air} mV in air and {held.oxygen} mV in oxygen"
  }

  condition = found.condition()
  age = condition.age_days.with_noun("day", "days")
  drift = condition.drift.text().without_trailing_zeros()
  report(name, "{age} old, drift {drift}%, limit {condition.limit} mV, {standing}")
}

fn describe_out_of_range(failure: OutOfRange, rated: RatedRange) -> Text {
  "{failure.output} mV is outside the rated {rated.low} to {rated.high} mV"
}

fn report(name: Str, answer: Str) -> Ending {
  Console.print("{name}: {answer}")
  :done
}

fn refuse(name: Str, answer: Str) -> Ending {
  Console.print("{name}: {answer}")
  :refused
}

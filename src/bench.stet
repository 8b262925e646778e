// The cells of one run. Each step is carried out here, and its answer is printed.
// answers.stet has the words.
import io
import ./answers
import ./calibration { Margin }
import ./cell { Cell, PotRefusal, Reading, Rejection, had_bad_output, keeps_failed_pot }
import ./model { Model, OutOfRange }
import ./steps { NewCell, Step }
import ./units { Ambient, Days, Millibar, Millivolts, Pot }

pub type Bench {
  ambient: Ambient,
  margin: Margin,
  valid_days: Days,
  cells: Map<Text, Cell> = Map(),
}
  claim every method {
    @ambient == old @ambient and @margin == old @margin and @valid_days == old @valid_days
  }

  // No cell is lost, or given another rated range.
  claim every method {
    every name, was in old @cells { @cells.get(name) is some(now) and now.rated == was.rated }
  }

  // No step lets a cell off a pot that it has failed.
  claim every method {
    every name, was in old @cells {
      @cells.get(name) is some(now) and keeps_failed_pot(was.written, now.written)
    }
  }

// A step is `refused` if it shows a fault in the cell, or asks for something that can't be given.
pub type Ending = done | refused

pub type Mistake = unknown(Text) | taken(Text) | pot_not_above(Ambient)

pub Mistake is Shown {
  fn text(self) -> LogLine {
    match self {
      :unknown(name) => "there's no cell named {name}"
      :taken(name) => "there's already a cell named {name}"
      :pot_not_above(ambient) => "--pot: has to be above the ambient pressure of {ambient} mbar"
    }
  }
}

pub fn Bench.new(ambient: Ambient, margin: Margin, valid_days: Days) -> Bench {
  claim result.ambient == ambient and result.margin == margin and result.valid_days == valid_days
  claim result.cells.is_empty()

  Bench { ambient, margin, valid_days }
}

pub fn Bench.run(edit self, step: Step) -> Ending fails Mistake {
  // 1. Steps. These are carried out as they were written.
  claim if step is :cell(name, options) { Bench.add(name: name, options: options) called }
  claim if step is :calibrate(name, options) {
    Bench.calibrate(name: name, pot: options.pot) called
  }

  claim if step is :restore(name) { Bench.restore(name: name) called }
  claim if step is :read(name, gas) {
    Bench.read(name: name, gas: gas) called and Bench.read.calls.size == 1
  }

  // A check or a reading takes the cell as it is, since lifting its limit would hide its wear.
  claim before Model.set_limit(_, given) { step is :limit(_, limit) and given == limit }
  claim before Model.age(_, given) { step is :age(_, days) and given == days }

  // 2. What each cell holds afterward. Its standing changes only by a step that calibrates or
  // restores that cell, and starts uncalibrated.
  claim every name, now in @cells {
    match (old @cells).get(name) {
      some(was) => now.written == was.written
        or (step is :calibrate(named, _) and named == name)
        or (step is :restore(named) and named == name and was.written is :uncalibrated)
      none => now.written is :uncalibrated and step is :cell(named, _) and named == name
    }
  }

  // Its last pass is whatever its latest `calibrate` step to leave it calibrated gave it, so a new
  // cell has none. That's the only calibration that it can hold.
  claim every name, now in @cells {
    now.last_pass == match step {
      :calibrate(named, _) if succeeds and named == name and now.written is :calibrated(held) =>
        some(held)
      else => (old @cells).get(name)?.last_pass
    }
  }

  // Its count of days is all that it has been aged by since it last passed.
  claim every name, was in old @cells {
    @cells.get(name) is some(now)
      and now.days_since_pass == match step {
        :age(named, days) if named == name => was.days_since_pass + days
        :calibrate(named, _) if succeeds and named == name and now.written is :calibrated(_) => 0
        else => was.days_since_pass
      }
  }

  // A bad output in a check counts against the cell that was named, until that cell passes. No
  // other step records one or forgets it.
  claim every name, now in @cells {
    now.gave_bad_output == match step {
      :calibrate(named, _) if succeeds and named == name => had_bad_output(@ambient)
        or ((old @cells)[name].gave_bad_output and now.written is not :calibrated(_))
      else => (old @cells).get(name) is some(was) and was.gave_bad_output
    }
  }

  // 3. Readings. None comes from a cell that has aged more than the valid days since it last
  // passed, or has given a bad output in a check since then.
  claim every Cell.read(asked, _, _) returned _ { asked.days_since_pass <= @valid_days }
  claim every Cell.read(asked, _, _) returned _ { not asked.gave_bad_output }

  // The rest look like claims of `Bench.read`, but those only cover what happens inside it. These
  // add that no other step takes a reading, that the cell isn't changed first, and that nothing is
  // printed around the answer.
  claim before Cell.read(asked, asked_gas, valid_days) {
    step is :read(name, gas)
      and (old @cells).get(name) is some(named)
      and identical(asked, named)
      and asked_gas == gas
      and valid_days == old @valid_days
  }

  claim every Cell.read(asked, _, _) returned reading {
    step is :read(name, _) and has_printed_reading(name, asked, reading)
  }

  claim if step is :read(_, _) { Console.print.calls.size <= 1 }

  match step {
    :cell(name, options) => @add(name, options)
    :calibrate(name, options) => @calibrate(name, options.pot)
    :restore(name) => @restore(name)
    :read(name, gas) => @read(name, gas)
    :age(name, days) => @age(name, days)
    :limit(name, limit) => @set_limit(name, limit)
    :status(name) => @status(name)
  }
}

fn Bench.add(edit self, name: Str, options: NewCell) -> Ending {
  claim succeeds == not (old @cells).has(name)
  claim every other, was in old @cells { @cells.get(other) is some(now) and identical(now, was) }
  claim if succeeds {
    @cells.get(name) is some(added)
      and added.rated.low == options.rated_min
      and added.rated.high == options.rated_max
  }

  // Replacing a cell would lose its flag.
  if @cells.has(name) { fail Mistake.taken(name) }
  @cells[name] = Cell.new(options.traits(), options.rated())
  :done
}

fn Bench.calibrate(edit self, name: Str, pot: Pot?) -> Ending {
  // It checks the cell that was named, once, at this run's pressure and margin, and with that pot.
  claim succeeds == ((old @cells).has(name) and if pot is some(pressure) { pressure > @ambient })
  claim Cell.calibrate.calls.size == if succeeds { 1 } else { 0 }
  claim before Cell.calibrate(checked, ambient, margin, given_pot) {
    (old @cells).get(name) is some(named)
      and identical(checked, named)
      and ambient == old @ambient
      and margin == old @margin
      and given_pot == pot
  }

  // A line with a mistake isn't a check.
  claim if fails { identical(@cells, old @cells) }

  // The bench keeps the cell as the check left it, and the step is refused unless it passed.
  claim every Cell.calibrate(checked, _, _, _) returned _ {
    @cells.get(name) is some(kept) and identical(kept, checked)
  }

  claim every Cell.calibrate(checked, _, _, _) failed _ {
    @cells.get(name) is some(kept) and identical(kept, checked)
  }

  claim if succeeds {
    (result is :done) == (@cells[name].written is :calibrated(_))
  }

  if pot is some(pressure) and pressure <= @ambient { fail Mistake.pot_not_above(@ambient) }
  edit found = @cells.get(name) else fail Mistake.unknown(name)
  outcome = found.calibrate(@ambient, @margin, pot) catch e {
    print_answer(name, match e {
      OutOfRange(failure) => answers.check_out_of_range(failure, found.rated)
      PotRefusal(refusal) => answers.pot_refused(refusal, found.rated)
    })

    return :refused
  }

  print_answer(name, answers.checked(outcome))
  if outcome.verdict is :passed(_) { :done } else { :refused }
}

fn Bench.restore(edit self, name: Str) -> Ending {
  // It restores the cell that was named exactly when that has lost a calibration which is still
  // good, and has neither been flagged nor given a bad output since.
  claim succeeds == (old @cells).has(name)
  claim (succeeds and result is :done)
    == ((old @cells).get(name) is some(was)
      and was.written is :uncalibrated
      and was.last_pass is not none
      and not was.gave_bad_output
      and was.days_since_pass <= @valid_days)
  claim if succeeds and result is :done {
    (old @cells)[name].last_pass is some(lost) and @cells[name].written == :calibrated(lost)
  }

  // It asks nothing else of the model, and no cell changes unless it works.
  claim never uses Model except [Cell.restore]
  claim if fails or result is :refused {
    every other, was in old @cells { @cells.get(other) is some(now) and identical(now, was) }
  }

  edit found = @cells.get(name) else fail Mistake.unknown(name)
  restored = found.restore(@valid_days) catch e {
    print_answer(name, answers.restore_refused(e))
    return :refused
  }

  print_answer(name, answers.restored(restored))
  :done
}

fn Bench.read(self, name: Str, gas: Millibar) -> Ending {
  // It reads the cell that was named, once, in the gas that was asked for.
  claim succeeds == @cells.has(name)
  claim Cell.read.calls.size == if succeeds { 1 } else { 0 }
  claim before Cell.read(asked, asked_gas, valid_days) {
    @cells.has(name)
      and identical(asked, @cells[name])
      and asked_gas == gas
      and valid_days == @valid_days
  }

  // All that it prints is that reading, or else why there's none. These claims spell out the words
  // themselves, so that they check the ones in answers.stet.
  claim (succeeds and result is :done) == (Cell.read returned _)
  claim every Cell.read(asked, _, _) returned reading { has_printed_reading(name, asked, reading) }

  claim if @cells.get(name) is some(named) and named.written is :flagged(_) {
    io.printed() == "{name}: reading rejected: flagged as current-limited\n"
  }

  claim if @cells.get(name) is some(named) and named.written is :uncalibrated {
    io.printed() == "{name}: reading rejected: not calibrated\n"
  }

  claim if @cells.get(name) is some(named)
      and named.written is :calibrated(_)
      and named.days_since_pass > @valid_days {
    io.printed() == "{name}: reading rejected: calibration expired\n"
  }

  claim every Cell.read(asked, _, _) failed e {
    if e is OutOfRange(failure) {
      io.printed()
        == "{name}: reading rejected: {failure.output} mV is outside the rated {asked.rated.low} to {asked.rated.high} mV\n"
    }
  }

  claim if fails { Console.print never called }

  found = @cells.get(name) else fail Mistake.unknown(name)
  reading = found.read(gas, @valid_days) catch e {
    print_answer(name, match e {
      Rejection(rejection) => answers.reading_rejected(rejection)
      OutOfRange(failure) => answers.reading_out_of_range(failure, found.rated)
    })

    return :refused
  }

  print_answer(name, answers.reading(reading))
  :done
}

// A reading is marked exactly when its output is 90% or more of the one in the richest gas of the
// cell's last calibration.
spec fn has_printed_reading(name: Str, asked: Cell, reading: Reading) -> Bool {
  asked.written is :calibrated(held)
    and if 100 * reading.output.units >= 90 * (held.pot?.output else held.oxygen).units {
      io.printed()
        == "{name}: at least {reading.millibar} mbar ({reading.output} mV), unchecked above {held.pot?.pressure else held.ambient} mbar\n"
    } else {
      io.printed() == "{name}: {reading.millibar} mbar ({reading.output} mV)\n"
    }
}

fn Bench.age(edit self, name: Str, days: Days) -> Ending {
  edit found = @cells.get(name) else fail Mistake.unknown(name)
  found.age(days)
  :done
}

fn Bench.set_limit(edit self, name: Str, limit: Millivolts) -> Ending {
  edit found = @cells.get(name) else fail Mistake.unknown(name)
  found.set_limit(limit)
  :done
}

fn Bench.status(self, name: Str) -> Ending {
  found = @cells.get(name) else fail Mistake.unknown(name)
  answer = answers.status(found.standing(), found.has_expired(@valid_days), found.condition())
  print_answer(name, answer)
  :done
}

fn print_answer(name: Str, answer: Str) { Console.print("{name}: {answer}") }

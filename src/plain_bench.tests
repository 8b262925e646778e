// A slow, plain version of the whole command, C model included, for end_to_end/against_plain.tests
// to compare it with. It shares no code with the real one, so that one slip can't change both.
// Outputs are in microvolts.

// Each of these has only a few values, so that drawn steps often meet.
pub type Name = a | b | c

pub table Strength | air: Int | drift_ppm: Int | wear: Int {
  typical          | 10_500   | 100            | 125
  weak             | 1006     | 300            | 0
  strong           | 26_000   | 0              | 50
}

// `tight` ends exactly at what a new, typical cell gives in air and in oxygen at 1013 mbar.
pub table Rating | low: Int | high: Int {
  usual          | 1000     | 130_000
  tight          | 10_500   | 50_239
  short          | 0        | 45_000
  any_output     | 0        | 1_000_000
}

// A new, typical cell at 1013 mbar needs 47.728 mV to pass a margin of 5%, and 75.384 mV in a pot
// at 1600 mbar.
pub table Limit | microvolts: Int {
  sound         | 150_000
  just_passing  | 47_728
  just_failing  | 47_727
  pot_passing   | 75_384
  pot_failing   | 75_383
  worn          | 4000
  dead          | 0
}

// A new, typical cell at 1013 mbar reaches 90% of its output in oxygen at 912 mbar, and of
// that in a pot at 1600 mbar at 1440.
pub table Gas  | millibar: Int {
  oxygen       | 1013
  air          | 212
  thin         | 211
  unmarked     | 911
  marked       | 912
  rich         | 1014
  pot_unmarked | 1439
  pot_marked   | 1440
  deep         | 6000
  nitrogen     | 0
}

// A new, typical cell at 1013 mbar is still within 130 mV at `highest`. At that ambient pressure,
// `open` is a mistake.
pub table Pot | millibar: Int {
  deep        | 1600
  just_lower  | 1599
  highest     | 2621
  too_high    | 2622
  lowest      | 1014
  open        | 1013
}

pub table Wait | days: Int {
  no_time      | 0
  day          | 1
  month        | 30
  months       | 100
  years        | 900
}

pub table Settings | ambient: Int | margin: Int | valid_days: Int {
  usual            | 1013         | 5           | 30
  same_day         | 1013         | 5           | 0
  lasting          | 1013         | 5           | 100_000
  strict           | 1013         | 0           | 100_000
  mountain         | 700          | 20          | 100_000
}

pub type Action =
  | add(Strength, Rating)
  | calibrate
  | calibrate_in(Pot)
  | restore
  | read(Gas)
  | age(Wait)
  | limit(Limit)
  | status

// The line that asks the real command for this.
pub fn Action.line(self, name: Name) -> Text {
  match self {
    :add(strength, rating) =>
      "cell {name} --air {mv(strength.air)} --drift {percent(strength.drift_ppm)}"
        + " --wear {mv(strength.wear)} --rated-min {mv(rating.low)} --rated-max {mv(rating.high)}"
    :calibrate => "calibrate {name}"
    :calibrate_in(pot) => "calibrate {name} --pot {pot.millibar}"
    :restore => "restore {name}"
    :read(gas) => "read {name} {gas.millibar}"
    :age(wait) => "age {name} {wait.days}"
    :limit(limit) => "limit {name} {mv(limit.microvolts)}"
    :status => "status {name}"
  }
}

fn mv(microvolts: Int) -> Text { "{microvolts / 1000}.{(microvolts % 1000).zero_pad(3)}" }

fn percent(ppm: Int) -> Text {
  "{ppm / 10_000}.{(ppm % 10_000).zero_pad(4)}".without_trailing_zeros()
}

// What a check that passed found. Its richest gas is the pot, if it had one.
type Pass { day: Int, air: Int, oxygen: Int, richest_millibar: Int, richest_output: Int }

// How a check that began can fail to pass.
type Setback = failed_at_ambient | failed_in_pot(millibar: Int) | bad_output | pot_too_high

// Unlike the real cell, this one keeps what has happened to it, and works out its standing from
// that.
type PlainCell {
  strength: Strength,
  rating: Rating,
  days: Int = 0,
  limit: Int = 150_000,
  last_pass: Pass? = none,
  setbacks: List<Setback> = [],  // All since it last passed or was restored.
}

// An answer that makes the run exit with 1.
type Refusal { answer: Text }

fn PlainCell.calibration(self) -> Pass? {
  if @setbacks.is_empty() { @last_pass } else { none }
}

fn PlainCell.is_flagged(self) -> Bool {
  @setbacks.any(setback => setback is :failed_at_ambient | :failed_in_pot(_))
}

fn PlainCell.highest_failed_pot(self) -> Int? {
  @setbacks
    .filter_map(setback => if setback is :failed_in_pot(pot) { some(pot) } else { none })
    .max()
}

fn PlainCell.has_outlived(self, pass: Pass, settings: Settings) -> Bool {
  @days > pass.day + settings.valid_days
}

fn PlainCell.drift_ppm(self) -> Int { min(@days * @strength.drift_ppm, 1_000_000) }

fn PlainCell.output_in(self, microbar: Int) -> Int {
  on_the_line = @strength.air * (1_000_000 - @drift_ppm()) * microbar / (209 * 1013 * 1_000_000)
  min(on_the_line, @limit)
}

// Returns none for an output that's in range.
fn Rating.objection_to(self, output: Int) -> Text? {
  if @low <= output <= @high { return none }
  "{mv(output)} mV is outside the rated {mv(@low)} to {mv(@high)} mV"
}

fn PlainCell.measure_for_check(edit self, microbar: Int) -> Int {
  output = @output_in(microbar)
  if @rating.objection_to(output) is some(reason) {
    @setbacks.push(:bad_output)
    fail Refusal { answer: "calibration refused: {reason}" }
  }

  output
}

fn PlainCell.calibrate(edit self, settings: Settings, pot: Int?) -> Text {
  if @highest_failed_pot() is some(highest) and (pot else 0) < highest {
    fail Refusal { answer: "calibration refused: needs a pot of at least {highest} mbar" }
  }

  air = @measure_for_check(209 * settings.ambient)
  oxygen = @measure_for_check(1000 * settings.ambient)
  if air == 0 {
    @setbacks.push(:bad_output)
    fail Refusal { answer: "calibration refused: no output in air" }
  }

  var outputs = "air {mv(air)} mV, oxygen {mv(oxygen)} mV, expected {mv(air * 1000 / 209)} mV"
  shortfall = 1000 * air - 209 * oxygen
  if 100 * shortfall > settings.margin * 1000 * air {
    @setbacks.push(:failed_at_ambient)
    fail Refusal { answer: "CURRENT-LIMITED: {outputs}" }
  }

  var richest_output = oxygen
  if pot is some(millibar) {
    // The line reaches above / below.
    above = air * millibar * 1000
    below = 209 * settings.ambient
    expected = above / below
    if expected > @rating.high {
      @setbacks.push(:pot_too_high)
      reason = "the pot would give {mv(expected)} mV, above the rated {mv(@rating.high)} mV"
      fail Refusal { answer: "calibration refused: {reason}" }
    }

    output = @measure_for_check(1000 * millibar)
    outputs.add(", pot {mv(output)} mV at {millibar} mbar, expected {mv(expected)} mV")
    if 100 * (above - output * below) > settings.margin * above {
      @setbacks.push(:failed_in_pot(millibar))
      fail Refusal { answer: "CURRENT-LIMITED: {outputs}" }
    }

    richest_output = output
  }

  richest_millibar = pot else settings.ambient
  @last_pass = Pass { day: @days, air, oxygen, richest_millibar, richest_output }
  @setbacks = []
  "calibrated: {outputs}"
}

fn PlainCell.restore(edit self, settings: Settings) -> Text {
  pass = @last_pass else fail Refusal { answer: "restore refused: nothing to restore" }
  if @setbacks.is_empty() {
    fail Refusal { answer: "restore refused: nothing to restore" }
  }

  if @has_outlived(pass, settings) {
    fail Refusal { answer: "restore refused: calibration expired" }
  }

  if @is_flagged() {
    fail Refusal { answer: "restore refused: flagged as current-limited" }
  }

  if @setbacks.has(:bad_output) {
    fail Refusal { answer: "restore refused: bad output since its last pass" }
  }

  @setbacks = []
  "restored: {@standing(settings)}"
}

fn PlainCell.read(self, settings: Settings, gas: Int) -> Text {
  if @is_flagged() {
    fail Refusal { answer: "reading rejected: flagged as current-limited" }
  }

  pass = @calibration() else fail Refusal { answer: "reading rejected: not calibrated" }
  if @has_outlived(pass, settings) {
    fail Refusal { answer: "reading rejected: calibration expired" }
  }

  output = @output_in(1000 * gas)
  if @rating.objection_to(output) is some(reason) {
    fail Refusal { answer: "reading rejected: {reason}" }
  }

  // Counting down from the true gas means that an answer above it can never match.
  var millibar = gas
  while millibar * pass.oxygen > output * settings.ambient
      or millibar * (pass.air + 1) * 1000 > output * settings.ambient * 209 {
    millibar -= 1
  }

  reading = "{millibar} mbar ({mv(output)} mV)"
  if 10 * (pass.richest_output - output) > pass.richest_output { return reading }
  "at least {reading}, unchecked above {pass.richest_millibar} mbar"
}

fn PlainCell.standing(self, settings: Settings) -> Text {
  if @highest_failed_pot() is some(pot) { return "flagged as current-limited at {pot} mbar" }
  if @is_flagged() { return "flagged as current-limited" }
  pass = @calibration() else return "not calibrated"
  if @has_outlived(pass, settings) { return "calibration expired" }
  outputs = "calibrated at {mv(pass.air)} mV in air and {mv(pass.oxygen)} mV in oxygen"
  if pass.richest_millibar == settings.ambient { return outputs }
  "{outputs}, checked to {pass.richest_millibar} mbar"
}

fn PlainCell.status(self, settings: Settings) -> Text {
  age: Text = if @days == 1 { "1 day" } else { "{@days.with_commas()} days" }
  "{age} old, drift {percent(@drift_ppm())}%, limit {mv(@limit)} mV, {@standing(settings)}"
}

// Returns none for a step that has no answer.
fn PlainCell.take_step(edit self, settings: Settings, action: Action) -> Text? {
  match action {
    :calibrate => return @calibrate(settings, none)
    :calibrate_in(pot) => return @calibrate(settings, pot.millibar)
    :restore => return @restore(settings)
    :read(gas) => return @read(settings, gas.millibar)
    :status => return @status(settings)
    :limit(limit) => @limit = limit.microvolts
    :age(wait) => {
      @days += wait.days
      @limit = max(@limit - wait.days * @strength.wear, 0)
    }
    :add(_, _) => panic("adding isn't a step of one cell")
  }

  none
}

pub data Transcript { exit_code: Int = 0, stdout: Text = "", stderr: Text = "" }

fn Transcript.add_mistake(edit self, index: Int, message: Str) {
  @stderr.add("o2cell: line {index + 1}: {message}\n")
  @exit_code = 2
}

pub fn run_plainly(settings: Settings, steps: [(Name, Action)], is_file: Bool) -> Transcript {
  var cells = Map<Name, PlainCell>(), transcript = Transcript {}
  for index, (name, action) in steps {
    if is_file and not transcript.stderr.is_empty() { break }
    if action is :add(strength, rating) {
      if cells.has(name) {
        transcript.add_mistake(index, "there's already a cell named {name}")
      } else {
        cells[name] = PlainCell { strength, rating }
      }
    } else if action is :calibrate_in(pot) and pot.millibar <= settings.ambient {
      ambient = "the ambient pressure of {settings.ambient} mbar"
      transcript.add_mistake(index, "--pot: has to be above {ambient}")
    } else if edit cells.get(name) is some(cell) {
      answer = cell.take_step(settings, action) catch refusal {
        transcript.exit_code = max(transcript.exit_code, 1)
        some(refusal.answer)
      }

      if answer is some(text) { transcript.stdout.add("{name}: {text}\n") }
    } else {
      transcript.add_mistake(index, "there's no cell named {name}")
    }
  }

  transcript
}

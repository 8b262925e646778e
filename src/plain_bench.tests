// A slow, plain version of the whole command, C model included, for main.tests to compare it with.
// It shares no code with the real one, so that one slip can't change both. Outputs are in
// microvolts.

// Each of these has only a few values, so that drawn steps often meet.
pub type Name = a | b | c

pub table Strength | air: Int | drift_ppm: Int | wear: Int {
  typical          | 10_500   | 100            | 125
  weak             | 1006     | 300            | 0
  strong           | 26_000   | 0              | 50
}

// `tight` ends exactly at what a new, typical cell gives in air and in oxygen at 1013 mbar.
pub table Rating | low: Int | high: Int {
  usual          | 1000     | 130_000
  tight          | 10_500   | 50_239
  short          | 0        | 45_000
  any_output     | 0        | 1_000_000
}

// A new, typical cell at 1013 mbar needs 47.728 mV to pass a margin of 5%, and 75.384 mV in a pot
// at 1600 mbar.
pub table Limit | microvolts: Int {
  sound         | 150_000
  just_passing  | 47_728
  just_failing  | 47_727
  pot_passing   | 75_384
  pot_failing   | 75_383
  worn          | 4000
  dead          | 0
}

// A new, typical cell at 1013 mbar reaches 90% of its output in oxygen at 912 mbar, and of
// that in a pot at 1600 mbar at 1440.
pub table Gas  | millibar: Int {
  oxygen       | 1013
  air          | 212
  thin         | 211
  unmarked     | 911
  marked       | 912
  rich         | 1014
  pot_unmarked | 1439
  pot_marked   | 1440
  deep         | 6000
  nitrogen     | 0
}

// A new, typical cell at 1013 mbar is still within 130 mV at `highest`. At that ambient pressure,
// `open` is a mistake.
pub table Pot | millibar: Int {
  deep        | 1600
  just_lower  | 1599
  highest     | 2621
  too_high    | 2622
  lowest      | 1014
  open        | 1013
}

pub table Wait | days: Int {
  no_time      | 0
  day          | 1
  month        | 30
  months       | 100
  years        | 900
}

pub table Settings | ambient: Int | margin: Int | valid_days: Int {
  usual            | 1013         | 5           | 30
  same_day         | 1013         | 5           | 0
  lasting          | 1013         | 5           | 100_000
  strict           | 1013         | 0           | 100_000
  mountain         | 700          | 20          | 100_000
}

pub type Action =
  | add(Strength, Rating)
  | calibrate
  | calibrate_in(Pot)
  | restore
  | read(Gas)
  | age(Wait)
  | limit(Limit)
  | status

// The line that asks the real command for this.
pub fn Action.line(self, name: Name) -> Text {
  match self {
    :add(strength, rating) =>
      "cell {name} --air {mv(strength.air)} --drift {percent(strength.drift_ppm)}"
        + " --wear {mv(strength.wear)} --rated-min {mv(rating.low)} --rated-max {mv(rating.high)}"
    :calibrate => "calibrate {name}"
    :calibrate_in(pot) => "calibrate {name} --pot {pot.millibar}"
    :restore => "restore {name}"
    :read(gas) => "read {name} {gas.millibar}"
    :age(wait) => "age {name} {wait.days}"
    :limit(limit) => "limit {name} {mv(limit.microvolts)}"
    :status => "status {name}"
  }
}

fn mv(microvolts: Int) -> Text { "{microvolts / 1000}.{(microvolts % 1000).zero_pad(3)}" }

fn percent(ppm: Int) -> Text {
  "{ppm / 10_000}.{(ppm % 10_000).zero_pad(4)}".without_trailing_zeros()
}

type PlainCell {
  strength: Strength,
  rating: Rating,
  days: Int = 0,
  limit: Int = 150_000,
  is_flagged: Bool = false,
  calibration: (Int, Int)? = none,  // Its outputs in air and in oxygen.
  richest: (Int, Int) = (0, 0),     // That calibration's richest gas, and its output there.
  failed_pots: List<Int> = [],      // All since it last passed.
  refusals: List<Text> = [],        // The answer to each check since then.
  passed_on_day: Int = 0,
  // Every calibration and richest gas that it has had.
  passes: List<((Int, Int), (Int, Int))> = [],
}

// An answer that makes the run exit with 1.
type Refusal { answer: Text }

fn PlainCell.drift_ppm(self) -> Int { min(@days * @strength.drift_ppm, 1_000_000) }

fn PlainCell.last_good_day(self, settings: Settings) -> Int { @passed_on_day + settings.valid_days }

fn PlainCell.measure(self, microbar: Int, refusal: Str) -> Int {
  on_the_line = @strength.air * (1_000_000 - @drift_ppm()) * microbar / (209 * 1013 * 1_000_000)
  output = min(on_the_line, @limit)
  if output < @rating.low or output > @rating.high {
    rated = "{mv(@rating.low)} to {mv(@rating.high)} mV"
    fail Refusal { answer: "{refusal}: {mv(output)} mV is outside the rated {rated}" }
  }

  output
}

fn PlainCell.calibrate(edit self, settings: Settings, pot: Int?) -> Text {
  if @failed_pots.max() is some(highest) and (pot else 0) < highest {
    fail Refusal { answer: "calibration refused: needs a pot of at least {highest} mbar" }
  }

  @calibration = none
  air = @measure(209 * settings.ambient, "calibration refused")
  oxygen = @measure(1000 * settings.ambient, "calibration refused")
  if air == 0 {
    fail Refusal { answer: "calibration refused: no output in air" }
  }

  var outputs = "air {mv(air)} mV, oxygen {mv(oxygen)} mV, expected {mv(air * 1000 / 209)} mV"
  shortfall = 1000 * air - 209 * oxygen
  if 100 * shortfall > settings.margin * 1000 * air {
    @is_flagged = true
    fail Refusal { answer: "CURRENT-LIMITED: {outputs}" }
  }

  @richest = (settings.ambient, oxygen)
  if pot is some(millibar) {
    // The line reaches above / below.
    above = air * millibar * 1000
    below = 209 * settings.ambient
    expected = above / below
    if expected > @rating.high {
      reason = "the pot would give {mv(expected)} mV, above the rated {mv(@rating.high)} mV"
      fail Refusal { answer: "calibration refused: {reason}" }
    }

    output = @measure(1000 * millibar, "calibration refused")
    outputs.add(", pot {mv(output)} mV at {millibar} mbar, expected {mv(expected)} mV")
    if 100 * (above - output * below) > settings.margin * above {
      @is_flagged = true
      @failed_pots.push(millibar)
      fail Refusal { answer: "CURRENT-LIMITED: {outputs}" }
    }

    @richest = (millibar, output)
  }

  @is_flagged = false
  @failed_pots = []
  @refusals = []
  @calibration = (air, oxygen)
  @passed_on_day = @days
  @passes.push(((air, oxygen), @richest))
  "calibrated: {outputs}"
}

fn PlainCell.check(edit self, settings: Settings, pot: Int?) -> Text {
  @calibrate(settings, pot) catch refusal {
    @refusals.push(refusal.answer)
    fail refusal
  }
}

fn PlainCell.restore(edit self, settings: Settings) -> Text {
  if @passes.is_empty() or @calibration is not none {
    fail Refusal { answer: "restore refused: nothing to restore" }
  }

  if @days > @last_good_day(settings) {
    fail Refusal { answer: "restore refused: calibration expired" }
  }

  if @is_flagged {
    fail Refusal { answer: "restore refused: flagged as current-limited" }
  }

  if @refusals.any(answer => answer.contains("is outside") or answer.contains("no output")) {
    fail Refusal { answer: "restore refused: bad output since its last pass" }
  }

  (outputs, richest) = @passes[@passes.size - 1]
  @calibration = outputs
  @richest = richest
  "restored: {@standing(settings)}"
}

fn PlainCell.read(self, settings: Settings, gas: Int) -> Text {
  if @is_flagged {
    fail Refusal { answer: "reading rejected: flagged as current-limited" }
  }

  (air, oxygen) = @calibration else fail Refusal { answer: "reading rejected: not calibrated" }
  if @days > @last_good_day(settings) {
    fail Refusal { answer: "reading rejected: calibration expired" }
  }

  output = @measure(1000 * gas, "reading rejected")

  // Counting down from the true gas means that an answer above it can never match.
  var millibar = gas
  while millibar * oxygen > output * settings.ambient
      or millibar * (air + 1) * 1000 > output * settings.ambient * 209 {
    millibar -= 1
  }

  reading = "{millibar} mbar ({mv(output)} mV)"
  (checked_to, most) = @richest
  if 10 * (most - output) > most { return reading }
  "at least {reading}, unchecked above {checked_to} mbar"
}

fn PlainCell.standing(self, settings: Settings) -> Text {
  if @failed_pots.max() is some(highest) { return "flagged as current-limited at {highest} mbar" }
  if @is_flagged { return "flagged as current-limited" }
  (air, oxygen) = @calibration else return "not calibrated"
  if @days > @last_good_day(settings) { return "calibration expired" }
  ending: Text = if @richest.0 > settings.ambient { ", checked to {@richest.0} mbar" } else { "" }
  "calibrated at {mv(air)} mV in air and {mv(oxygen)} mV in oxygen{ending}"
}

fn PlainCell.status(self, settings: Settings) -> Text {
  age: Text = if @days == 1 { "1 day" } else { "{@days.with_commas()} days" }
  "{age} old, drift {percent(@drift_ppm())}%, limit {mv(@limit)} mV, {@standing(settings)}"
}

// Returns none for a step that has no answer.
fn PlainCell.take_step(edit self, settings: Settings, action: Action) -> Text? {
  match action {
    :calibrate => return @check(settings, none)
    :calibrate_in(pot) => return @check(settings, pot.millibar)
    :restore => return @restore(settings)
    :read(gas) => return @read(settings, gas.millibar)
    :status => return @status(settings)
    :limit(limit) => @limit = limit.microvolts
    :age(wait) => {
      @days += wait.days
      @limit = max(@limit - wait.days * @strength.wear, 0)
    }
    :add(_, _) => panic("adding isn't a step of one cell")
  }

  none
}

pub data Transcript { exit_code: Int = 0, stdout: Text = "", stderr: Text = "" }

fn Transcript.add_mistake(edit self, index: Int, message: Str) {
  @stderr.add("o2cell: line {index + 1}: {message}\n")
  @exit_code = 2
}

pub fn run_plainly(settings: Settings, steps: [(Name, Action)], is_file: Bool) -> Transcript {
  var cells = Map<Name, PlainCell>(), transcript = Transcript {}
  for index, (name, action) in steps {
    if is_file and not transcript.stderr.is_empty() { break }
    if action is :add(strength, rating) {
      if cells.has(name) {
        transcript.add_mistake(index, "there's already a cell named {name}")
      } else {
        cells[name] = PlainCell { strength, rating }
      }
    } else if action is :calibrate_in(pot) and pot.millibar <= settings.ambient {
      ambient = "the ambient pressure of {settings.ambient} mbar"
      transcript.add_mistake(index, "--pot: has to be above {ambient}")
    } else if edit cells.get(name) is some(cell) {
      answer = cell.take_step(settings, action) catch refusal {
        transcript.exit_code = max(transcript.exit_code, 1)
        some(refusal.answer)
      }

      if answer is some(text) { transcript.stdout.add("{name}: {text}\n") }
    } else {
      transcript.add_mistake(index, "there's no cell named {name}")
    }
  }

  transcript
}

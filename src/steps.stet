// The steps that a technician writes, one on each line.
import cli
import ./model { RatedRange, Traits }
import ./units { Days, Millibar, Millivolts, Percent, Pot }

// Every answer starts with its cell's name, so one that acted on a terminal could hide the rest.
pub type Name = Text
  where it.chars.all(c => not c.is_unsafe_to_print()), "can't have a control character"

pub type Step =
  | cell(name: Name, NewCell)                  // put a new cell on the bench
  | calibrate(name: Name, CheckOptions)        // expose it to air, and then to pure oxygen
  | restore(name: Name)                        // put back the calibration from its last pass
  | read(name: Name, millibar: Millibar)       // read it in a gas that has this much oxygen
  | age(name: Name, days: Days)                // let time pass for it
  | limit(name: Name, millivolts: Millivolts)  // set the most that it can give now
  | status(name: Name)                         // show its age, drift, limit and calibration

pub data NewCell {
  air: Millivolts = 10.5,       // its output in air at 1013 mbar
  drift: Percent = 0.01,        // the share of that output that it loses each day
  limit: Millivolts = 150,      // the most that it can give
  wear: Millivolts = 0.125,     // how far that limit falls each day
  rated_min: Millivolts = 1,    // the lowest output that it's rated for
  rated_max: Millivolts = 130,  // the highest output that it's rated for
} where rated_min <= rated_max, "--rated-min is above --rated-max"

pub data CheckOptions {
  pot: Pot? = none,  // then check it in oxygen at this pressure (above the ambient, up to 100000)
}

pub Step is cli.Cli
pub CheckOptions is cli.Cli { pot as "--pot MBAR" }

pub NewCell is cli.Cli {
  air as "--air MV",
  drift as "--drift PERCENT",
  limit as "--limit MV",
  wear as "--wear MV",
  rated_min as "--rated-min MV",
  rated_max as "--rated-max MV"
}

pub fn NewCell.traits(self) -> Traits {
  Traits { air_output: @air, drift_per_day: @drift, limit: @limit, wear_per_day: @wear }
}

pub fn NewCell.rated(self) -> RatedRange { RatedRange { low: @rated_min, high: @rated_max } }

// Whether an editor may show this as several lines, so that a comment in it would hide steps.
pub fn has_line_break(line: Str) -> Bool {
  line.trim().chars.any(c => c is '\r' | '\u{b}' | '\u{c}' | '\u{85}' | '\u{2028}' | '\u{2029}')
}

// Returns none for a line that's blank or a comment.
pub fn parse(line: Str) -> Step? fails cli.Error {
  words = line.words().list()
  comment_start = words.find_where(word => word.starts_with("#")) else words.size
  if comment_start == 0 { return none }
  cli.parse<Step>("step", words[..comment_start])
}

// These tests call the real C model.
import system { FakeStdout }
import ./steps { CheckOptions }

with Stdout, Console = FakeStdout.new()

fn is_reading(line: Str) -> Bool { line.contains(" mbar (") }

type Action = calibrate | read(Millibar) | status

test "a calibration reaches the model before any reading is reported" (
  is_worn: Bool,
  actions: List<Action>,
) {
  var bench = Bench.new(1013, 5, 30)
  _ = bench.run(:cell("A", NewCell { limit: if is_worn { 40 } else { 150 } }))
  for action in actions {
    _ = bench.run(match action {
      :calibrate => :calibrate("A", CheckOptions {})
      :read(gas) => :read("A", gas)
      :status => :status("A")
    })
  }

  // A sound cell always gets as far as a reading, so the rule below has something to judge.
  _ = bench.run(:calibrate("A", CheckOptions {}))
  _ = bench.run(:read("A", 1300))
  expect Console.print.calls.any(call => is_reading(call.args.t)) == not is_worn

  expect before Console.print(line) {
    not is_reading(line) or model.Model.write_calibration returned _
  }
}

// Limits on both sides of what a default cell gives in oxygen, and gases that it's rated for.
type NearLimit = Millivolts where 20 <= it <= 80
type RatedGas = Int where 21 <= it <= 2600

test "a cell that has just passed shows the gas to within 1 mbar, or else says that it may not" (
  limit: NearLimit,
  margin: Margin,
  gases: List<RatedGas>,
) {
  var bench = Bench.new(1013, margin, 30)
  _ = bench.run(:cell("A", NewCell { limit }))
  if bench.run(:calibrate("A", CheckOptions {})) is :refused { return }
  for gas in gases {
    _ = bench.run(:read("A", gas))
    call = Console.print.calls.last() else panic("a reading is printed")
    starts: List<Text> = ["A: {gas} mbar", "A: {gas - 1} mbar", "A: at least "]
    expect starts.any(start => call.args.t.starts_with(start))
  }
}

// These tests call the real C model.
import system { FakeStdout }

with Stdout, Console = FakeStdout.new()

fn is_reading(line: Str) -> Bool { line.contains(" mbar (") }

type Action = calibrate | read(Millibar) | status

test "a calibration reaches the model before any reading is reported" (
  is_worn: Bool,
  actions: List<Action>,
) {
  var bench = Bench.new(1013, 5)
  _ = bench.run(:cell("A", NewCell { limit: if is_worn { 40 } else { 150 } }))
  for action in actions {
    _ = bench.run(match action {
      :calibrate => :calibrate("A")
      :read(gas) => :read("A", gas)
      :status => :status("A")
    })
  }

  // A sound cell always gets as far as a reading, so the rule below has something to judge.
  _ = bench.run(:calibrate("A"))
  _ = bench.run(:read("A", 1300))
  expect Console.print.calls.any(call => is_reading(call.args.t)) == not is_worn

  expect before Console.print(line) {
    not is_reading(line) or model.Model.write_calibration returned _
  }
}

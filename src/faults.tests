// These tests put a fault in front of the real C model, to show that its answers are checked on
// arrival. test/faulty_model.sh does the same with faults in the C itself.
import runtime
import sim
import tasks
import ./calibration { Check, Exposure }
import ./cell { Cell, Rejection }
import ./fixtures { typical }
import ./model { Model, OutOfRange, RatedRange, Sensor, Standing }
import ./units { Microbar, Millivolts }

// Returns the kind of panic that stopped the work and its message, or none if it ran to its end.
fn panic_of<E: Copy>(work: concurrent fn() fails E) -> (Text, Text)? {
  sim.allow_panics(1)
  tasks.isolated(work) catch tasks.StopReport(_) {
    stop = runtime.last_stop() else panic("a stop has details")
    return (stop.kind, stop.message)
  }

  none
}

// The runtime's name for a guarded claim that was false.
const broken_guard: (Text, Text) = ("Ensures", "")

// Hands over every output, whatever the cell is rated for.
type IgnoresRatedRange {}

IgnoresRatedRange is Model {
  forward new, age, set_limit, condition, standing, flag, write_calibration, withdraw_calibration

  fn measure(self, sensor: Sensor, oxygen: Microbar, _rated: RatedRange) -> Millivolts
      fails OutOfRange {
    sensor.measure(oxygen, RatedRange { low: 0, high: 1000 })
  }
}

// The cell gives 10.5 mV in air and 50.239 mV in oxygen.
test "an output out of range that's handed over in a calibration stops the program" {
  rated = each(RatedRange { low: 10.501, high: 130 }, RatedRange { low: 1, high: 50.238 })
  stop = panic_of(() => with Model = IgnoresRatedRange {} {
    var cell = Cell.new(typical, rated)
    _ = cell.calibrate(1013, 5)
  })

  expect stop == broken_guard
  expect Model.write_calibration never called
}

// At 700 mbar its line reaches 79.343 mV in the pot, where it gives 79.351 mV.
test "an output out of range that's handed over in the pot stops the program" {
  stop = panic_of(() => with Model = IgnoresRatedRange {} {
    var cell = Cell.new(typical, RatedRange { low: 1, high: 79.35 })
    _ = cell.calibrate(700, 5, 1600)
  })

  expect stop == broken_guard
  expect Model.write_calibration never called
}

test "an output out of range that's handed over in a reading stops the program" {
  (gas, is_in_range) = each((211, false), (212, true), (1013, true), (1014, false))
  stop = panic_of(() => with Model = IgnoresRatedRange {} {
    var cell = Cell.new(typical, RatedRange { low: 10.5, high: 50.239 })
    _ = cell.calibrate(1013, 5)
    _ = cell.read(gas, 30)
  })

  expect Model.write_calibration called
  expect stop == if is_in_range { none } else { some(broken_guard) }
}

const wrong_standing: (Text, Text) =
  ("Panic", "the model's standing isn't the one last written to it")

const sound_check = Check { air: 10.5, oxygen: 50.239, ambient: 1013 }

// These are what the test below writes, and then standings that are each off in one part.
const standings: List<Standing> = [
  :uncalibrated,
  :flagged(none),
  :calibrated(sound_check),
  :flagged(1600),
  :calibrated(Check { ..sound_check, pot: Exposure { pressure: 1600, output: 79.351 } }),
  :flagged(1599),
  :calibrated(Check { ..sound_check, pot: Exposure { pressure: 1601, output: 79.351 } }),
  :calibrated(Check { ..sound_check, pot: Exposure { pressure: 1600, output: 79.352 } }),
  :calibrated(Check { ..sound_check, air: 10.499 }),
  :calibrated(Check { ..sound_check, oxygen: 50.238 }),
  :calibrated(Check { ..sound_check, ambient: 1014 }),
]

test "a standing that isn't the one last written stops the program" {
  written = each(standings[..5])
  answered = each(standings)
  is_reading = each(false, true)
  Model.standing.answer_next(answered)
  stop = panic_of(() => {
    var cell = Cell.new(typical, RatedRange { low: 1, high: 130 })
    match written {
      :uncalibrated => {}
      :calibrated(held) => _ = cell.calibrate(1013, 5, held.pot?.pressure)
      :flagged(pot) => {
        cell.set_limit(if pot is none { 40 } else { 70 })
        _ = cell.calibrate(1013, 5, pot)
      }
    }

    if is_reading {
      _ = cell.read(500, 30) catch Rejection(_) {}
    } else {
      _ = cell.standing()
    }
  })

  expect stop == if answered == written { none } else { some(wrong_standing) }
}

// These tests call the real C model.
import ./calibration { Line }
import ./fixtures { typical }

const any_output = RatedRange { low: 0, high: 1000 }
const air = 211_717
const oxygen = 1_013_000

test "a new cell's output is proportional to the oxygen, up to its limit" {
  sensor = Sensor.new(typical)
  expect sensor.measure(0, any_output) == 0
  expect sensor.measure(air, any_output) == 10.5
  expect sensor.measure(2 * air, any_output) == 21
  expect sensor.measure(oxygen, any_output) == 50.239
  expect sensor.measure(4 * oxygen, any_output) == 150
}

test "a worn cell stays on its line in air, but stops rising in oxygen" {
  var sensor = Sensor.new(typical)
  sensor.age(500)
  sensor.age(400)
  expect sensor.condition() == Condition { age_days: 900, drift: 9, limit: 37.5 }
  expect sensor.measure(air, any_output) == 9.555
  expect sensor.measure(oxygen, any_output) == 37.5
}

test "a limit that's set wears down from there" {
  var sensor = Sensor.new(typical)
  sensor.age(100)
  sensor.set_limit(40)
  sensor.age(8)
  expect sensor.measure(oxygen, any_output) == 39
}

test "a spent cell gives nothing" {
  var sensor = Sensor.new(Traits { ..typical, drift_per_day: 100, wear_per_day: 1000 })
  sensor.age(100_000)
  sensor.age(100_000)
  expect sensor.condition() == Condition { age_days: 200_000, drift: 100, limit: 0 }
  expect sensor.measure(oxygen, any_output) == 0
}

test "the largest cell in the richest gas doesn't overflow" {
  sensor = Sensor.new(Traits { ..typical, air_output: 1000, limit: 1000 })
  expect sensor.measure(100_000_000, any_output) == 1000
}

test "the rated range includes both ends, and nothing beyond them" {
  sensor = Sensor.new(typical)
  expect sensor.measure(air, RatedRange { low: 10.5, high: 10.5 }) == 10.5
  expect sensor.measure(air, RatedRange { low: 10.501, high: 20 }) fails OutOfRange { output: 10.5 }
  expect sensor.measure(air, RatedRange { low: 1, high: 10.499 }) fails OutOfRange { output: 10.5 }
}

test "the output matches a plain formula" (traits: Traits, days: Days, gas: Microbar) {
  var sensor = Sensor.new(traits)
  sensor.age(days)

  remaining = max(1_000_000 - days * traits.drift_per_day.units, 0)
  limit = max(traits.limit.units - days * traits.wear_per_day.units, 0)
  on_the_line = i128(traits.air_output.units) * remaining * gas / air / 1_000_000
  expect sensor.measure(gas, any_output).units == min(Int(on_the_line), limit)
}

type Change = age(Days) | limit(Millivolts)

// The proof that a reading never overstates assumes this of the model.
test "the output follows a line up to a limit, and never rises above an earlier line" (
  traits: Traits,
  changes: List<Change>,
  gas: Microbar,
) {
  var sensor = Sensor.new(traits), earlier = List<Line>()
  for change in changes {
    condition = sensor.condition()
    microvolts = traits.air_output.units * (1_000_000 - condition.drift.units)
    output = sensor.measure(gas, any_output).units
    if microvolts > 0 {
      line = Line { microvolts, microbar: air * 1_000_000 }
      claim output == min(line.at(gas), condition.limit.units)
      earlier.push(line)
    } else {
      expect output == 0
    }

    claim every line in earlier { output <= line.at(gas) }
    match change {
      :age(days) => sensor.age(days)
      :limit(limit) => sensor.set_limit(limit)
    }
  }
}

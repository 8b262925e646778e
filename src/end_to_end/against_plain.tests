// Long sessions, whose answers are compared with those of the plain version in plain_bench.tests.
import server/scenarios
import ../main { run_file, run_steps }
import ../plain_bench {
  Action, Gas, Limit, Name, Pot, Rating, Settings, Strength, Wait, run_plainly,
}

with scenarios

fn expect_plain_answers(settings: Settings, session: [(Name, Action)], is_file: Bool = false) {
  input = session.map(((name, action)) => action.line(name)).join("\n")
  expected = run_plainly(settings, session, is_file)
  options = "--ambient {settings.ambient} --margin {settings.margin} --valid {settings.valid_days}"
  result = if is_file { run_file(input, options) } else { run_steps(input, options) }
  expect result.stdout == expected.stdout
  expect result.stderr == expected.stderr
  expect result.exit_code == expected.exit_code
}

test "any history of several cells gives the plain version's answers" (
  settings: Settings,
  first: (Strength, Rating),
  second: (Strength, Rating),
  drawn: List<(Name, Action)>,
) {
  // Cell a starts with a check and b without one, and c is there only if a drawn step adds it.
  var session: List<(Name, Action)> = [
    (:a, :add(first.0, first.1)),
    (:b, :add(second.0, second.1)),
    (:a, :calibrate),
  ]

  // Looking at both after each step shows one that has changed the wrong cell.
  for step in drawn { session.extend([step, (:a, :read(:oxygen)), (:b, :status)]) }
  expect_plain_answers(settings, session, is_file: each(false, true))
}

// A drawn history seldom has three checks of one cell, with the right change before each.
test "any check after any other gives the plain version's answers" {
  settings = each(Settings.all)
  add = Action.add(each(Strength.all), each(Rating.all))
  var session: List<(Name, Action)> = [(:a, add), (:b, :add(:typical, :usual)), (:b, :calibrate)]
  for earlier in Limit.all {
    for later in Limit.all {
      session.extend([
        (:a, :limit(earlier)),
        (:a, :calibrate),
        (:a, :limit(later)),
        (:a, :calibrate),
      ])
      session.extend([(:a, :limit(:sound)), (:a, :status), (:b, :read(:oxygen))])
      for gas in Gas.all { session.push((:a, :read(gas))) }
    }
  }

  expect_plain_answers(settings, session)
}

// Each round ends with a pass in the highest pot, so that its flag doesn't refuse the next one.
test "any check after one in the pot gives the plain version's answers" {
  settings = each(Settings.all)
  first = Action.calibrate_in(each(Pot.deep, Pot.highest))
  checks = Pot.all.map(pot => Action.calibrate_in(pot)) + [Action.calibrate]
  var session: List<(Name, Action)> = [(:a, :add(:typical, :usual))]
  for earlier in Limit.all {
    for later in Limit.all {
      for second in checks {
        session.extend([(:a, :limit(earlier)), (:a, first), (:a, :limit(later)), (:a, second)])
        session.extend([(:a, :limit(:sound)), (:a, :status)])
        session.extend([(:a, :read(:marked)), (:a, :read(:pot_unmarked)), (:a, :read(:pot_marked))])
        session.push((:a, :calibrate_in(:highest)))
      }
    }
  }

  expect_plain_answers(settings, session)
}

// Whatever comes between two waits, only a pass of the same cell may restart its count.
test "any step between two waits gives the plain version's answers" {
  settings = each(Settings.all)
  between = each<List<(Name, Action)>>(
    [(:a, :status), (:a, :read(:air)), (:a, :limit(:sound)), (:a, :add(:typical, :usual))],
    [(:b, :age(:months)), (:b, :calibrate)],
    [(:a, :calibrate)],
    [(:a, :calibrate_in(:lowest))],
    [(:a, :calibrate_in(:open))],
    [(:a, :calibrate_in(:too_high))],
    [(:a, :limit(:worn)), (:a, :calibrate)],
    [(:a, :limit(:dead)), (:a, :calibrate)],
    [(:a, :restore)],
    [(:a, :calibrate_in(:too_high)), (:a, :restore)],
    [(:a, :limit(:dead)), (:a, :calibrate), (:a, :limit(:sound)), (:a, :restore)],
  )

  var session: List<(Name, Action)> = [(:a, :add(:strong, :usual)), (:b, :add(:strong, :usual))]
  for earlier in Wait.all {
    for later in Wait.all {
      session.extend([(:a, :limit(:sound)), (:a, :calibrate), (:a, :age(earlier))])
      session.extend(between)
      session.extend([(:a, :age(later)), (:a, :status), (:b, :status)])
      session.extend([(:a, :read(:oxygen)), (:a, :read(:nitrogen))])
    }
  }

  expect_plain_answers(settings, session)
}

// Each round starts with a pass in the highest pot, which clears any flag and is the older pass
// that mustn't come back.
test "restoring after any two checks gives the plain version's answers" {
  settings = each(Settings.usual, Settings.same_day, Settings.mountain)
  wait = each(Wait.no_time, Wait.month)
  checks: List<List<(Name, Action)>> = Limit.all.flat_map(
    limit => [Action.calibrate, :calibrate_in(:deep), :calibrate_in(:too_high)].map(check => [
      (Name.a, Action.limit(limit)),
      (:a, check),
    ])
  )
  var session: List<(Name, Action)> = [(:a, :add(:typical, each(Rating.usual, Rating.any_output)))]
  for first in checks {
    for second in checks {
      session.extend([(:a, :limit(:sound)), (:a, :calibrate_in(:highest))])
      session.extend(first)
      session.push((:a, :age(wait)))
      session.extend(second)
      session.extend([(:a, :restore), (:a, :status), (:a, :read(:pot_marked))])
    }
  }

  expect_plain_answers(settings, session)
}

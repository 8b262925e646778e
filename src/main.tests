// These tests run the real main, with the real C model, on a simulated machine. This file has the
// helpers and the tests of the command line, and end_to_end/ has a file for each other subject.
import server/scenarios { CommandResult, becomes_true, run_command, start_command, write_file }
import ./plain_bench {
  Action, Gas, Limit, Name, Pot, Rating, Settings, Strength, Wait, run_plainly,
}

with scenarios

pub fn with_tool(scene: fn()) { scenarios.run(main, autostart: false, scene) }

// Runs the command on a machine of its own, with these steps on standard input.
pub fn run_steps(input: [u8], options: Str = "") -> CommandResult {
  var result = CommandResult {}
  with_tool(() => { result = run_command(options, input: input) })
  result
}

// The same, with the steps in a FILE named "steps".
pub fn run_file(contents: [u8], options: Str = "") -> CommandResult {
  var result = CommandResult {}
  with_tool(() => {
    write_file("steps", contents)
    result = run_command("{options} steps")
  })

  result
}

pub fn help_for(option: Str) -> Text {
  help = run_steps("", options: "--help").stdout
  help.lines().first_where(line => line.contains(option)) else panic("the help lists every option")
}

pub const calibrate_a = "cell A\ncalibrate A\n"

// What a new, default cell answers to a check: as it is, limited to 40 mV, and with a pot of 16000.
pub const sound = "calibrated: air 10.500 mV, oxygen 50.239 mV, expected 50.239 mV"
pub const limited = "CURRENT-LIMITED: air 10.500 mV, oxygen 40.000 mV, expected 50.239 mV"

pub const pot_too_high =
  "calibration refused: the pot would give 793.512 mV, above the rated 130.000 mV"

test "a sound cell is calibrated, and then read" {
  expect run_file(calibrate_a) == CommandResult { stdout: "A: {sound}\n" }
  expect run_steps("cell A\ncalibrate A\n\nread A 1300 # at depth") == CommandResult {
    stdout: "A: {sound}\nA: at least 1299 mbar (64.472 mV), unchecked above 1013 mbar\n",
  }

  expect run_steps("") == CommandResult {}
}

test "help lists the steps, or one step's options" {
  result = run_steps("help\nhelp cell\nhelp calibrate\n")
  expect result is CommandResult { exit_code: 0, stderr: "", .. }
  expect result.stdout.contains("calibrate") and result.stdout.contains("--rated-max MV")
  expect result.stdout.contains("--pot MBAR") and result.stdout.contains("restore")
}

test "a wrong command line runs nothing" {
  expect run_steps("", options: "x")
    == CommandResult { exit_code: 2, stderr: "o2cell: \"x\": no such file or folder\n" }
  for option in ["--margin 50.01", "--margin -1", "--ambient 0"] {
    expect run_file(calibrate_a, options: option) is CommandResult { exit_code: 2, stdout: "", .. }
  }
}

test "a pressure that no workshop has is a wrong option" {
  ambient = each(101, 499)
  result =
    run_steps("cell A --limit 10\ncalibrate A\nread A 1300\n", options: "--ambient {ambient}")
  expect result is CommandResult { exit_code: 2, stdout: "", .. }
  expect result.stderr.contains("--ambient")
  expect help_for("--ambient MBAR").ends_with("(500 to 100000) (1013 by default)")
}

test "each step is answered as it's typed" {
  with_tool(() => {
    process = start_command("")
    process.type_text(calibrate_a)
    expect becomes_true(1s, () => process.stdout() == "A: {sound}\n")
    process.close_input()
    expect process.wait_for_exit(1m) == 0
  })
}

test "a reader that goes away ends the tool with 141" {
  with_tool(() => {
    write_file("steps", calibrate_a)
    process = start_command("steps")
    process.close_output()
    expect process.wait_for_exit(1m) == 141
  })
}

fn expect_plain_answers(settings: Settings, session: [(Name, Action)], is_file: Bool = false) {
  input = session.map(((name, action)) => action.line(name)).join("\n")
  expected = run_plainly(settings, session, is_file)
  options = "--ambient {settings.ambient} --margin {settings.margin} --valid {settings.valid_days}"
  result = if is_file { run_file(input, options) } else { run_steps(input, options) }
  expect result.stdout == expected.stdout
  expect result.stderr == expected.stderr
  expect result.exit_code == expected.exit_code
}

test "any history of several cells gives the plain version's answers" (
  settings: Settings,
  first: (Strength, Rating),
  second: (Strength, Rating),
  drawn: List<(Name, Action)>,
) {
  // Cell a starts with a check and b without one, and c is there only if a drawn step adds it.
  var session: List<(Name, Action)> = [
    (:a, :add(first.0, first.1)),
    (:b, :add(second.0, second.1)),
    (:a, :calibrate),
  ]

  // Looking at both after each step shows one that has changed the wrong cell.
  for step in drawn { session.extend([step, (:a, :read(:oxygen)), (:b, :status)]) }
  expect_plain_answers(settings, session, is_file: each(false, true))
}

// A drawn history seldom has three checks of one cell, with the right change before each.
test "any check after any other gives the plain version's answers" {
  settings = each(Settings.all)
  add = Action.add(each(Strength.all), each(Rating.all))
  var session: List<(Name, Action)> = [(:a, add), (:b, :add(:typical, :usual)), (:b, :calibrate)]
  for earlier in Limit.all {
    for later in Limit.all {
      session.extend([
        (:a, :limit(earlier)),
        (:a, :calibrate),
        (:a, :limit(later)),
        (:a, :calibrate),
      ])
      session.extend([(:a, :limit(:sound)), (:a, :status), (:b, :read(:oxygen))])
      for gas in Gas.all { session.push((:a, :read(gas))) }
    }
  }

  expect_plain_answers(settings, session)
}

// Each round ends with a pass in the highest pot, so that its flag doesn't refuse the next one.
test "any check after one in the pot gives the plain version's answers" {
  settings = each(Settings.all)
  first = Action.calibrate_in(each(Pot.deep, Pot.highest))
  checks = Pot.all.map(pot => Action.calibrate_in(pot)) + [Action.calibrate]
  var session: List<(Name, Action)> = [(:a, :add(:typical, :usual))]
  for earlier in Limit.all {
    for later in Limit.all {
      for second in checks {
        session.extend([(:a, :limit(earlier)), (:a, first), (:a, :limit(later)), (:a, second)])
        session.extend([(:a, :limit(:sound)), (:a, :status)])
        session.extend([(:a, :read(:marked)), (:a, :read(:pot_unmarked)), (:a, :read(:pot_marked))])
        session.push((:a, :calibrate_in(:highest)))
      }
    }
  }

  expect_plain_answers(settings, session)
}

// Whatever comes between two waits, only a pass of the same cell may restart its count.
test "any step between two waits gives the plain version's answers" {
  settings = each(Settings.all)
  between = each<List<(Name, Action)>>(
    [(:a, :status), (:a, :read(:air)), (:a, :limit(:sound)), (:a, :add(:typical, :usual))],
    [(:b, :age(:months)), (:b, :calibrate)],
    [(:a, :calibrate)],
    [(:a, :calibrate_in(:lowest))],
    [(:a, :calibrate_in(:open))],
    [(:a, :calibrate_in(:too_high))],
    [(:a, :limit(:worn)), (:a, :calibrate)],
    [(:a, :limit(:dead)), (:a, :calibrate)],
    [(:a, :restore)],
    [(:a, :calibrate_in(:too_high)), (:a, :restore)],
    [(:a, :limit(:dead)), (:a, :calibrate), (:a, :limit(:sound)), (:a, :restore)],
  )

  var session: List<(Name, Action)> = [(:a, :add(:strong, :usual)), (:b, :add(:strong, :usual))]
  for earlier in Wait.all {
    for later in Wait.all {
      session.extend([(:a, :limit(:sound)), (:a, :calibrate), (:a, :age(earlier))])
      session.extend(between)
      session.extend([(:a, :age(later)), (:a, :status), (:b, :status)])
      session.extend([(:a, :read(:oxygen)), (:a, :read(:nitrogen))])
    }
  }

  expect_plain_answers(settings, session)
}

// Each round starts with a pass in the highest pot, which clears any flag and is the older pass
// that mustn't come back.
test "restoring after any two checks gives the plain version's answers" {
  settings = each(Settings.usual, Settings.same_day, Settings.mountain)
  wait = each(Wait.no_time, Wait.month)
  checks: List<List<(Name, Action)>> = Limit.all.flat_map(
    limit => [Action.calibrate, :calibrate_in(:deep), :calibrate_in(:too_high)].map(check => [
      (Name.a, Action.limit(limit)),
      (:a, check),
    ])
  )
  var session: List<(Name, Action)> = [(:a, :add(:typical, each(Rating.usual, Rating.any_output)))]
  for first in checks {
    for second in checks {
      session.extend([(:a, :limit(:sound)), (:a, :calibrate_in(:highest))])
      session.extend(first)
      session.push((:a, :age(wait)))
      session.extend(second)
      session.extend([(:a, :restore), (:a, :status), (:a, :read(:pot_marked))])
    }
  }

  expect_plain_answers(settings, session)
}

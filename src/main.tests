// These tests run the real main, with the real C model, on a simulated machine. This file has the
// helpers and the tests of the command line, and end_to_end/ has a file for each other subject.
import sim
import server/scenarios {
  CommandResult, becomes_true, main_host, run_command, start_command, write_file,
}
import ./plain_bench {
  Action, Gas, Limit, Name, Pot, Rating, Settings, Strength, Wait, run_plainly,
}

with scenarios

pub fn with_tool(scene: fn()) { scenarios.run(main, autostart: false, scene) }

// Runs the command on a machine of its own, with these steps on standard input.
pub fn run_steps(input: [u8], options: Str = "") -> CommandResult {
  var result = CommandResult {}
  with_tool(() => { result = run_command(options, input: input) })
  result
}

// The same, with the steps in a FILE named "steps".
pub fn run_file(contents: [u8], options: Str = "") -> CommandResult {
  var result = CommandResult {}
  with_tool(() => {
    write_file("steps", contents)
    result = run_command("{options} steps")
  })

  result
}

pub fn help_for(option: Str) -> Text {
  help = run_steps("", options: "--help").stdout
  help.lines().first_where(line => line.contains(option)) else panic("the help lists every option")
}

pub const calibrate_a = "cell A\ncalibrate A\n"

// What a new, default cell answers to a check: as it is, limited to 40 mV, and with a pot of 16000.
pub const sound = "calibrated: air 10.500 mV, oxygen 50.239 mV, expected 50.239 mV"
pub const limited = "CURRENT-LIMITED: air 10.500 mV, oxygen 40.000 mV, expected 50.239 mV"

pub const pot_too_high =
  "calibration refused: the pot would give 793.512 mV, above the rated 130.000 mV"

test "a sound cell is calibrated, and then read" {
  expect run_file(calibrate_a) == CommandResult { stdout: "A: {sound}\n" }
  expect run_steps("cell A\ncalibrate A\n\nread A 1300 # at depth") == CommandResult {
    stdout: "A: {sound}\nA: at least 1299 mbar (64.472 mV), unchecked above 1013 mbar\n",
  }

  expect run_steps("") == CommandResult {}
}

test "every step needs a cell that exists" {
  step = each(
    "calibrate B",
    "calibrate B --pot 1600",
    "read B 1",
    "age B 1",
    "limit B 1",
    "status B",
    "restore B",
  )
  expect run_steps("cell A\n{step}")
    == CommandResult { exit_code: 2, stderr: "o2cell: line 2: there's no cell named B\n" }
}

test "a mistake is reported by its line, and changes nothing" {
  input =
    concat(["cell A --limit 40\ncalibrate A\ncell A\nread B 5\nread A\n", [0xff], "\nread A 500"])
  stdout = """
    A: {limited}
    A: reading rejected: flagged as current-limited

    """
  stderr = """
    o2cell: line 3: there's already a cell named A
    o2cell: line 4: there's no cell named B
    o2cell: line 5: too few arguments for NAME MILLIBAR: expected 2
    o2cell: line 6: it isn't UTF-8

    """
  expect run_steps(input) == CommandResult { exit_code: 2, stdout, stderr }
}

test "a name that's in use ends a run of a FILE, but not of standard input" {
  input = "cell A\ncalibrate A\ncell A --limit 40\ncalibrate A\nread A 700\n"
  stderr = "o2cell: line 3: there's already a cell named A\n"
  expect run_file(input) == CommandResult { exit_code: 2, stdout: "A: {sound}\n", stderr }

  stdout = "A: {sound}\nA: {sound}\nA: 699 mbar (34.716 mV)\n"
  expect run_steps(input) == CommandResult { exit_code: 2, stdout, stderr }
}

test "a FILE goes on past flags and refusals, as far as its first mistake" {
  input = """
    cell A
    cell B --limit 40
    calibrate B
    read B 700
    restore B
    calibrate A
    read A 700
    age A 900d
    read A 1600
    """
  stdout = """
    B: {limited}
    B: reading rejected: flagged as current-limited
    B: restore refused: nothing to restore
    A: {sound}
    A: 699 mbar (34.716 mV)

    """
  result = run_file(input)
  expect result.stdout == stdout
  expect result.exit_code == 2 and result.stderr.starts_with("o2cell: line 8: ")
}

// One of each kind of mistake, for a bench that has just the cell A.
const mistakes: List<List<u8>> = [
  [0xff],
  "# a note\rage A 900",
  "wait A 900",
  "age A",
  "age A 900d",
  "cell B --rated-min 131",
  "cell B\u{1b}",
  "cell A",
  "age B 900",
  "calibrate A --pot 1013",
]

test "a FILE is answered as if it ended at its first mistake, of whatever kind" {
  // None of these is a mistake.
  earlier = each("", "# a note", "help", "help cell", "restore A", "read A 5000")
  mistake = each(mistakes)
  start = concat(["cell A\n{earlier}\ncalibrate A\n", mistake, "\n"])
  expected = run_steps(start)
  expect expected.exit_code == 2 and expected.stderr.starts_with("o2cell: line 4: ")
  expect expected.stdout.ends_with("A: {sound}\n")

  expect run_file(concat([start, "read A 700\nhelp\nstatus C\n"])) == expected
}

// The comments make this too long to be read all at once.
const long_file: Text = "cell A\ncalibrate A\n" + "# {"-".repeat(40_000)}\nread A 700\n".repeat(3)

// Runs `long_file`, and calls `change` just before this operation on a file. Also returns what had
// been answered by then, or none if the run ended sooner.
fn run_and_change(operation: Int, change: concurrent fn()) -> (CommandResult, Text?) {
  write_file("steps", long_file)
  process = start_command("steps")
  (exit_code, answered) = sim.pause_at_file_operation(
    operation,
    1m,
    () => process.wait_for_exit(2m) else panic("a run of a file ends"),
    _ => {
      change()
      process.stdout()
    },
  )

  (CommandResult { exit_code, stdout: process.stdout(), stderr: process.stderr() }, answered)
}

const file_operations = 30

test "whenever a FILE changes, its versions aren't mixed and no step is dropped quietly" {
  later = each<Text>(
    long_file + "status A\n",
    "#\n" + long_file,
    long_file.replace("700", "800"),
    long_file[..long_file.size - 2],
    "",
  )
  keeps_time = each(false, true)
  with_tool(() => {
    as_it_was = run_command("", input: long_file)
    as_it_is = run_command("", input: later)
    var reports = 0
    for operation in 1..=file_operations {
      (result, changed_after) = run_and_change(operation, () => {
        if keeps_time {
          main_host().edit_disk(disk => { disk.files["steps"] = copy later.bytes })
        } else {
          write_file("steps", later)
        }
      })

      // So no operation is left out.
      if operation == file_operations { expect changed_after is none }

      answered = changed_after else as_it_was.stdout
      if result.exit_code == 2 {
        expect result.stderr == "o2cell: \"steps\": it has changed since it was read\n"
        expect as_it_was.stdout.starts_with(result.stdout)
        reports += 1
      } else if answered.is_empty() {
        expect result == as_it_is
      } else {
        expect answered == as_it_was.stdout and result == as_it_was
      }
    }

    expect reports > 0
  })
}

test "deleting a FILE once it's open changes nothing" {
  operation = each(2..=file_operations)
  with_tool(() => {
    (result, _) = run_and_change(
      operation,
      () => main_host().run_function(() => io.remove("steps") catch e { panic("{e}") }),
    )
    expect result == run_command("", input: long_file)
  })
}

// On a terminal, this name would show as "A: calibrated", and hide the rest of its line.
test "a name that could hide a cell's flag is refused" {
  name = "A:\u{1b}[Ccalibrated\u{1b}[8m"
  stderr = """
    o2cell: line 1: NAME: can't have a control character
    o2cell: line 2: NAME: can't have a control character

    """
  expect run_steps("cell {name} --limit 40\ncalibrate {name}\n")
    == CommandResult { exit_code: 2, stderr }
}

// Each kind of character that acts on a terminal, and then some that only look odd.
const odd_characters: List<Text> = [
  "\u{0}",
  "\u{8}",
  "\u{b}",
  "\u{1b}",
  "\u{7f}",
  "\u{9b}",
  "\u{2028}",
  "\u{202e}",
  "é",
  "氧",
  ":",
]

test "whatever is typed, nothing that's printed can act on a terminal" (drawn: Text) {
  var input = ""
  for odd in odd_characters {
    word = "A{odd}{drawn}"
    for step in ["cell", "read", "calibrate", "restore", "status", "age", "limit", "help", ""] {
      input.add("{step} {word}\n{step} {word} 500\n{step} B --{word}\n")
    }
  }

  result = run_steps(input)
  for printed in [result.stdout, result.stderr] {
    expect printed.chars.all(c => c == '\n' or not c.is_unsafe_to_print())
  }

  // Refusing every name wouldn't do.
  if drawn.is_empty() { expect result.stdout.contains("Aé: {sound}") }
}

test "steps after a comment aren't skipped quietly when lines end with CR alone" {
  stderr = "o2cell: line 1: it has a line break that isn't LF or CR LF\n"
  expect run_steps("# today\rcell A --limit 40\rcalibrate A\r")
    == CommandResult { exit_code: 2, stderr }
}

table Content    | line: Str {
  blank          | ""
  comment        | "# a note"
  step           | "status A"
  commented_step | "calibrate A # a note"
}

// Everything that Unicode counts as ending a line, and a CR LF that was converted twice.
table LineEnd  | characters: Str | is_usual: Bool = false {
  lf           | "\n"            | true
  cr_lf        | "\r\n"          | true
  cr_cr_lf     | "\r\r\n"        | true
  cr           | "\r"
  vertical_tab | "\u{b}"
  form_feed    | "\u{c}"
  next_line    | "\u{85}"
  line         | "\u{2028}"
  paragraph    | "\u{2029}"
}

fn expect_no_step_is_lost(lines: [(Content, LineEnd)]) {
  var input = "cell A\n", with_lf = "cell A\n"
  for (content, end) in lines {
    input.add("{content.line}{end.characters}")
    with_lf.add("{content.line}\n")
  }

  result = run_steps(input)
  if result != run_steps(with_lf) {
    expect result.exit_code == 2 and result.stderr.starts_with("o2cell: line ")
    expect lines.any(((_, end)) => not end.is_usual)
  }
}

test "however a line ends, the next step is taken or a mistake is reported" {
  expect_no_step_is_lost([(each(Content.all), each(LineEnd.all)), (:step, :lf)])
}

test "no mix of line endings loses a step quietly" (lines: List<(Content, LineEnd)>) {
  expect_no_step_is_lost(lines)
}

test "a FILE is split into the same lines as standard input" {
  start = each("", "\u{feff}")
  end = each(LineEnd.all).characters
  ending = each<Text>("status A", "status A\r", "status A{end}", "\u{feff}status A")
  lines = Content.all.map(content => "{content.line}{end}").join("")
  input = "{start}cell A{end}{lines}{ending}"
  expect run_file(input) == run_steps(input)
}

test "help lists the steps, or one step's options" {
  result = run_steps("help\nhelp cell\nhelp calibrate\n")
  expect result is CommandResult { exit_code: 0, stderr: "", .. }
  expect result.stdout.contains("calibrate") and result.stdout.contains("--rated-max MV")
  expect result.stdout.contains("--pot MBAR") and result.stdout.contains("restore")
}

test "a wrong command line runs nothing" {
  expect run_steps("", options: "x")
    == CommandResult { exit_code: 2, stderr: "o2cell: \"x\": no such file or folder\n" }
  for option in ["--margin 50.01", "--margin -1", "--ambient 0"] {
    expect run_file(calibrate_a, options: option) is CommandResult { exit_code: 2, stdout: "", .. }
  }
}

test "a pressure that no workshop has is a wrong option" {
  ambient = each(101, 499)
  result =
    run_steps("cell A --limit 10\ncalibrate A\nread A 1300\n", options: "--ambient {ambient}")
  expect result is CommandResult { exit_code: 2, stdout: "", .. }
  expect result.stderr.contains("--ambient")
  expect help_for("--ambient MBAR").ends_with("(500 to 100000) (1013 by default)")
}

test "each step is answered as it's typed" {
  with_tool(() => {
    process = start_command("")
    process.type_text(calibrate_a)
    expect becomes_true(1s, () => process.stdout() == "A: {sound}\n")
    process.close_input()
    expect process.wait_for_exit(1m) == 0
  })
}

test "a reader that goes away ends the tool with 141" {
  with_tool(() => {
    write_file("steps", calibrate_a)
    process = start_command("steps")
    process.close_output()
    expect process.wait_for_exit(1m) == 141
  })
}

fn expect_plain_answers(settings: Settings, session: [(Name, Action)], is_file: Bool = false) {
  input = session.map(((name, action)) => action.line(name)).join("\n")
  expected = run_plainly(settings, session, is_file)
  options = "--ambient {settings.ambient} --margin {settings.margin} --valid {settings.valid_days}"
  result = if is_file { run_file(input, options) } else { run_steps(input, options) }
  expect result.stdout == expected.stdout
  expect result.stderr == expected.stderr
  expect result.exit_code == expected.exit_code
}

test "any history of several cells gives the plain version's answers" (
  settings: Settings,
  first: (Strength, Rating),
  second: (Strength, Rating),
  drawn: List<(Name, Action)>,
) {
  // Cell a starts with a check and b without one, and c is there only if a drawn step adds it.
  var session: List<(Name, Action)> = [
    (:a, :add(first.0, first.1)),
    (:b, :add(second.0, second.1)),
    (:a, :calibrate),
  ]

  // Looking at both after each step shows one that has changed the wrong cell.
  for step in drawn { session.extend([step, (:a, :read(:oxygen)), (:b, :status)]) }
  expect_plain_answers(settings, session, is_file: each(false, true))
}

// A drawn history seldom has three checks of one cell, with the right change before each.
test "any check after any other gives the plain version's answers" {
  settings = each(Settings.all)
  add = Action.add(each(Strength.all), each(Rating.all))
  var session: List<(Name, Action)> = [(:a, add), (:b, :add(:typical, :usual)), (:b, :calibrate)]
  for earlier in Limit.all {
    for later in Limit.all {
      session.extend([
        (:a, :limit(earlier)),
        (:a, :calibrate),
        (:a, :limit(later)),
        (:a, :calibrate),
      ])
      session.extend([(:a, :limit(:sound)), (:a, :status), (:b, :read(:oxygen))])
      for gas in Gas.all { session.push((:a, :read(gas))) }
    }
  }

  expect_plain_answers(settings, session)
}

// Each round ends with a pass in the highest pot, so that its flag doesn't refuse the next one.
test "any check after one in the pot gives the plain version's answers" {
  settings = each(Settings.all)
  first = Action.calibrate_in(each(Pot.deep, Pot.highest))
  checks = Pot.all.map(pot => Action.calibrate_in(pot)) + [Action.calibrate]
  var session: List<(Name, Action)> = [(:a, :add(:typical, :usual))]
  for earlier in Limit.all {
    for later in Limit.all {
      for second in checks {
        session.extend([(:a, :limit(earlier)), (:a, first), (:a, :limit(later)), (:a, second)])
        session.extend([(:a, :limit(:sound)), (:a, :status)])
        session.extend([(:a, :read(:marked)), (:a, :read(:pot_unmarked)), (:a, :read(:pot_marked))])
        session.push((:a, :calibrate_in(:highest)))
      }
    }
  }

  expect_plain_answers(settings, session)
}

// Whatever comes between two waits, only a pass of the same cell may restart its count.
test "any step between two waits gives the plain version's answers" {
  settings = each(Settings.all)
  between = each<List<(Name, Action)>>(
    [(:a, :status), (:a, :read(:air)), (:a, :limit(:sound)), (:a, :add(:typical, :usual))],
    [(:b, :age(:months)), (:b, :calibrate)],
    [(:a, :calibrate)],
    [(:a, :calibrate_in(:lowest))],
    [(:a, :calibrate_in(:open))],
    [(:a, :calibrate_in(:too_high))],
    [(:a, :limit(:worn)), (:a, :calibrate)],
    [(:a, :limit(:dead)), (:a, :calibrate)],
    [(:a, :restore)],
    [(:a, :calibrate_in(:too_high)), (:a, :restore)],
    [(:a, :limit(:dead)), (:a, :calibrate), (:a, :limit(:sound)), (:a, :restore)],
  )

  var session: List<(Name, Action)> = [(:a, :add(:strong, :usual)), (:b, :add(:strong, :usual))]
  for earlier in Wait.all {
    for later in Wait.all {
      session.extend([(:a, :limit(:sound)), (:a, :calibrate), (:a, :age(earlier))])
      session.extend(between)
      session.extend([(:a, :age(later)), (:a, :status), (:b, :status)])
      session.extend([(:a, :read(:oxygen)), (:a, :read(:nitrogen))])
    }
  }

  expect_plain_answers(settings, session)
}

// Each round starts with a pass in the highest pot, which clears any flag and is the older pass
// that mustn't come back.
test "restoring after any two checks gives the plain version's answers" {
  settings = each(Settings.usual, Settings.same_day, Settings.mountain)
  wait = each(Wait.no_time, Wait.month)
  checks: List<List<(Name, Action)>> = Limit.all.flat_map(
    limit => [Action.calibrate, :calibrate_in(:deep), :calibrate_in(:too_high)].map(check => [
      (Name.a, Action.limit(limit)),
      (:a, check),
    ])
  )
  var session: List<(Name, Action)> = [(:a, :add(:typical, each(Rating.usual, Rating.any_output)))]
  for first in checks {
    for second in checks {
      session.extend([(:a, :limit(:sound)), (:a, :calibrate_in(:highest))])
      session.extend(first)
      session.push((:a, :age(wait)))
      session.extend(second)
      session.extend([(:a, :restore), (:a, :status), (:a, :read(:pot_marked))])
    }
  }

  expect_plain_answers(settings, session)
}

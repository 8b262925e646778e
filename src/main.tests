// These tests run the real main, with the real C model, on a simulated machine. This file has the
// helpers and the tests of the command line, and end_to_end/ has a file for each other subject.
import sim
import server/scenarios {
  CommandResult, becomes_true, main_host, run_command, start_command, write_file,
}
import ./plain_bench {
  Action, Gas, Limit, Name, Pot, Rating, Settings, Strength, Wait, run_plainly,
}

with scenarios

pub fn with_tool(scene: fn()) { scenarios.run(main, autostart: false, scene) }

// Runs the command on a machine of its own, with these steps on standard input.
pub fn run_steps(input: [u8], options: Str = "") -> CommandResult {
  var result = CommandResult {}
  with_tool(() => { result = run_command(options, input: input) })
  result
}

// The same, with the steps in a FILE named "steps".
pub fn run_file(contents: [u8], options: Str = "") -> CommandResult {
  var result = CommandResult {}
  with_tool(() => {
    write_file("steps", contents)
    result = run_command("{options} steps")
  })

  result
}

pub fn help_for(option: Str) -> Text {
  help = run_steps("", options: "--help").stdout
  help.lines().first_where(line => line.contains(option)) else panic("the help lists every option")
}

pub const calibrate_a = "cell A\ncalibrate A\n"

// What a new, default cell answers to a check: as it is, limited to 40 mV, and with a pot of 16000.
pub const sound = "calibrated: air 10.500 mV, oxygen 50.239 mV, expected 50.239 mV"
pub const limited = "CURRENT-LIMITED: air 10.500 mV, oxygen 40.000 mV, expected 50.239 mV"

pub const pot_too_high =
  "calibration refused: the pot would give 793.512 mV, above the rated 130.000 mV"

test "a sound cell is calibrated, and then read" {
  expect run_file(calibrate_a) == CommandResult { stdout: "A: {sound}\n" }
  expect run_steps("cell A\ncalibrate A\n\nread A 1300 # at depth") == CommandResult {
    stdout: "A: {sound}\nA: at least 1299 mbar (64.472 mV), unchecked above 1013 mbar\n",
  }

  expect run_steps("") == CommandResult {}
}

test "a calibration that's lost to a slip is restored, with its pot" {
  input = """
    cell A
    calibrate A --pot 1600
    calibrate A --pot 16000
    read A 1300
    restore A
    read A 1300
    read A 1440
    status A
    """
  stdout = """
    A: {sound}, pot 79.351 mV at 1600 mbar, expected 79.351 mV
    A: {pot_too_high}
    A: reading rejected: not calibrated
    A: restored: calibrated at 10.500 mV in air and 50.239 mV in oxygen, checked to 1600 mbar
    A: 1299 mbar (64.472 mV)
    A: at least 1439 mbar (71.416 mV), unchecked above 1600 mbar
    A: 0 days old, drift 0%, limit 150.000 mV, calibrated at 10.500 mV in air and 50.239 mV in oxygen, checked to 1600 mbar

    """
  expect run_steps(input) == CommandResult { exit_code: 1, stdout }
}

test "restore takes the last pass of the cell that it names, however many checks were refused since" {
  input = """
    cell A
    cell B
    calibrate A --pot 2000
    age A 20
    calibrate A
    calibrate B --pot 1600
    calibrate A --pot 16000
    calibrate A --pot 3000
    calibrate B --pot 16000
    restore A
    read A 1300
    read B 1300
    """
  stdout = """
    A: {sound}, pot 99.189 mV at 2000 mbar, expected 99.189 mV
    A: calibrated: air 10.479 mV, oxygen 50.138 mV, expected 50.138 mV
    B: {sound}, pot 79.351 mV at 1600 mbar, expected 79.351 mV
    A: calibration refused: the pot would give 791.925 mV, above the rated 130.000 mV
    A: calibration refused: the pot would give 148.485 mV, above the rated 130.000 mV
    B: {pot_too_high}
    A: restored: calibrated at 10.479 mV in air and 50.138 mV in oxygen
    A: at least 1299 mbar (64.343 mV), unchecked above 1013 mbar
    B: reading rejected: not calibrated

    """
  expect run_steps(input) == CommandResult { exit_code: 1, stdout }
}

test "a restored calibration expires on the day that it always would have" {
  input = """
    cell A --drift 0.1
    calibrate A
    age A 10
    calibrate A --pot 16000
    age A 20
    restore A
    read A 700
    status A
    age A 1
    read A 700
    restore A
    status A
    """
  stdout = """
    A: {sound}
    A: calibration refused: the pot would give 785.576 mV, above the rated 130.000 mV
    A: restored: calibrated at 10.500 mV in air and 50.239 mV in oxygen
    A: 678 mbar (33.674 mV)
    A: 30 days old, drift 3%, limit 146.250 mV, calibrated at 10.500 mV in air and 50.239 mV in oxygen
    A: reading rejected: calibration expired
    A: restore refused: nothing to restore
    A: 31 days old, drift 3.1%, limit 146.125 mV, calibration expired

    """
  expect run_steps(input) == CommandResult { exit_code: 1, stdout }
}

test "a calibration that would have expired isn't restored" {
  input = """
    cell A
    cell B
    calibrate A
    calibrate B
    age A 3
    calibrate A --pot 16000
    age A 5
    restore A
    status A
    read A 700
    age B 8
    calibrate B --pot 16000
    restore B
    """
  stdout = """
    A: {sound}
    B: {sound}
    A: calibration refused: the pot would give 793.209 mV, above the rated 130.000 mV
    A: restore refused: calibration expired
    A: 8 days old, drift 0.08%, limit 149.000 mV, not calibrated
    A: reading rejected: not calibrated
    B: calibration refused: the pot would give 792.831 mV, above the rated 130.000 mV
    B: restore refused: calibration expired

    """
  expect run_steps(input, options: "--valid 7") == CommandResult { exit_code: 1, stdout }
}

test "there's nothing to restore if a cell has never passed, or still has its calibration" {
  input = """
    cell A
    restore A
    calibrate A --pot 16000
    restore A
    read A 700
    calibrate A
    restore A
    read A 700
    """
  stdout = """
    A: restore refused: nothing to restore
    A: {pot_too_high}
    A: restore refused: nothing to restore
    A: reading rejected: not calibrated
    A: {sound}
    A: restore refused: nothing to restore
    A: 699 mbar (34.716 mV)

    """
  expect run_steps(input) == CommandResult { exit_code: 1, stdout }
}

test "a calibration can be lost and restored again, and the cell's limit stays as it is now" {
  input = """
    cell A
    calibrate A --pot 1600
    calibrate A --pot 16000
    limit A 120
    restore A
    restore A
    calibrate A --pot 16000
    restore A
    read A 1300
    status A
    """
  stdout = """
    A: calibrated: air 8.810 mV, oxygen 42.155 mV, expected 42.153 mV, pot 79.351 mV at 1600 mbar, expected 79.347 mV
    A: calibration refused: the pot would give 793.470 mV, above the rated 130.000 mV
    A: restored: calibrated at 8.810 mV in air and 42.155 mV in oxygen, checked to 1600 mbar
    A: restore refused: nothing to restore
    A: calibration refused: the pot would give 793.470 mV, above the rated 130.000 mV
    A: restored: calibrated at 8.810 mV in air and 42.155 mV in oxygen, checked to 1600 mbar
    A: 1299 mbar (64.472 mV)
    A: 0 days old, drift 0%, limit 120.000 mV, calibrated at 8.810 mV in air and 42.155 mV in oxygen, checked to 1600 mbar

    """
  expect run_steps(input, options: "--ambient 850") == CommandResult { exit_code: 1, stdout }
}

test "restoring an unknown name is a mistake, and restores no other cell" {
  input = """
    cell A
    calibrate A
    calibrate A --pot 16000
    restore a
    read A 700
    """
  stdout = """
    A: {sound}
    A: {pot_too_high}
    A: reading rejected: not calibrated

    """
  stderr = "o2cell: line 4: there's no cell named a\n"
  expect run_steps(input) == CommandResult { exit_code: 2, stdout, stderr }
}

test "restore doesn't clear a flag, even once the fault is gone or another check is refused" {
  input = """
    cell A
    cell B
    calibrate A
    calibrate B
    limit A 40
    limit B 70
    calibrate A
    calibrate B --pot 1600
    restore A
    restore B
    limit A 150
    calibrate A --pot 16000
    restore A
    read A 700
    read B 700
    status B
    """
  stdout = """
    A: {sound}
    B: {sound}
    A: {limited}
    B: CURRENT-LIMITED: air 10.500 mV, oxygen 50.239 mV, expected 50.239 mV, pot 70.000 mV at 1600 mbar, expected 79.351 mV
    A: restore refused: flagged as current-limited
    B: restore refused: flagged as current-limited
    A: {pot_too_high}
    A: restore refused: flagged as current-limited
    A: reading rejected: flagged as current-limited
    B: reading rejected: flagged as current-limited
    B: 0 days old, drift 0%, limit 70.000 mV, flagged as current-limited at 1600 mbar

    """
  expect run_steps(input) == CommandResult { exit_code: 1, stdout }
}

test "a flagged cell that has never passed, or passed too long ago, is refused for that" {
  input = """
    cell A --limit 40
    calibrate A
    restore A
    limit A 150
    calibrate A
    limit A 40
    calibrate A
    age A 30
    restore A
    age A 1
    restore A
    read A 700
    """
  stdout = """
    A: {limited}
    A: restore refused: nothing to restore
    A: {sound}
    A: {limited}
    A: restore refused: flagged as current-limited
    A: restore refused: calibration expired
    A: reading rejected: flagged as current-limited

    """
  expect run_steps(input) == CommandResult { exit_code: 1, stdout }
}

test "a cell whose check was refused for its output in air isn't restored" {
  input = """
    cell A --air 9.01 --rated-min 9
    calibrate A
    age A 20
    limit A 30
    calibrate A
    restore A
    read A 1300
    status A
    """
  stdout = """
    A: calibrated: air 9.010 mV, oxygen 43.110 mV, expected 43.110 mV
    A: calibration refused: 8.991 mV is outside the rated 9.000 to 130.000 mV
    A: restore refused: bad output since its last pass
    A: reading rejected: not calibrated
    A: 20 days old, drift 0.2%, limit 30.000 mV, not calibrated

    """
  expect run_steps(input) == CommandResult { exit_code: 1, stdout }
}

test "no output in air bars restore until a fresh pass, whatever is refused in between" {
  input = """
    cell A --rated-min 0
    calibrate A
    calibrate A --pot 16000
    limit A 0
    calibrate A
    restore A
    limit A 150
    calibrate A --pot 16000
    restore A
    read A 700
    calibrate A
    calibrate A --pot 16000
    restore A
    read A 700
    """
  stdout = """
    A: {sound}
    A: {pot_too_high}
    A: calibration refused: no output in air
    A: restore refused: bad output since its last pass
    A: {pot_too_high}
    A: restore refused: bad output since its last pass
    A: reading rejected: not calibrated
    A: {sound}
    A: {pot_too_high}
    A: restored: calibrated at 10.500 mV in air and 50.239 mV in oxygen
    A: 699 mbar (34.716 mV)

    """
  expect run_steps(input) == CommandResult { exit_code: 1, stdout }
}

test "a bad output in the pot bars restore, and one in a reading doesn't" {
  input = """
    cell A --rated-max 79.343
    cell B
    calibrate A
    calibrate B
    calibrate A --pot 1600
    read B 5000
    calibrate B --pot 16000
    restore A
    restore B
    """
  stdout = """
    A: calibrated: air 7.255 mV, oxygen 34.716 mV, expected 34.712 mV
    B: calibrated: air 7.255 mV, oxygen 34.716 mV, expected 34.712 mV
    A: calibration refused: 79.351 mV is outside the rated 1.000 to 79.343 mV
    B: reading rejected: 150.000 mV is outside the rated 1.000 to 130.000 mV
    B: calibration refused: the pot would give 793.438 mV, above the rated 130.000 mV
    A: restore refused: bad output since its last pass
    B: restored: calibrated at 7.255 mV in air and 34.716 mV in oxygen

    """
  expect run_steps(input, options: "--ambient 700") == CommandResult { exit_code: 1, stdout }
}

test "a bad output is the reason for refusing restore only if there's no other" {
  input = """
    cell A --limit 0.5
    calibrate A
    restore A
    limit A 150
    calibrate A
    limit A 0.5
    calibrate A
    limit A 40
    calibrate A
    restore A
    limit A 150
    calibrate A
    limit A 0.5
    calibrate A
    age A 31
    restore A
    """
  stdout = """
    A: calibration refused: 0.500 mV is outside the rated 1.000 to 130.000 mV
    A: restore refused: nothing to restore
    A: {sound}
    A: calibration refused: 0.500 mV is outside the rated 1.000 to 130.000 mV
    A: {limited}
    A: restore refused: flagged as current-limited
    A: {sound}
    A: calibration refused: 0.500 mV is outside the rated 1.000 to 130.000 mV
    A: restore refused: calibration expired

    """
  expect run_steps(input) == CommandResult { exit_code: 1, stdout }
}

test "curing a cell that gave a bad output doesn't let it be restored" {
  input = """
    cell A
    calibrate A --pot 1600
    limit A 0.5
    calibrate A
    limit A 120
    restore A
    restore A
    calibrate A --pot 16000
    restore A
    read A 1300
    status A
    """
  stdout = """
    A: calibrated: air 8.810 mV, oxygen 42.155 mV, expected 42.153 mV, pot 79.351 mV at 1600 mbar, expected 79.347 mV
    A: calibration refused: 0.500 mV is outside the rated 1.000 to 130.000 mV
    A: restore refused: bad output since its last pass
    A: restore refused: bad output since its last pass
    A: calibration refused: the pot would give 793.470 mV, above the rated 130.000 mV
    A: restore refused: bad output since its last pass
    A: reading rejected: not calibrated
    A: 0 days old, drift 0%, limit 120.000 mV, not calibrated

    """
  expect run_steps(input, options: "--ambient 850") == CommandResult { exit_code: 1, stdout }
}

test "a refused restore is enough to exit with 1" {
  expect run_steps("cell A\nrestore A\n")
    == CommandResult { exit_code: 1, stdout: "A: restore refused: nothing to restore\n" }
}

test "every step needs a cell that exists" {
  step = each(
    "calibrate B",
    "calibrate B --pot 1600",
    "read B 1",
    "age B 1",
    "limit B 1",
    "status B",
    "restore B",
  )
  expect run_steps("cell A\n{step}")
    == CommandResult { exit_code: 2, stderr: "o2cell: line 2: there's no cell named B\n" }
}

test "a mistake is reported by its line, and changes nothing" {
  input =
    concat(["cell A --limit 40\ncalibrate A\ncell A\nread B 5\nread A\n", [0xff], "\nread A 500"])
  stdout = """
    A: {limited}
    A: reading rejected: flagged as current-limited

    """
  stderr = """
    o2cell: line 3: there's already a cell named A
    o2cell: line 4: there's no cell named B
    o2cell: line 5: too few arguments for NAME MILLIBAR: expected 2
    o2cell: line 6: it isn't UTF-8

    """
  expect run_steps(input) == CommandResult { exit_code: 2, stdout, stderr }
}

test "a name that's in use ends a run of a FILE, but not of standard input" {
  input = "cell A\ncalibrate A\ncell A --limit 40\ncalibrate A\nread A 700\n"
  stderr = "o2cell: line 3: there's already a cell named A\n"
  expect run_file(input) == CommandResult { exit_code: 2, stdout: "A: {sound}\n", stderr }

  stdout = "A: {sound}\nA: {sound}\nA: 699 mbar (34.716 mV)\n"
  expect run_steps(input) == CommandResult { exit_code: 2, stdout, stderr }
}

test "a FILE goes on past flags and refusals, as far as its first mistake" {
  input = """
    cell A
    cell B --limit 40
    calibrate B
    read B 700
    restore B
    calibrate A
    read A 700
    age A 900d
    read A 1600
    """
  stdout = """
    B: {limited}
    B: reading rejected: flagged as current-limited
    B: restore refused: nothing to restore
    A: {sound}
    A: 699 mbar (34.716 mV)

    """
  result = run_file(input)
  expect result.stdout == stdout
  expect result.exit_code == 2 and result.stderr.starts_with("o2cell: line 8: ")
}

// One of each kind of mistake, for a bench that has just the cell A.
const mistakes: List<List<u8>> = [
  [0xff],
  "# a note\rage A 900",
  "wait A 900",
  "age A",
  "age A 900d",
  "cell B --rated-min 131",
  "cell B\u{1b}",
  "cell A",
  "age B 900",
  "calibrate A --pot 1013",
]

test "a FILE is answered as if it ended at its first mistake, of whatever kind" {
  // None of these is a mistake.
  earlier = each("", "# a note", "help", "help cell", "restore A", "read A 5000")
  mistake = each(mistakes)
  start = concat(["cell A\n{earlier}\ncalibrate A\n", mistake, "\n"])
  expected = run_steps(start)
  expect expected.exit_code == 2 and expected.stderr.starts_with("o2cell: line 4: ")
  expect expected.stdout.ends_with("A: {sound}\n")

  expect run_file(concat([start, "read A 700\nhelp\nstatus C\n"])) == expected
}

// The comments make this too long to be read all at once.
const long_file: Text = "cell A\ncalibrate A\n" + "# {"-".repeat(40_000)}\nread A 700\n".repeat(3)

// Runs `long_file`, and calls `change` just before this operation on a file. Also returns what had
// been answered by then, or none if the run ended sooner.
fn run_and_change(operation: Int, change: concurrent fn()) -> (CommandResult, Text?) {
  write_file("steps", long_file)
  process = start_command("steps")
  (exit_code, answered) = sim.pause_at_file_operation(
    operation,
    1m,
    () => process.wait_for_exit(2m) else panic("a run of a file ends"),
    _ => {
      change()
      process.stdout()
    },
  )

  (CommandResult { exit_code, stdout: process.stdout(), stderr: process.stderr() }, answered)
}

const file_operations = 30

test "whenever a FILE changes, its versions aren't mixed and no step is dropped quietly" {
  later = each<Text>(
    long_file + "status A\n",
    "#\n" + long_file,
    long_file.replace("700", "800"),
    long_file[..long_file.size - 2],
    "",
  )
  keeps_time = each(false, true)
  with_tool(() => {
    as_it_was = run_command("", input: long_file)
    as_it_is = run_command("", input: later)
    var reports = 0
    for operation in 1..=file_operations {
      (result, changed_after) = run_and_change(operation, () => {
        if keeps_time {
          main_host().edit_disk(disk => { disk.files["steps"] = copy later.bytes })
        } else {
          write_file("steps", later)
        }
      })

      // So no operation is left out.
      if operation == file_operations { expect changed_after is none }

      answered = changed_after else as_it_was.stdout
      if result.exit_code == 2 {
        expect result.stderr == "o2cell: \"steps\": it has changed since it was read\n"
        expect as_it_was.stdout.starts_with(result.stdout)
        reports += 1
      } else if answered.is_empty() {
        expect result == as_it_is
      } else {
        expect answered == as_it_was.stdout and result == as_it_was
      }
    }

    expect reports > 0
  })
}

test "deleting a FILE once it's open changes nothing" {
  operation = each(2..=file_operations)
  with_tool(() => {
    (result, _) = run_and_change(
      operation,
      () => main_host().run_function(() => io.remove("steps") catch e { panic("{e}") }),
    )
    expect result == run_command("", input: long_file)
  })
}

// On a terminal, this name would show as "A: calibrated", and hide the rest of its line.
test "a name that could hide a cell's flag is refused" {
  name = "A:\u{1b}[Ccalibrated\u{1b}[8m"
  stderr = """
    o2cell: line 1: NAME: can't have a control character
    o2cell: line 2: NAME: can't have a control character

    """
  expect run_steps("cell {name} --limit 40\ncalibrate {name}\n")
    == CommandResult { exit_code: 2, stderr }
}

// Each kind of character that acts on a terminal, and then some that only look odd.
const odd_characters: List<Text> = [
  "\u{0}",
  "\u{8}",
  "\u{b}",
  "\u{1b}",
  "\u{7f}",
  "\u{9b}",
  "\u{2028}",
  "\u{202e}",
  "é",
  "氧",
  ":",
]

test "whatever is typed, nothing that's printed can act on a terminal" (drawn: Text) {
  var input = ""
  for odd in odd_characters {
    word = "A{odd}{drawn}"
    for step in ["cell", "read", "calibrate", "restore", "status", "age", "limit", "help", ""] {
      input.add("{step} {word}\n{step} {word} 500\n{step} B --{word}\n")
    }
  }

  result = run_steps(input)
  for printed in [result.stdout, result.stderr] {
    expect printed.chars.all(c => c == '\n' or not c.is_unsafe_to_print())
  }

  // Refusing every name wouldn't do.
  if drawn.is_empty() { expect result.stdout.contains("Aé: {sound}") }
}

test "steps after a comment aren't skipped quietly when lines end with CR alone" {
  stderr = "o2cell: line 1: it has a line break that isn't LF or CR LF\n"
  expect run_steps("# today\rcell A --limit 40\rcalibrate A\r")
    == CommandResult { exit_code: 2, stderr }
}

table Content    | line: Str {
  blank          | ""
  comment        | "# a note"
  step           | "status A"
  commented_step | "calibrate A # a note"
}

// Everything that Unicode counts as ending a line, and a CR LF that was converted twice.
table LineEnd  | characters: Str | is_usual: Bool = false {
  lf           | "\n"            | true
  cr_lf        | "\r\n"          | true
  cr_cr_lf     | "\r\r\n"        | true
  cr           | "\r"
  vertical_tab | "\u{b}"
  form_feed    | "\u{c}"
  next_line    | "\u{85}"
  line         | "\u{2028}"
  paragraph    | "\u{2029}"
}

fn expect_no_step_is_lost(lines: [(Content, LineEnd)]) {
  var input = "cell A\n", with_lf = "cell A\n"
  for (content, end) in lines {
    input.add("{content.line}{end.characters}")
    with_lf.add("{content.line}\n")
  }

  result = run_steps(input)
  if result != run_steps(with_lf) {
    expect result.exit_code == 2 and result.stderr.starts_with("o2cell: line ")
    expect lines.any(((_, end)) => not end.is_usual)
  }
}

test "however a line ends, the next step is taken or a mistake is reported" {
  expect_no_step_is_lost([(each(Content.all), each(LineEnd.all)), (:step, :lf)])
}

test "no mix of line endings loses a step quietly" (lines: List<(Content, LineEnd)>) {
  expect_no_step_is_lost(lines)
}

test "a FILE is split into the same lines as standard input" {
  start = each("", "\u{feff}")
  end = each(LineEnd.all).characters
  ending = each<Text>("status A", "status A\r", "status A{end}", "\u{feff}status A")
  lines = Content.all.map(content => "{content.line}{end}").join("")
  input = "{start}cell A{end}{lines}{ending}"
  expect run_file(input) == run_steps(input)
}

test "help lists the steps, or one step's options" {
  result = run_steps("help\nhelp cell\nhelp calibrate\n")
  expect result is CommandResult { exit_code: 0, stderr: "", .. }
  expect result.stdout.contains("calibrate") and result.stdout.contains("--rated-max MV")
  expect result.stdout.contains("--pot MBAR") and result.stdout.contains("restore")
}

test "a wrong command line runs nothing" {
  expect run_steps("", options: "x")
    == CommandResult { exit_code: 2, stderr: "o2cell: \"x\": no such file or folder\n" }
  for option in ["--margin 50.01", "--margin -1", "--ambient 0"] {
    expect run_file(calibrate_a, options: option) is CommandResult { exit_code: 2, stdout: "", .. }
  }
}

test "a pressure that no workshop has is a wrong option" {
  ambient = each(101, 499)
  result =
    run_steps("cell A --limit 10\ncalibrate A\nread A 1300\n", options: "--ambient {ambient}")
  expect result is CommandResult { exit_code: 2, stdout: "", .. }
  expect result.stderr.contains("--ambient")
  expect help_for("--ambient MBAR").ends_with("(500 to 100000) (1013 by default)")
}

test "each step is answered as it's typed" {
  with_tool(() => {
    process = start_command("")
    process.type_text(calibrate_a)
    expect becomes_true(1s, () => process.stdout() == "A: {sound}\n")
    process.close_input()
    expect process.wait_for_exit(1m) == 0
  })
}

test "a reader that goes away ends the tool with 141" {
  with_tool(() => {
    write_file("steps", calibrate_a)
    process = start_command("steps")
    process.close_output()
    expect process.wait_for_exit(1m) == 141
  })
}

fn expect_plain_answers(settings: Settings, session: [(Name, Action)], is_file: Bool = false) {
  input = session.map(((name, action)) => action.line(name)).join("\n")
  expected = run_plainly(settings, session, is_file)
  options = "--ambient {settings.ambient} --margin {settings.margin} --valid {settings.valid_days}"
  result = if is_file { run_file(input, options) } else { run_steps(input, options) }
  expect result.stdout == expected.stdout
  expect result.stderr == expected.stderr
  expect result.exit_code == expected.exit_code
}

test "any history of several cells gives the plain version's answers" (
  settings: Settings,
  first: (Strength, Rating),
  second: (Strength, Rating),
  drawn: List<(Name, Action)>,
) {
  // Cell a starts with a check and b without one, and c is there only if a drawn step adds it.
  var session: List<(Name, Action)> = [
    (:a, :add(first.0, first.1)),
    (:b, :add(second.0, second.1)),
    (:a, :calibrate),
  ]

  // Looking at both after each step shows one that has changed the wrong cell.
  for step in drawn { session.extend([step, (:a, :read(:oxygen)), (:b, :status)]) }
  expect_plain_answers(settings, session, is_file: each(false, true))
}

// A drawn history seldom has three checks of one cell, with the right change before each.
test "any check after any other gives the plain version's answers" {
  settings = each(Settings.all)
  add = Action.add(each(Strength.all), each(Rating.all))
  var session: List<(Name, Action)> = [(:a, add), (:b, :add(:typical, :usual)), (:b, :calibrate)]
  for earlier in Limit.all {
    for later in Limit.all {
      session.extend([
        (:a, :limit(earlier)),
        (:a, :calibrate),
        (:a, :limit(later)),
        (:a, :calibrate),
      ])
      session.extend([(:a, :limit(:sound)), (:a, :status), (:b, :read(:oxygen))])
      for gas in Gas.all { session.push((:a, :read(gas))) }
    }
  }

  expect_plain_answers(settings, session)
}

// Each round ends with a pass in the highest pot, so that its flag doesn't refuse the next one.
test "any check after one in the pot gives the plain version's answers" {
  settings = each(Settings.all)
  first = Action.calibrate_in(each(Pot.deep, Pot.highest))
  checks = Pot.all.map(pot => Action.calibrate_in(pot)) + [Action.calibrate]
  var session: List<(Name, Action)> = [(:a, :add(:typical, :usual))]
  for earlier in Limit.all {
    for later in Limit.all {
      for second in checks {
        session.extend([(:a, :limit(earlier)), (:a, first), (:a, :limit(later)), (:a, second)])
        session.extend([(:a, :limit(:sound)), (:a, :status)])
        session.extend([(:a, :read(:marked)), (:a, :read(:pot_unmarked)), (:a, :read(:pot_marked))])
        session.push((:a, :calibrate_in(:highest)))
      }
    }
  }

  expect_plain_answers(settings, session)
}

// Whatever comes between two waits, only a pass of the same cell may restart its count.
test "any step between two waits gives the plain version's answers" {
  settings = each(Settings.all)
  between = each<List<(Name, Action)>>(
    [(:a, :status), (:a, :read(:air)), (:a, :limit(:sound)), (:a, :add(:typical, :usual))],
    [(:b, :age(:months)), (:b, :calibrate)],
    [(:a, :calibrate)],
    [(:a, :calibrate_in(:lowest))],
    [(:a, :calibrate_in(:open))],
    [(:a, :calibrate_in(:too_high))],
    [(:a, :limit(:worn)), (:a, :calibrate)],
    [(:a, :limit(:dead)), (:a, :calibrate)],
    [(:a, :restore)],
    [(:a, :calibrate_in(:too_high)), (:a, :restore)],
    [(:a, :limit(:dead)), (:a, :calibrate), (:a, :limit(:sound)), (:a, :restore)],
  )

  var session: List<(Name, Action)> = [(:a, :add(:strong, :usual)), (:b, :add(:strong, :usual))]
  for earlier in Wait.all {
    for later in Wait.all {
      session.extend([(:a, :limit(:sound)), (:a, :calibrate), (:a, :age(earlier))])
      session.extend(between)
      session.extend([(:a, :age(later)), (:a, :status), (:b, :status)])
      session.extend([(:a, :read(:oxygen)), (:a, :read(:nitrogen))])
    }
  }

  expect_plain_answers(settings, session)
}

// Each round starts with a pass in the highest pot, which clears any flag and is the older pass
// that mustn't come back.
test "restoring after any two checks gives the plain version's answers" {
  settings = each(Settings.usual, Settings.same_day, Settings.mountain)
  wait = each(Wait.no_time, Wait.month)
  checks: List<List<(Name, Action)>> = Limit.all.flat_map(
    limit => [Action.calibrate, :calibrate_in(:deep), :calibrate_in(:too_high)].map(check => [
      (Name.a, Action.limit(limit)),
      (:a, check),
    ])
  )
  var session: List<(Name, Action)> = [(:a, :add(:typical, each(Rating.usual, Rating.any_output)))]
  for first in checks {
    for second in checks {
      session.extend([(:a, :limit(:sound)), (:a, :calibrate_in(:highest))])
      session.extend(first)
      session.push((:a, :age(wait)))
      session.extend(second)
      session.extend([(:a, :restore), (:a, :status), (:a, :read(:pot_marked))])
    }
  }

  expect_plain_answers(settings, session)
}

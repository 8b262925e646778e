// Lines that are mistakes, and how one ends the run of a FILE. pot.tests has those in `--pot`.
import server/scenarios { CommandResult }
import ../main { limited, run_file, run_steps, sound }

with scenarios

test "every step needs a cell that exists" {
  step = each(
    "calibrate B",
    "calibrate B --pot 1600",
    "read B 1",
    "age B 1",
    "limit B 1",
    "status B",
    "restore B",
  )
  expect run_steps("cell A\n{step}")
    == CommandResult { exit_code: 2, stderr: "o2cell: line 2: there's no cell named B\n" }
}

test "a mistake is reported by its line, and changes nothing" {
  input =
    concat(["cell A --limit 40\ncalibrate A\ncell A\nread B 5\nread A\n", [0xff], "\nread A 500"])
  stdout = """
    A: {limited}
    A: reading rejected: flagged as current-limited

    """
  stderr = """
    o2cell: line 3: there's already a cell named A
    o2cell: line 4: there's no cell named B
    o2cell: line 5: too few arguments for NAME MILLIBAR: expected 2
    o2cell: line 6: it isn't UTF-8

    """
  expect run_steps(input) == CommandResult { exit_code: 2, stdout, stderr }
}

test "a name that's in use ends a run of a FILE, but not of standard input" {
  input = "cell A\ncalibrate A\ncell A --limit 40\ncalibrate A\nread A 700\n"
  stderr = "o2cell: line 3: there's already a cell named A\n"
  expect run_file(input) == CommandResult { exit_code: 2, stdout: "A: {sound}\n", stderr }

  stdout = "A: {sound}\nA: {sound}\nA: 699 mbar (34.716 mV)\n"
  expect run_steps(input) == CommandResult { exit_code: 2, stdout, stderr }
}

test "a FILE goes on past flags and refusals, as far as its first mistake" {
  input = """
    cell A
    cell B --limit 40
    calibrate B
    read B 700
    restore B
    calibrate A
    read A 700
    age A 900d
    read A 1600
    """
  stdout = """
    B: {limited}
    B: reading rejected: flagged as current-limited
    B: restore refused: nothing to restore
    A: {sound}
    A: 699 mbar (34.716 mV)

    """
  result = run_file(input)
  expect result.stdout == stdout
  expect result.exit_code == 2 and result.stderr.starts_with("o2cell: line 8: ")
}

test "a FILE goes on past help, and ends at a number that would have to be rounded" {
  input = """
    help
    cell A --air 9.001
    calibrate A
    limit A 40.0001
    read A 700
    """
  stdout = """
    usage: step COMMAND
      cell NAME              put a new cell on the bench
      calibrate NAME         expose it to air, and then to pure oxygen
      restore NAME           put back the calibration from its last pass
      read NAME MILLIBAR     read it in a gas that has this much oxygen
      age NAME DAYS          let time pass for it
      limit NAME MILLIVOLTS  set the most that it can give now
      status NAME            show its age, drift, limit and calibration
      -h, --help
    A: calibrated: air 9.001 mV, oxygen 43.066 mV, expected 43.066 mV

    """
  result = run_file(input)
  expect result.stdout == stdout
  expect result.exit_code == 2 and result.stderr.starts_with("o2cell: line 4: ")
}

// One of each kind of mistake, for a bench that has just the cell A.
const mistakes: List<List<u8>> = [
  [0xff],
  "# a note\rage A 900",
  "wait A 900",
  "age A",
  "age A 900d",
  "cell B --rated-min 131",
  "cell B\u{1b}",
  "cell A",
  "age B 900",
  "calibrate A --pot 1013",
]

test "a FILE is answered as if it ended at its first mistake, of whatever kind" {
  // None of these is a mistake.
  earlier = each("", "# a note", "help", "help cell", "restore A", "read A 5000")
  mistake = each(mistakes)
  start = concat(["cell A\n{earlier}\ncalibrate A\n", mistake, "\n"])
  expected = run_steps(start)
  expect expected.exit_code == 2 and expected.stderr.starts_with("o2cell: line 4: ")
  expect expected.stdout.ends_with("A: {sound}\n")

  expect run_file(concat([start, "read A 700\nhelp\nstatus C\n"])) == expected
}

// On a terminal, this name would show as "A: calibrated", and hide the rest of its line.
test "a name that could hide a cell's flag is refused" {
  name = "A:\u{1b}[Ccalibrated\u{1b}[8m"
  stderr = """
    o2cell: line 1: NAME: can't have a control character
    o2cell: line 2: NAME: can't have a control character

    """
  expect run_steps("cell {name} --limit 40\ncalibrate {name}\n")
    == CommandResult { exit_code: 2, stderr }
}

// Each kind of character that acts on a terminal, and then some that only look odd.
const odd_characters: List<Text> = [
  "\u{0}",
  "\u{8}",
  "\u{b}",
  "\u{1b}",
  "\u{7f}",
  "\u{9b}",
  "\u{2028}",
  "\u{202e}",
  "é",
  "氧",
  ":",
]

test "whatever is typed, nothing that's printed can act on a terminal" (drawn: Text) {
  var input = ""
  for odd in odd_characters {
    word = "A{odd}{drawn}"
    for step in ["cell", "read", "calibrate", "restore", "status", "age", "limit", "help", ""] {
      input.add("{step} {word}\n{step} {word} 500\n{step} B --{word}\n")
    }
  }

  result = run_steps(input)
  for printed in [result.stdout, result.stderr] {
    expect printed.chars.all(c => c == '\n' or not c.is_unsafe_to_print())
  }

  // Refusing every name wouldn't do.
  if drawn.is_empty() { expect result.stdout.contains("Aé: {sound}") }
}

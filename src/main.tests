// These tests run the real main, with the real C model, on a simulated machine. This file has the
// helpers and the tests of the command line, and end_to_end/ has a file for each other subject.
import server/scenarios { CommandResult, becomes_true, run_command, start_command, write_file }

with scenarios

pub fn with_tool(scene: fn()) { scenarios.run(main, autostart: false, scene) }

// Runs the command on a machine of its own, with these steps on standard input.
pub fn run_steps(input: [u8], options: Str = "") -> CommandResult {
  var result = CommandResult {}
  with_tool(() => { result = run_command(options, input: input) })
  result
}

// The same, with the steps in a FILE named "steps".
pub fn run_file(contents: [u8], options: Str = "") -> CommandResult {
  var result = CommandResult {}
  with_tool(() => {
    write_file("steps", contents)
    result = run_command("{options} steps")
  })

  result
}

pub fn help_for(option: Str) -> Text {
  help = run_steps("", options: "--help").stdout
  help.lines().first_where(line => line.contains(option)) else panic("the help lists every option")
}

pub const calibrate_a = "cell A\ncalibrate A\n"

// What a new, default cell answers to a check: as it is, limited to 40 mV, and with a pot of 16000.
pub const sound = "calibrated: air 10.500 mV, oxygen 50.239 mV, expected 50.239 mV"
pub const limited = "CURRENT-LIMITED: air 10.500 mV, oxygen 40.000 mV, expected 50.239 mV"

pub const pot_too_high =
  "calibration refused: the pot would give 793.512 mV, above the rated 130.000 mV"

test "a sound cell is calibrated, and then read" {
  expect run_file(calibrate_a) == CommandResult { stdout: "A: {sound}\n" }
  expect run_steps("cell A\ncalibrate A\n\nread A 1300 # at depth") == CommandResult {
    stdout: "A: {sound}\nA: at least 1299 mbar (64.472 mV), unchecked above 1013 mbar\n",
  }

  expect run_steps("") == CommandResult {}
}

test "help lists the steps, or one step's options" {
  result = run_steps("help\nhelp cell\nhelp calibrate\n")
  expect result is CommandResult { exit_code: 0, stderr: "", .. }
  expect result.stdout.contains("calibrate") and result.stdout.contains("--rated-max MV")
  expect result.stdout.contains("--pot MBAR") and result.stdout.contains("restore")
}

test "an option that's repeated takes its last value, and a name's case matters" {
  input = """
    cell a --limit 150 --limit 40
    cell A --limit 40 --limit 150
    calibrate a
    calibrate A
    age A 2
    read A 700
    age A 1
    read A 700
    status a
    """
  stdout = """
    a: {limited}
    A: {sound}
    A: 699 mbar (34.709 mV)
    A: reading rejected: calibration expired
    a: 0 days old, drift 0%, limit 40.000 mV, flagged as current-limited

    """
  expect run_steps(input, options: "--valid 1 --valid 2") == CommandResult { exit_code: 1, stdout }
}

test "a wrong command line runs nothing" {
  expect run_steps("", options: "x")
    == CommandResult { exit_code: 2, stderr: "o2cell: \"x\": no such file or folder\n" }
  for option in ["--margin 50.01", "--margin -1", "--ambient 0"] {
    expect run_file(calibrate_a, options: option) is CommandResult { exit_code: 2, stdout: "", .. }
  }
}

test "a pressure that no workshop has is a wrong option" {
  ambient = each(101, 499)
  result =
    run_steps("cell A --limit 10\ncalibrate A\nread A 1300\n", options: "--ambient {ambient}")
  expect result is CommandResult { exit_code: 2, stdout: "", .. }
  expect result.stderr.contains("--ambient")
  expect help_for("--ambient MBAR").ends_with("(500 to 100000) (1013 by default)")
}

test "each step is answered as it's typed" {
  with_tool(() => {
    process = start_command("")
    process.type_text(calibrate_a)
    expect becomes_true(1s, () => process.stdout() == "A: {sound}\n")
    process.close_input()
    expect process.wait_for_exit(1m) == 0
  })
}

test "a reader that goes away ends the tool with 141" {
  with_tool(() => {
    write_file("steps", calibrate_a)
    process = start_command("steps")
    process.close_output()
    expect process.wait_for_exit(1m) == 141
  })
}

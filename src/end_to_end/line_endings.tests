// Splitting the input into lines, so that no step is lost.
import server/scenarios { CommandResult }
import ../main { run_file, run_steps, sound }

with scenarios

test "steps after a comment aren't skipped quietly when lines end with CR alone" {
  stderr = "o2cell: line 1: it has a line break that isn't LF or CR LF\n"
  expect run_steps("# today\rcell A --limit 40\rcalibrate A\r")
    == CommandResult { exit_code: 2, stderr }
}

test "a line that has a stray break in its comment isn't carried out, even in part" {
  stdout = "A: 0 days old, drift 0%, limit 150.000 mV, not calibrated\n"
  stderr = "o2cell: line 2: it has a line break that isn't LF or CR LF\n"
  expect run_steps("cell A\nage A 10 # then\rage A 900\nstatus A\n")
    == CommandResult { exit_code: 2, stdout, stderr }
}

test "a FILE can have a byte order mark, CR LF, blank lines, comments and no last line ending" {
  contents = "\u{feff}# Bench 2\r\n\r\ncell A#1 # --limit 40\r\n \t\r\ncalibrate A#1\r\n"
    + "#read A#1 1300\r\nread A#1 700"
  expect run_file(contents) == CommandResult { stdout: "A#1: {sound}\nA#1: 699 mbar (34.716 mV)\n" }
}

table Content    | line: Str {
  blank          | ""
  comment        | "# a note"
  step           | "status A"
  commented_step | "calibrate A # a note"
}

// Everything that Unicode counts as ending a line, and a CR LF that was converted twice.
table LineEnd  | characters: Str | is_usual: Bool = false {
  lf           | "\n"            | true
  cr_lf        | "\r\n"          | true
  cr_cr_lf     | "\r\r\n"        | true
  cr           | "\r"
  vertical_tab | "\u{b}"
  form_feed    | "\u{c}"
  next_line    | "\u{85}"
  line         | "\u{2028}"
  paragraph    | "\u{2029}"
}

fn expect_no_step_is_lost(lines: [(Content, LineEnd)]) {
  var input = "cell A\n", with_lf = "cell A\n"
  for (content, end) in lines {
    input.add("{content.line}{end.characters}")
    with_lf.add("{content.line}\n")
  }

  result = run_steps(input)
  if result != run_steps(with_lf) {
    expect result.exit_code == 2 and result.stderr.starts_with("o2cell: line ")
    expect lines.any(((_, end)) => not end.is_usual)
  }
}

test "however a line ends, the next step is taken or a mistake is reported" {
  expect_no_step_is_lost([(each(Content.all), each(LineEnd.all)), (:step, :lf)])
}

test "no mix of line endings loses a step quietly" (lines: List<(Content, LineEnd)>) {
  expect_no_step_is_lost(lines)
}

test "a FILE is split into the same lines as standard input" {
  start = each("", "\u{feff}")
  end = each(LineEnd.all).characters
  ending = each<Text>("status A", "status A\r", "status A{end}", "\u{feff}status A")
  lines = Content.all.map(content => "{content.line}{end}").join("")
  input = "{start}cell A{end}{lines}{ending}"
  expect run_file(input) == run_steps(input)
}

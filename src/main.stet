// o2cell [--margin PERCENT] [--ambient MBAR] [--valid DAYS] [FILE]
//
// Carries out the steps in the file, or on standard input, and answers them in order. A regular
// file is read whole first. Anything else is answered as each line arrives.
import cli
import io
import system { Stdout }
import ./bench { Bench, Mistake }
import ./calibration { Margin }
import ./cell { Cell }
import ./input { Input }
import ./model { Model }
import ./steps
import ./units { Ambient, Days }

// Nothing goes around a Cell's claims to reach the model's standing, its output or its age.
claim never uses Model.write_calibration except [Cell.calibrate, Cell.restore]
claim never uses Model.withdraw_calibration except [Cell.calibrate]
claim never uses Model.flag except [Cell.calibrate]
claim never uses Model.standing except [Cell.standing]
claim never uses Model.measure except [Cell.calibrate, Cell.read]
claim never uses Model.age except [Cell.age]

// Nor does anything make, check, restore or read a cell except by the step for that.
claim never uses Model.new except [Cell.new]
claim never uses Cell.new except [Bench.add]
claim never uses Cell.calibrate except [Bench.calibrate]
claim never uses Cell.restore except [Bench.restore]
claim never uses Cell.read except [Bench.read]

// Every step is carried out by `run`, so that its rule about mistakes covers them all.
claim never uses Bench.run except [run]

// Calibrates and reads modeled oxygen cells, by one step on each line of FILE or standard input.
// The step `help` lists the others.
data Options {
  file: cli.File?,
  margin: Margin = 5,       // how far below the line from air a cell may fall in pure oxygen
  ambient: Ambient = 1013,  // the pressure of the air and the oxygen in a calibration
  valid: Days = 30,         // how many days a cell may age before its calibration expires
}

Options is cli.Cli {
  file as "FILE", margin as "--margin PERCENT", ambient as "--ambient MBAR", valid as "--valid DAYS"
}

const exit_done: u8 = 0
const exit_refused: u8 = 1
const exit_bad_input: u8 = 2
const exit_output_lost: u8 = 3

// A run exits with the highest of its lines' codes.
table LineOutcome | exit_code: u8 {
  done            | exit_done
  refused         | exit_refused
  mistake         | exit_bad_input
}

fn run_line(edit bench: Bench, line_number: Int, line: [u8]) -> LineOutcome {
  text = line.utf8() else return report_mistake(line_number, "it isn't UTF-8")
  if steps.has_line_break(text) {
    return report_mistake(line_number, "it has a line break that isn't LF or CR LF")
  }

  parsed = steps.parse(text) catch e {
    if e.reason is not :help { return report_mistake(line_number, "{e}") }
    for help_line in e.help { Console.line(help_line) }
    return :done
  }

  step = parsed else return :done
  ending = bench.run(step) catch e { return report_mistake(line_number, "{e}") }
  match ending {
    :done => :done
    :refused => :refused
  }
}

fn report_mistake(line_number: Int, message: LogLine) -> LineOutcome {
  _ = io.report(exit_bad_input, "o2cell: line {line_number}: {message}")
  :mistake
}

// A mistake ends the run of a FILE, whose later steps were written as if it had worked. On standard
// input it doesn't, since that would lose every cell's calibration to a typing slip.
fn run(options: Options) -> u8 {
  // No step after a mistake in a FILE is carried out.
  claim before Bench.run(_, _) {
    options.file is none or (report_mistake never called and Bench.run never failed)
  }

  var bench = Bench.new(options.ambient, options.margin, options.valid)
  var line_number = 0, exit_code = exit_done
  var input = Input.open(options.file?.path())
  while input.read_line() is some(line) {
    line_number += 1
    outcome = run_line(edit bench, line_number, line)
    exit_code = max(exit_code, outcome.exit_code)
    if outcome is :mistake and options.file is not none { break }
  }

  // The last answers may still be in the buffer, and a slow reader can hold them up. They have to
  // be out before the FILE is compared, or a change during that wait would go unnoticed. The result
  // isn't needed, since main flushes again and reports any output that was lost.
  _ = Stdout.flush()
  input.fail_if_changed()
  exit_code
}

fn run_command_line() -> u8 {
  // If cli.read printed the help, it would quit before main could check the output.
  options = cli.read<Options>("o2cell", prints_help: false) catch e { return cli.report(e) }
  run(options) catch e { io.report(exit_bad_input, "o2cell: {e}") }
}

fn main() -> u8 {
  // However the run ends, it exits with 3 unless its output is known to have been written.
  claim result == 3 or last Stdout.flush returned :done

  exit_code = run_command_line()
  if Stdout.flush() is :failed(_) {
    return io.report(exit_output_lost, "o2cell: output was lost")
  }

  exit_code
}

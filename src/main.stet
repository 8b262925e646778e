// o2cell [--margin PERCENT] [--ambient MBAR] [--valid DAYS] [FILE]
//
// Carries out the steps in the file, or on standard input, and answers each as it arrives.
import cli
import io
import system { Stdout }
import ./bench { Bench, Mistake }
import ./calibration { Margin }
import ./cell { Cell }
import ./input { Input }
import ./model { Model }
import ./steps
import ./units { Ambient, Days }

// Nothing goes around a Cell's claims to reach the model's standing, its output or its age.
claim never uses Model.write_calibration except [Cell.calibrate, Cell.restore]
claim never uses Model.withdraw_calibration except [Cell.calibrate]
claim never uses Model.flag except [Cell.calibrate]
claim never uses Model.standing except [Cell.standing]
claim never uses Model.measure except [Cell.calibrate, Cell.read]
claim never uses Model.age except [Cell.age]

// Nor does anything make, check, restore or read a cell except by the step for that.
claim never uses Model.new except [Cell.new]
claim never uses Cell.new except [Bench.add]
claim never uses Cell.calibrate except [Bench.calibrate]
claim never uses Cell.restore except [Bench.restore]
claim never uses Cell.read except [Bench.read]

// Every step is carried out by `run`, so that its rule about mistakes covers them all.
claim never uses Bench.run except [run]

// Calibrates and reads modeled oxygen cells, by one step on each line of FILE or standard input.
// The step `help` lists the others.
data Options {
  file: cli.File?,
  margin: Margin = 5,       // how far below the line from air a cell may fall in pure oxygen
  ambient: Ambient = 1013,  // the pressure of the air and the oxygen in a calibration
  valid: Days = 30,         // how many days a cell may age before its calibration expires
}

Options is cli.Cli {
  file as "FILE", margin as "--margin PERCENT", ambient as "--ambient MBAR", valid as "--valid DAYS"
}

// A run exits with the highest of its lines' codes.
const exit_done: u8 = 0
const exit_refused: u8 = 1
const exit_bad_input: u8 = 2
const exit_output_lost: u8 = 3

fn run_line(edit cells: Bench, line_number: Int, line: [u8]) -> u8 {
  text = line.utf8() else return report_mistake(line_number, "it isn't UTF-8")
  if steps.has_line_break(text) {
    return report_mistake(line_number, "it has a line break that isn't LF or CR LF")
  }

  parsed = steps.parse(text) catch e {
    if e.reason is not :help { return report_mistake(line_number, "{e}") }
    for help_line in e.help { Console.line(help_line) }
    return exit_done
  }

  step = parsed else return exit_done
  ending = cells.run(step) catch e { return report_mistake(line_number, "{e}") }
  match ending {
    :done => exit_done
    :refused => exit_refused
  }
}

fn report_mistake(line_number: Int, message: LogLine) -> u8 {
  io.report(exit_bad_input, "o2cell: line {line_number}: {message}")
}

// A mistake ends the run of a FILE, whose later steps were written as if it had worked. On standard
// input it doesn't, since that would lose every cell's calibration to a typing slip.
fn run(options: Options) -> u8 {
  // No step after a mistake in a FILE is carried out.
  claim before Bench.run(_, _) {
    options.file is none or (report_mistake never called and Bench.run never failed)
  }

  var cells = Bench.new(options.ambient, options.margin, options.valid)
  var line_number = 0, exit_code = exit_done
  var input = Input.open(options.file?.path())
  while input.read_line() is some(line) {
    line_number += 1
    exit_code = max(exit_code, run_line(edit cells, line_number, line))
    if exit_code == exit_bad_input and options.file is not none { break }
  }

  // A step isn't answered while a slow reader holds it up. main reports any output that was lost.
  _ = Stdout.flush()
  input.fail_if_changed()
  exit_code
}

fn run_command_line() -> u8 {
  // If cli.read printed the help, it would quit before main could check the output.
  options = cli.read<Options>("o2cell", prints_help: false) catch e { return cli.report(e) }
  run(options) catch e { io.report(exit_bad_input, "o2cell: {e}") }
}

fn main() -> u8 {
  // However the run ends, it exits with 3 unless its output is known to have been written.
  claim result == 3 or last Stdout.flush returned :done

  exit_code = run_command_line()
  if Stdout.flush() is :failed(_) {
    return io.report(exit_output_lost, "o2cell: output was lost")
  }

  exit_code
}

// A FILE that changes during its run. test/changing_file.sh does the same with real files.
import io
import sim
import server/scenarios { CommandResult, main_host, run_command, start_command, write_file }
import ../main { with_tool }

with scenarios

// The comments make this too long to be read all at once.
const long_file: Text = "cell A\ncalibrate A\n" + "# {"-".repeat(40_000)}\nread A 700\n".repeat(3)

// Runs `long_file`, and calls `change` just before this operation on a file. Also returns what had
// been answered by then, or none if the run ended sooner.
fn run_and_change(operation: Int, change: concurrent fn()) -> (CommandResult, Text?) {
  write_file("steps", long_file)
  process = start_command("steps")
  (exit_code, answered) = sim.pause_at_file_operation(
    operation,
    1m,
    () => process.wait_for_exit(2m) else panic("a run of a file ends"),
    _ => {
      change()
      process.stdout()
    },
  )

  (CommandResult { exit_code, stdout: process.stdout(), stderr: process.stderr() }, answered)
}

const file_operations = 30

test "whenever a FILE changes, its versions aren't mixed and no step is dropped quietly" {
  later = each<Text>(
    long_file + "status A\n",
    "#\n" + long_file,
    long_file.replace("700", "800"),
    long_file[..long_file.size - 2],
    "",
  )
  keeps_time = each(false, true)
  with_tool(() => {
    as_it_was = run_command("", input: long_file)
    as_it_is = run_command("", input: later)
    var reports = 0
    for operation in 1..=file_operations {
      (result, changed_after) = run_and_change(operation, () => {
        if keeps_time {
          main_host().edit_disk(disk => { disk.files["steps"] = copy later.bytes })
        } else {
          write_file("steps", later)
        }
      })

      // So no operation is left out.
      if operation == file_operations { expect changed_after is none }

      answered = changed_after else as_it_was.stdout
      if result.exit_code == 2 {
        expect result.stderr == "o2cell: \"steps\": it has changed since it was read\n"
        expect as_it_was.stdout.starts_with(result.stdout)
        reports += 1
      } else if answered.is_empty() {
        expect result == as_it_is
      } else {
        expect answered == as_it_was.stdout and result == as_it_was
      }
    }

    expect reports > 0
  })
}

test "deleting a FILE once it's open changes nothing" {
  operation = each(2..=file_operations)
  with_tool(() => {
    (result, _) = run_and_change(
      operation,
      () => main_host().run_function(() => io.remove("steps") catch e { panic("{e}") }),
    )
    expect result == run_command("", input: long_file)
  })
}

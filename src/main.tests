// Helpers that run the real main on a simulated machine, where tests/fake_shell stands in for sh,
// and the tests of its command line. The other tests that run it are in tests/, a file for each
// subject. The helpers for the machine's files are in tests/disk.
import json
import sim
import system
import server/scenarios {
  CommandResult, HostProcess, power_loss, run_command, start_command, write_file,
}
import ./steps { Step }
import ./tests/disk { has_staging, times_of }
import ./tests/fake_shell

pub const command = "steps.json --out out --epoch 1000 --jobs 4"
pub const prune_command = "{command} --prune"
pub const skipped = "emit: --prune was skipped, since a step failed or an output wasn't published\n"

pub fn step(name: Str, run: Str, outputs: [Text] = []) -> Step { Step { name, run, outputs } }

pub fn write_steps(list: [Step]) { write_file("steps.json", json.encode(list)) }

// Sets up a machine with this list in steps.json, where the scene can run the program.
pub fn with_steps(list: [Step], scene: fn()) {
  scenarios.run(main, autostart: false, other_programs: _ => fake_shell.run(), () => {
    write_steps(list)
    scene()
  })
}

// Tries SIGTERM at each file operation, and returns the report. Whenever it comes, the run has to
// end by it, with no error and nothing left staged.
pub fn run_interrupted(arguments: Str, max_operations: Int) -> Text {
  (process, exit_code, was_cut) =
    run_cut_short(arguments, max_operations, running => running.signal(:term))
  expect exit_code == if was_cut { 143 } else { 0 }
  expect process.stderr() == "" and not has_staging()
  process.stdout()
}

// Tries a power cut at each file operation.
pub fn run_until_power_cut(arguments: Str, max_operations: Int) {
  _ = run_cut_short(arguments, max_operations, _ => power_loss())
}

// Has the test run once for each file operation, with `cut` called just before that one, and then
// with no cut. Returns the process, its exit code and whether it was cut short.
fn run_cut_short(
  arguments: Str,
  max_operations: Int,
  cut: concurrent fn(HostProcess),
) -> (HostProcess, Int?, Bool) {
  operation = each(1..=max_operations)
  process = start_command(arguments)
  (exit_code, outcome) =
    sim.pause_at_file_operation(operation, 1s, () => process.wait_for_exit(1m), _ => cut(process))

  if operation == max_operations { expect outcome is none }  // So no operation was left out.
  (process, exit_code, outcome is not none)
}

// The paths on the report's lines that begin with this word.
pub fn reported(report: Str, word: Str) -> List<Text> {
  report.lines().filter_map(line => "{(try line.strip_prefix("{word} ")).cut(' ').0}")
}

pub fn check_renames_were_in_order() {
  expect before Fs.rename(_, to) {
    every Fs.rename(_, earlier) returned _ { name_of(earlier) < name_of(to) }
  }
}

fn name_of(at: system.At) -> List<u8> {
  :below(_, name) = at else panic("files are published below the open output folder")
  name
}

// Few enough values that generated steps often tie, and often have to wait for one another.
pub type Seconds = Int where 0 <= it <= 5
pub type FewJobs = Int where 1 <= it <= 5

test "the epoch comes from --epoch, or else from SOURCE_DATE_EPOCH" with scenarios {
  with_steps([step("s", "write a A", ["a"])], () => {
    expect run_command("SOURCE_DATE_EPOCH=77 steps.json --out out").exit_code == 0
    expect times_of("out/a") == (77, 77)
    expect run_command("SOURCE_DATE_EPOCH=77 {command}").exit_code == 0
    expect times_of("out/a") == (1000, 1000)

    for variable in ["", "SOURCE_DATE_EPOCH=soon", "SOURCE_DATE_EPOCH=-1"] {
      expect run_command("{variable} steps.json --out out") == CommandResult {
        exit_code: 2,
        stderr: "emit: set --epoch or SOURCE_DATE_EPOCH to seconds since 1970\n",
      }
    }
  })
}

test "an empty list has nothing to do" with scenarios {
  with_steps([], () => { expect run_command(command) == CommandResult {} })
}

test "no step is run if the list or an option can't be used" with scenarios {
  with_steps([step("a", "", ["../x"])], () => {
    expect run_command("other.json --out out --epoch 1")
      == CommandResult { exit_code: 2, stderr: "emit: \"other.json\": no such file or folder\n" }
    expect run_command(command) == CommandResult {
      exit_code: 2,
      stderr: "emit: steps.json: \"../x\" isn't a valid output path\n",
    }

    write_steps([step("a", "")])
    expect run_command("steps.json --out out --epoch 1000 --jobs 0").exit_code == 2
    expect run_command("steps.json --out steps.json --epoch 1").exit_code == 2
  })
}

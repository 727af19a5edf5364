// Runs the steps as child processes, several at a time.
import children
import cores
import exec
import file_details
import system { FsError }
import tasks
import unix { Metadata }
import ./build_log { BuildLog }
import ./contents { Contents }
import ./output_folder { OutputFolder }
import ./output_paths { is_in_staging }
import ./shells { Shells, is_real }
import ./staging { Staging }
import ./step_files
import ./steps { Step }
import ./turns { is_interrupted }

pub type Jobs = Int where it >= 1, "must be at least 1"

pub type Ending =
  | succeeded(Contents)  // its declared folders, and all that it left in them
  | failed
  | cancelled

// The folder that a step which succeeded has as an output at this path, if any.
pub fn Ending.folder_at(self, path: Str) -> Metadata? {
  if self is :succeeded(left) and left.get(path) is some(:folder(real)) { real } else { none }
}

// How long the processes that a step started may outlast its shell, as the end of a pipeline can.
const straggler_time = 2s

// Above the numbers that scripts and make's jobserver use.
const lock_descriptor = 63

// The child with this position as its key exited with 0, and left no process behind.
spec fn has_exited_cleanly(position: Int) -> Bool {
  any children.Children<Size>.next(_) returned event {
    event is some(:exited(key, run)) and key == position and is_clean(run)
  }
}

spec fn is_clean(run: exec.RunResult) -> Bool { run.status is :exited(0) and run.complete }

spec fn has_cause_to_fail(position: Int) -> Bool {
  (any children.Children<Size>.next(_) returned event {
    event is some(:exited(key, run)) and key == position and not is_clean(run)
  })
    or (any find_outputs(checked, _, _) failed _ { checked == position })
    or (any step_files.detach(_, copied) failed _ { copied == position })
    or (any start(_, tried, _, _) returned outcome {
      tried == position and outcome is :no_room(_) | :no_folder(_)
    })
}

// Returns how each step ended, in the order of the list. By then, none of their processes is left.
// If the task is canceled, the running steps are stopped and the rest aren't started.
pub fn run_all(steps: [Step], staging: Staging, jobs: Jobs) -> List<Ending> {
  claim result.size == steps.size

  // A print blocks until it's read, and meanwhile no signal or step would be attended to.
  claim never uses Log except [build_log.write_blocking]
  claim never uses Stdout

  // Outside the staging folder, it only puts back the times of a hard link's source.
  claim before file_details.set_metadata(_, path, mode, _, _, user, group) {
    is_in_staging(path) or (path == "" and mode is none and user is none and group is none)
  }

  // Each child runs the step whose position is its key, and that step's outputs are looked for.
  claim never uses exec.start except [start]
  claim never uses children.Children.add except [start]
  claim before start(_, position, step, _) { steps.get(position) == step }
  claim before find_outputs(position, step, _) { steps.get(position) == step }

  // A step has only succeeded if its own child exited cleanly, and wrote all of its outputs.
  claim every position in 0..result.size {
    if result[position] is :succeeded(left) {
      has_exited_cleanly(position) and find_outputs(position) returned left
    }
  }

  // By then, its outputs share nothing with a file that another step could write to.
  claim before step_files.detach(_, position, outputs) {
    steps.get(position) is some(step)
      and last find_outputs(position) returned left
      and outputs == step.outputs + left.keys()
  }

  claim every position in 0..result.size {
    if result[position] is :succeeded(_) { step_files.detach(_, position) returned _ }
  }

  // No step is given up on for nothing.
  claim every position in 0..result.size {
    if result[position] is :failed { has_cause_to_fail(position) }
  }

  claim every position in 0..result.size {
    if result[position] is :cancelled { is_interrupted returned true }
  }

  var endings = List.filled(steps.size, Ending.cancelled)
  var shells = Shells.new()

  // Starting and watching the steps can take every descriptor that's free.
  var reserve = step_files.reserve_descriptors(staging)
  var next: Size = 0, running = Set<Size>(), must_wait = false
  while (next < steps.size or running.size > 0) and not is_interrupted() {
    invariant endings.size == steps.size and next <= steps.size
    invariant every exit in shells.exits { is_real(exit) }
    invariant every position in 0..next {
      if endings[position] is :cancelled { running.has(position) or is_interrupted returned true }
    }

    if shells.take_exit() is some(exit) {
      position = exit.position
      reserve.clear()
      endings[position] = ending_of(position, steps[position], exit.run, staging, edit shells)
      reserve = step_files.reserve_descriptors(staging)
      running.swap_remove(position)
      must_wait = false
    } else if next < steps.size and running.size < jobs and not must_wait {
      match start(edit shells, next, steps[next], staging) {
        :added => running.add(next)
        :too_soon => {
          must_wait = true
          continue
        }
        // Whether a step runs mustn't depend on how many others do, so it waits for one to end.
        :no_room(_) if running.size > 0 => {
          must_wait = true
          continue
        }
        :no_room(reason) | :no_folder(reason) => {
          log_failure(edit shells.log, steps[next], reason)
          endings[next] = :failed
        }
      }

      next += 1
    } else {
      shells.wait()
    }
  }

  shells.close()
  endings
}

type Start =
  | added               // it will have an exit event, even if its shell didn't start
  | too_soon            // another step has ended, and its outputs have to be made safe first
  | no_room(LogLine)    // the machine is out of descriptors or processes, and nothing was run
  | no_folder(LogLine)  // it has nowhere to write

fn start(edit shells: Shells, position: Size, step: Step, staging: Staging) -> Start {
  // The child that's added under this position is this step's shell, with this step's folder.
  claim before children.Children<Size>.add(_, key, child, _, _) {
    key == position and last exec.start returned child
  }

  claim before exec.start(command, _) { command == exec.any_program("sh", ["-c", "--", step.run]) }

  claim before exec.start(_, setup) {
    last Staging.prepare(_, position) returned stage
      and setup.env.any(variable => variable.name == "STAGE" and variable.value == stage)
  }

  claim exec.start.calls.size <= 1

  // It doesn't start if a step that has ended is still to be dealt with.
  claim before exec.start(_, _) { last Shells.has_any_ended returned false }

  // It only gives up if the folder or the shell was refused.
  claim if result is :added {
    children.Children.add called
  } else {
    result is :too_soon
      or Staging.prepare failed _
      or OutputFolder.copy_lock failed _
      or exec.start returned :failed(_)
  }

  (stage, lock) = {
    (shells.read_while(() => staging.prepare(position, step.outputs)), staging.out.copy_lock())
  } catch e {
    return if e.reason is :too_many { :no_room("{e}") } else { :no_folder("{e}") }
  }

  setup = exec.Start {
    output: :pipe,
    error: :same_as_output,
    env: [
      exec.Variable { name: "STAGE", value: stage },
      exec.Variable { name: "SOURCE_DATE_EPOCH", value: "{staging.out.epoch}" },
    ],
    extra_fds: [lock.id()],
    first_extra_fd: lock_descriptor,
    // In a tree, nothing that the step started can still be writing once it counts as ended.
    group: :tree(straggler_time),
  }

  // This step could write to the source of an ended one's hard link. Nothing that takes long may
  // come between this and the start.
  if shells.has_any_ended() { return :too_soon }

  // A start that's canceled may still have run, and would leave no child to wait for.
  FileInfo.forget_causes()
  shell = exec.any_program("sh", ["-c", "--", step.run])
  started = tasks.uncanceled(forever, () => exec.start(shell, setup))
  if started is :failed(cause) and is_lack_of_room(cause) {
    return :no_room("sh didn't start: {cause}")
  }

  shells.add(position, started)
  :added
}

// A start that timed out is `busy` too, but that one may have run, so it's never tried again.
fn is_lack_of_room(cause: FsError) -> Bool {
  cause is :too_many or (cause is :busy and FileInfo.take_cause(cause)?.name() == "EAGAIN")
}

fn ending_of(
  position: Size,
  step: Step,
  run: exec.RunResult,
  staging: Staging,
  edit shells: Shells,
) -> Ending {
  claim if result is :succeeded(_) { run.status is :exited(0) and run.complete }

  if failure_of(run) is some(reason) {
    log_failure(edit shells.log, step, reason)
    return :failed
  }

  left = shells.read_while(() => {
    found = find_outputs(position, step, staging)
    step_files.detach(staging, position, step.outputs + found.keys())
    found
  }) catch e {
    // An interrupt makes that fail, which isn't the step's fault.
    if is_interrupted() { return :cancelled }
    log_failure(edit shells.log, step, "{e}")
    return :failed
  }

  :succeeded(left)
}

fn failure_of(run: exec.RunResult) -> LogLine? {
  match run.status {
    :exited(0) if run.complete => none
    // That process was killed, perhaps halfway through an output.
    :exited(0) => "it left a process running"
    :exited(code) => "exit code {code}"
    :killed(signal) => "killed by signal {signal}"
    :needs_terminal => "it tried to use the terminal"
    :not_runnable => "its command can't be run"
    :failed(cause) => "sh didn't start: {cause}"
    :timed_out | :too_large | :canceled => "it was stopped"
  }
}

fn find_outputs(position: Size, step: Step, staging: Staging) -> Contents {
  // It goes by a listing of the step's own folder.
  claim before step_files.collect(_, listed, folders) {
    listed == position and folders == step.folders()
  }

  claim before contents.check(checked, given) {
    checked == step and last step_files.collect returned found and identical(found, given)
  }

  claim if succeeds {
    last contents.check returned left and identical(left, result)
  } else {
    step_files.collect failed _ or contents.check failed _
  }

  // A listing doesn't take turns, however long it is, so another thread makes its calls.
  listing = tasks.uncanceled(forever, () => {
    cores.without_blocking(() => step_files.collect(staging, position, step.folders()))
  }) catch cores.Interrupted(_) {
    panic("it can't be canceled")
  }

  contents.check(step, listing)
}

fn log_failure(edit log: BuildLog, step: Step, reason: LogLine) {
  log.line("emit: step {step.name} failed: {reason}")
}

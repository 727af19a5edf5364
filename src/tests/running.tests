// Starting the steps, and what becomes of one that fails.
import system
import unix { SystemError }
import server/scenarios { CommandResult, run_command, start_command, wait, write_file }
import ../main { command, step, with_steps }
import ./disk { has_staging, tree, write_old }

test "steps run at the same time, up to --jobs" with scenarios {
  (jobs, minutes) = each((1, 4), (2, 2), (3, 2), (4, 1), (99, 1))
  with_steps(["a", "b", "c", "d"].map(name => step(name, "sleep 60")), () => {
    began = Clock.monotonic()
    expect run_command("steps.json --out out --epoch 1000 --jobs {jobs}") == CommandResult {}
    expect (Clock.monotonic() - began).seconds() / 60 == minutes
  })
}

test "a failed step publishes nothing, and the other steps carry on" with scenarios {
  list = [
    step("broken", "write a half; write c half; exit 3", ["a", "c"]),
    step("good", "sleep 9; write b B", ["b"]),
  ]

  with_steps(list, () => {
    write_old(["a"])
    expect run_command(command) == CommandResult {
      exit_code: 1,
      stdout: """
        discarded a from broken: the step failed
        published b from good
        discarded c from broken: the step failed

        """,
      stderr: "emit: step broken failed: exit code 3\n",
    }

    expect tree() == "a=old b=B" and not has_staging()
  })
}

test "a failed step fails the run, even if it has no outputs" with scenarios {
  with_steps([step("check", "exit 1")], () => { expect run_command(command).exit_code == 1 })
}

test "a step that leaves out an output has failed" with scenarios {
  with_steps([step("lazy", "write a A", ["a", "b"])], () => {
    // A killed run left this, and it mustn't pass for the step's own.
    write_file("out/.emit-staging/0/b", "half")
    result = run_command(command)
    expect result.exit_code == 1
    expect result.stderr == "emit: step lazy failed: it wrote no regular file at b\n"
    expect tree() == ""
  })
}

// Runs a step for a minute, while the next start of a shell fails.
fn run_with_failed_start(cause: system.FsError) -> CommandResult {
  process = start_command("steps.json --out out --epoch 1000 --jobs 2")
  wait(1s)
  Exec.spawn.answer_next(:failed(cause))
  CommandResult {
    exit_code: process.wait_for_exit(5m) else panic("it hung"),
    stdout: process.stdout(),
    stderr: process.stderr(),
  }
}

const crowd = [step("long", "sleep 60"), step("short", "sleep 2"), step("late", "write a A", ["a"])]

test "a step that the machine has no room for waits until another has ended" with scenarios {
  cause: system.FsError = each(:too_many, :busy)
  with_steps(crowd, () => {
    if cause is :busy { FileInfo.take_cause.answer_next(SystemError { number: 11 }) }  // EAGAIN
    expect run_with_failed_start(cause) == CommandResult { stdout: "published a from late\n" }
    expect Exec.spawn.calls.size == 4 and tree() == "a=A"
  })
}

test "a step whose folder can't be made waits if that's for lack of room, or else fails"
    with scenarios {
  cause: system.FsError = each(:too_many, :full)
  with_steps(crowd, () => {
    process = start_command("steps.json --out out --epoch 1000 --jobs 2")
    wait(1s)
    Fs.mkdir_above.answer_next(:failed(cause))
    (exit_code, stdout) = if cause is :too_many {
      (0, "published a from late\n")
    } else {
      (1, "discarded a from late: the step failed\n")
    }

    expect process.wait_for_exit(5m) == exit_code and process.stdout() == stdout
    expect not has_staging()
  })
}

test "a step that may have run isn't started again" with scenarios {
  with_steps(crowd, () => {
    expect run_with_failed_start(each(:busy, :other)).stdout
      == "discarded a from late: the step failed\n"
    expect Exec.spawn.calls.size == 3
  })
}

test "a step fails if there's no room for it with no other running" with scenarios {
  with_steps([step("one", "write a A", ["a"]), step("two", "write b B", ["b"])], () => {
    Exec.spawn.answer_next(:failed(:too_many))
    expect run_command(command) == CommandResult {
      exit_code: 1,
      stdout: "discarded a from one: the step failed\npublished b from two\n",
      stderr: "emit: step one failed: sh didn't start: too many files are open\n",
    }
  })
}

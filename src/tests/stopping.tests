// Runs that meet a signal, a power cut, a failing disk or another run.
import json
import system
import unix { SignalKind }
import server/scenarios {
  CommandResult, check_concurrent, power_loss, read_file, run_command, start_command, wait,
  write_file,
}
import ../main { command, run_interrupted, step, with_steps }
import ./disk { has_staging, metadata_of, times_of, tree, write_old }

test "a signal stops the steps, and discards all that they staged" with scenarios {
  (signal, exit_code) = each((SignalKind.int, 130), (SignalKind.term, 143), (SignalKind.hup, 129))
  list = [
    step("done", "write a A", ["a"]),
    step("busy", "write b half; write tmp T; sleep 3600", ["b"]),
    step("waiting", "write c C", ["c"]),
  ]

  with_steps(list, () => {
    write_old(["b"])
    process = start_command("steps.json --out out --epoch 1000 --jobs 1")
    wait(10s)
    process.signal(signal)
    expect process.wait_for_exit(10s) == exit_code
    expect process.stderr() == ""
    expect process.stdout() == """
      discarded a from done: the run was interrupted
      discarded b from busy: the run was interrupted
      discarded c from waiting: the run was interrupted
      discarded tmp from busy: the step didn't declare it

      """

    expect tree() == "b=old" and not has_staging()
  })
}

test "whenever a run is interrupted, the report says just what was published" with scenarios {
  with_steps([step("s", "write a A; write b B; write c C", ["a", "b", "c"])], () => {
    printed = run_interrupted(command, max_operations: 120)

    // The signal came while it was reading the list, before it had anything to clean up.
    if Signals.catch never called { return }

    count = Fs.rename.calls.size
    expect tree() == ["a=A", "b=B", "c=C"][..count].join(" ")
    for position, path in ["a", "b", "c"] {
      expect printed.lines()[position]
        == if position < count {
          "published {path} from s"
        } else {
          "discarded {path} from s: the run was interrupted"
        }
    }
  })
}

test "whatever fails, each destination has its old file or the whole new one" with scenarios {
  list = [
    step("one", "write a 1; write a 2", ["a"]),
    step("two", "write d/b 3; write d/b 4; write a 5", ["d/b", "a"]),
  ]

  with_steps(list, () => {
    write_old(["a"])
    result = simulate(() => run_command(command))
    if result.exit_code == 0 { power_loss() }

    outputs = [("a", "one", some("old"), "12"), ("d/b", "two", none, "34")]
    for (path, owner, old_text, new_text) in outputs {
      found = read_file("out/{path}")
      if found == new_text {
        expect times_of(system.any_path("out/{path}")) == (1000, 1000)
        expect not result.stdout.contains("discarded {path} from {owner}")
      } else {
        expect found == old_text and result.exit_code != 0
      }
    }

    expect run_command(command).exit_code == 0
    expect tree() == "a=12 d/b=34" and not has_staging()
  })
}

// These two outputs take the longer ways through sealing.
const awkward = [
  step("linked", "write x 1; write x 2; touch x 5 7; link x a", ["a"]),
  step("shut", "write b 3; write b 4; chmod 200 b", ["b"]),
]

test "whatever fails, a hard link or an unreadable output is whole, with its times and mode"
    with scenarios {
  with_steps(awkward, () => {
    result = simulate(() => run_command(command))
    if result.exit_code == 0 { power_loss() }

    for (name, text, times, mode) in [
      ("a", "12", (5, 7), 0o644),
      ("b", "34", (1000, 1000), 0o200),
    ] {
      path = system.any_path("out/{name}")
      if metadata_of(path) is some(found) {
        expect times_of(path) == times and found.mode == mode
        expect tree().words().has("{name}={text}")
      } else {
        expect result.exit_code != 0
      }
    }
  })
}

test "an interrupt while a hard link or an unreadable output is sealed is reported as one"
    with scenarios {
  with_steps(awkward, () => {
    printed = run_interrupted(command, max_operations: 150)
    if Signals.catch never called { return }

    count = tree().words().count()
    expect tree() == ["a=12", "b=34"][..count].join(" ")
    for position, file in ["a from linked", "b from shut"] {
      expect printed.lines()[position]
        == if position < count {
          "published {file}"
        } else {
          "discarded {file}: the run was interrupted"
        }
    }
  })
}

test "a second run is refused while the first is using the folder" with scenarios {
  with_steps([step("s", "write a 1; sleep 60; write a 2", ["a"])], () => {
    first = start_command(command)
    wait(1s)
    expect run_command(command)
      == CommandResult { exit_code: 2, stderr: "emit: another run is using out\n" }
    expect first.wait_for_exit(2m) == 0
    expect tree() == "a=12"
  })
}

test "two runs at once act as if one ran after the other" with scenarios {
  with_steps([step("s", "write a 1; write b 1", ["a", "b"])], () => {
    write_file("other.json", json.encode([step("s", "write a 2; write b 2", ["a", "b"])]))
    check_concurrent(command, "other.json --out out --epoch 1000", busy: ["another run"])
  })
}

// The times that outputs, and the folders above them, end up with.
import system
import server/scenarios { CommandResult, run_command }
import ../main { command, prune_command, step, with_steps }
import ./disk { metadata_of, times_of, tree }

test "each time is the earlier of the real one and the epoch" with scenarios {
  run = "write d/e/new N; write old O; touch old 5 7; write mixed M; touch mixed 999 1001"
  with_steps([step("s", run, ["d/e/new", "old", "mixed"])], () => {
    expect run_command(command).exit_code == 0
    expect times_of("out/old") == (5, 7) and times_of("out/mixed") == (999, 1000)
    for path in ["d/e/new", "d/e", "d"] {
      expect times_of(system.any_path("out/{path}")) == (1000, 1000)
    }

    expect times_of("out") == (1000, 1000)
  })
}

test "a file isn't published if the disk doesn't keep its clamped time" with scenarios {
  with_steps([step("s", "write a A", ["a"])], () => {
    FileControl.set_times_in.answer_next(:done)
    expect run_command(command) == CommandResult {
      exit_code: 1,
      stdout: "discarded a from s: the disk can't store a time as early as the source epoch\n",
    }

    expect tree() == ""
  })
}

test "a folder isn't published if the disk doesn't keep its clamped time" with scenarios {
  with_steps([step("s", "", ["d/"])], () => {
    FileControl.set_times_in.answer_next(:done)
    expect run_command(command).stdout
      == "discarded d/ from s: the disk can't store a time as early as the source epoch\n"
    expect metadata_of("out/d") is none
  })
}

test "a folder that's only above an output doesn't keep the last release's times" with scenarios {
  with_steps([step("s", "write usr/bin/f F", ["usr/bin/f"])], () => {
    expect run_command("steps.json --out out --epoch 500").exit_code == 0
    expect run_command(each(command, prune_command)).exit_code == 0
    for path in ["out", "out/usr", "out/usr/bin"] {
      expect times_of(system.any_path(path)) == (1000, 1000)
    }
  })
}

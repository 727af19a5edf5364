// A folder that one step declares, and how a private one stays private.
import file_details
import system
import server/scenarios {
  CommandResult, power_loss, read_file, run_command, start_command, wait, write_file,
}
import ../main { command, run_interrupted, run_until_power_cut, step, with_steps, write_steps }
import ./disk {
  arrange, as_root, has_staging, ignore_case, metadata_of, mode_of, target_of, times_of, tree,
  write_old,
}

test "all that's in a declared folder is published, with a line for each, in order" with scenarios {
  run = "write usr/lib/f.1 F; symlink f.1 usr/lib/f; mkdir usr/empty; write usr/.hidden H; "
    + "write usr.txt T; write usr0 0; write scratch S; mkdir unused"

  with_steps([step("s", run, ["usr0", "usr/", "usr.txt", "usr/lib/f.1", "a/b/"])], () => {
    write_old(["usr/lib/kept"])
    expect run_command(command) == CommandResult {
      stdout: """
        published a/b/ from s
        discarded scratch from s: the step didn't declare it
        published usr.txt from s
        published usr/ from s
        published usr/.hidden from s
        published usr/empty/ from s
        published usr/lib/ from s
        published usr/lib/f from s
        published usr/lib/f.1 from s
        published usr0 from s

        """,
    }

    expect tree() == "usr.txt=T usr/.hidden=H usr/lib/f.1=F usr/lib/kept=old usr0=0"
    expect target_of("out/usr/lib/f") == "f.1" and not has_staging()
    expect metadata_of("out/usr/empty")?.kind == :folder and metadata_of("out/a/b")?.kind == :folder
  })
}

test "a step fails if its folder is gone, or holds what can't be published" with scenarios {
  (run, cause) = each(
    ("rmdir d", "it left no folder at d/"),
    ("rmdir d; write d D", "it left no folder at d/"),
    ("rmdir d; mkdir e; symlink e d", "it left no folder at d/"),
    ("mkdir d/e; mkfifo d/e/p", "it left a pipe, a socket or a device at d/e/p"),
    ("write d/\u{10FE80} X", `it left "d/\x{80}", which isn't a valid output path`),
    ("mkdir d/\u{10FE80}", `it left "d/\x{80}/", which isn't a valid output path`),
    ("symlink $STAGE/d d/l", "the link d/l points into $STAGE, so it would dangle"),
  )

  with_steps([step("s", run, ["d/"])], () => {
    result = run_command(command)
    expect result.exit_code == 1 and result.stderr == "emit: step s failed: {cause}\n"
    expect result.stdout.lines().has("discarded d/ from s: the step failed")
    expect metadata_of("out/d") is none and not has_staging()
  })
}

test "a failed step's folder is discarded with all that's in it" with scenarios {
  run = "write d/e/a A; mkfifo d/p; write x X"
  with_steps([step("s", run, ["d/", "d/e/a", "d/never"])], () => {
    expect run_command(command).stdout == """
      discarded d/ from s: the step failed
      discarded d/e/ from s: the step failed
      discarded d/e/a from s: the step failed
      discarded d/never from s: the step failed
      discarded d/p from s: the step failed
      discarded x from s: the step didn't declare it

      """
  })
}

test "a folder gets its step's mode and clamped times, even if it was there already"
    with scenarios {
  (first, second) = (each(0o755, 0o555, 0, 0o1777), each(0o700, 0o555, 0o300, 0o600, 0o3777))
  with_steps([], () => {
    for (mode, text) in [(first, "1"), (second, "2")] {
      octal = mode.to_radix(8, 1)
      run = "write a/d/e/f {text}; link a/d/e/f a/d/e/g; touch a/d/e 5 7; touch a/d 999 1001; "
        + "chmod {octal} a/d/e; chmod {octal} a/d; chmod 700 a"

      write_steps([step("s", run, ["a/d/"])])
      expect run_command(command).exit_code == 0
      power_loss()
      as_root(() => {
        expect mode_of("out/a/d") == mode and mode_of("out/a/d/e") == mode
        expect times_of("out/a/d") == (999, 1000) and times_of("out/a/d/e") == (5, 7)
        expect mode_of("out/a") == 0o755 and times_of("out/a") == (1000, 1000)
        expect tree() == "a/d/e/f={text} a/d/e/g={text}" and not has_staging()
      })
    }
  })
}

test "a folder doesn't replace a file or a link, and nothing is put through one" with scenarios {
  run = "write file/a A; write link/b/c C; chmod 700 link; write ok/d D"
  with_steps([step("s", run, ["file/", "link/", "ok/"])], () => {
    for path in ["out/file", "other/kept"] { write_file(path, "old") }
    arrange(() => file_details.make_symlink("../other", "out/link"))

    before = (metadata_of("other"), metadata_of("out/file"))
    expect run_command(command) == CommandResult {
      exit_code: 1,
      stdout: """
        discarded file/ from s: "out/file": it isn't a folder
        discarded file/a from s: "out/file": it isn't a folder
        discarded link/ from s: "out/link": it's a symbolic link, which isn't followed
        discarded link/b/ from s: "out/link": it's a symbolic link, which isn't followed
        discarded link/b/c from s: "out/link": it's a symbolic link, which isn't followed
        published ok/ from s
        published ok/d from s

        """,
    }

    expect (metadata_of("other"), metadata_of("out/file")) == before
    expect tree() == "file=old ok/d=D" and target_of("out/link") == "../other"
  })
}

test "a folder is published once on a disk that ignores case" with scenarios {
  list = [step("one", "write a/x 1", ["a/"]), step("two", "chmod 700 A", ["A/"])]
  with_steps(list, () => {
    ignore_case()
    expect run_command(command) == CommandResult {
      exit_code: 1,
      stdout: """
        published A/ from two
        discarded a/ from one: "out/a": it already exists
        discarded a/x from one: "out/a": it already exists

        """,
    }

    expect mode_of("out/A") == 0o700
  })
}

test "nothing is put in a folder that couldn't be made private" with scenarios {
  with_steps([step("s", "write d/key K; chmod 700 d; sleep 2", ["d/"])], () => {
    write_old(["d/key"])
    process = start_command(command)
    wait(1s)

    // The step's folder and d are each taken back twice, and the next change of mode is out/d's.
    for _ in 0..4 { FileControl.chmod_in.answer_next(:done) }
    FileControl.chmod_in.answer_next(:failed(:denied))
    expect process.wait_for_exit(1m) == 1
    expect process.stdout() == """
      discarded d/ from s: "out/d": access is denied
      discarded d/key from s: "out/d": access is denied

      """

    expect tree() == "d/key=old"
  })
}

const private_tree = [
  step(
    "s",
    "chmod 700 d; write d/key 1; write d/key 2; symlink key d/link; write d/ro/r R; "
      + "touch d/ro 5 7; chmod 500 d/ro",
    ["d/"],
  ),
]

const private_paths = ["d/", "d/key", "d/link", "d/ro/", "d/ro/r"]

// However the run ended, what's there is whole and private, and a second run completes it.
fn check_private_tree() {
  if read_file("out/d/key") is some(key) and key != "old" {
    expect key == "12" and mode_of("out/d") == 0o700
  }

  if metadata_of("out/d/link") is not none {
    expect target_of("out/d/link") == "key" and mode_of("out/d") == 0o700

    // Where the whole disk can't be synced, no call can save a link's times.
    expect times_of("out/d/link") == (1000, 1000)
      or FileControl.sync_filesystem never returned :done
  }

  expect run_command(command).exit_code == 0
  expect tree() == "d/key=12 d/ro/r=R" and not has_staging()
}

test "wherever the power fails, a private folder's files aren't exposed" with scenarios {
  with_steps(private_tree, () => {
    if each(false, true) { write_old(["d/key"]) }
    run_until_power_cut(command, max_operations: 260)
    check_private_tree()
  })
}

test "whatever fails, a private folder's files aren't exposed, and exit code 0 means it's all saved"
    with scenarios {
  with_steps(private_tree, () => {
    write_old(["d/key"])
    if simulate(() => run_command(command)).exit_code == 0 {
      power_loss()
      expect times_of("out/d") == (1000, 1000) and times_of("out/d/ro") == (5, 7)
      expect mode_of("out/d/ro") == 0o500 and metadata_of("out/d/link") is not none
      expect tree() == "d/key=12 d/ro/r=R"
    }

    check_private_tree()
  })
}

test "an interrupt publishes a first part of a folder, which still gets its mode and times"
    with scenarios {
  with_steps(private_tree, () => {
    printed = run_interrupted(command, max_operations: 260)
    if Signals.catch never called { return }

    there = private_paths.filter(
      path => metadata_of(system.any_path("out/{path.trim_suffix("/")}")) is not none
    )

    expect there == private_paths[..there.size] and printed.contains(" d/ from s")
    for position, line in printed.lines() {
      expect line
        == if position < there.size {
          "published {private_paths[position]} from s"
        } else {
          "discarded {private_paths[position]} from s: the run was interrupted"
        }
    }

    if there.has("d/") {
      expect times_of("out/d") == (1000, 1000) and mode_of("out/d") == 0o700
    }

    if there.has("d/ro/") {
      expect times_of("out/d/ro") == (5, 7) and mode_of("out/d/ro") == 0o500
    }
  })
}

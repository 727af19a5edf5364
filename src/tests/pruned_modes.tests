// The modes that --prune leaves on the folders that aren't outputs.
import file_details
import io
import system
import server/scenarios { CommandResult, main_host, power_loss, read_file, run_command }
import ../main {
  command, prune_command, run_interrupted, run_until_power_cut, skipped, step, with_steps,
  write_steps,
}
import ./disk { archive_of, arrange, as_root, ignore_case, mode_of, pin, times_of, tree, write_old }

test "with --prune, a folder that's only above an output gets a new one's mode, even if read-only"
    with scenarios {
  octal = each("700", "777", "1777", "555", "300", "0")
  first = "write u/d/old 1; symlink old u/d/f; chmod {octal} u/d; chmod {octal} u"
  with_steps([step("s", first, ["u/"])], () => {
    expect run_command(command).exit_code == 0
    arrange(() => {
      file_details.chmod("out", 0o750)
      io.sync("out")
    })

    write_steps([step("s", "write u/d/f 2", ["u/d/f"])])
    expect run_command(prune_command)
      == CommandResult { stdout: "published u/d/f from s\nremoved u/d/old\n" }

    power_loss()
    expect archive_of("out") == ["u/ 755 1000 ", "u/d/ 755 1000 ", "u/d/f 644 1000 2"]
    expect mode_of("out") == 0o750
  })
}

test "a folder that was opened for an output gets its mode back, if pruning is then skipped"
    with scenarios {
  with_steps([step("s", "write a/f A; write b/f B", ["a/f", "b/f"])], () => {
    write_old(["a/old", "b/f"])
    main_host().edit_disk(disk => disk.denied.push("out/b/f"))
    mode = each(0o700, 0o555, 0, 0o1777)
    for path in ["out/a", "out/b"] {
      arrange(() => file_details.chmod(system.any_path(path), mode))
    }

    result = run_command(prune_command)
    expect result.stderr == skipped and tree() == "a/f=A a/old=old b/f=old"
    expect mode_of("out/a") == mode and mode_of("out/b") == mode
    expect times_of("out/a") == (1000, 1000) and times_of("out/b") == (1000, 1000)
  })
}

test "a stale folder that has to stay keeps its mode, and has its times clamped" with scenarios {
  mode = each(0o755, 0o555, 0)
  with_steps([], () => {
    write_old(["d/e/z"])
    pin("out/d/e/a")
    arrange(() => {
      file_details.chmod("out/d/e", mode)
      file_details.chmod("out/d", mode)
    })

    expect run_command(prune_command) == CommandResult {
      exit_code: 1,
      stdout: "removed d/e/z\n",
      stderr: """
        emit: can't prune "out/d": the folder isn't empty
        emit: can't prune "out/d/e": the folder isn't empty
        emit: can't prune "out/d/e/a": access is denied

        """,
    }

    as_root(() => {
      expect mode_of("out/d") == mode and mode_of("out/d/e") == mode
      expect tree() == "d/e/a/pin=old"
      expect times_of("out/d") == (1000, 1000) and times_of("out/d/e") == (1000, 1000)
    })
  })
}

test "whenever pruning is cut short, a private folder stays so until what's stale in it is gone"
    with scenarios {
  with_steps([step("s", "write u/d/f F", ["u/d/f"])], () => {
    write_old(["u/d/f", "u/d/key"])
    arrange(() => {
      file_details.chmod("out/u", 0o500)
      io.sync_tree("out")
    })

    is_power_cut = each(false, true)
    if is_power_cut {
      run_until_power_cut(prune_command, max_operations: 240)
    } else {
      _ = run_interrupted(prune_command, max_operations: 240)
    }

    match mode_of("out/u") {
      some(0o755) => {
        expect read_file("out/u/d/f") == "F" and read_file("out/u/d/key") is none
      }
      some(0o700) => { expect is_power_cut }
      other => { expect other == 0o500 }
    }
  })
}

test "on a disk that ignores case, a private folder isn't opened under another name"
    with scenarios {
  with_steps([step("a", "chmod 700 Key", ["Key/"]), step("b", "write key/f F", ["key/f"])], () => {
    write_old(["{each("Key", "key", "KEY")}/f"])
    ignore_case()
    expect run_command(prune_command).exit_code == 0 and mode_of("out/key") == 0o700
    expect before FileControl.chmod_in(_, _, mode) { mode == 0o700 }
  })
}

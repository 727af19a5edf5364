// What --prune does about an output that has changed its kind.
import file_details
import io
import system
import server/scenarios {
  CommandResult, main_host, power_loss, read_file, run_command, start_command, wait, write_file,
}
import ../main { prune_command, reported, run_interrupted, skipped, step, with_steps, write_steps }
import ./disk {
  archive_of, arrange, ignore_case, metadata_of, mode_of, path_list, paths_in, pin, target_of,
  times_of, tree, write_old,
}

test "--prune makes room for outputs that changed their kind, and follows no link" with scenarios {
  first = [
    step(
      "install",
      "write usr/lib/f.1 1; symlink f.1 usr/lib/f; symlink ../../keep usr/lib64; chmod 555 usr/lib",
      ["usr/"],
    ),
    step("docs", "write doc/a/x 1; write man 1", ["doc/a/x", "man"]),
  ]

  second = [
    step("install", "write usr/lib64/f.2 2; symlink lib64 usr/lib", ["usr/"]),
    step("docs", "write doc/a 2; write man/f.1 2", ["doc/a", "man/f.1"]),
  ]

  with_steps(first, () => {
    write_file("keep/precious", "mine")
    expect run_command(prune_command).exit_code == 0
    before = metadata_of("keep")
    write_steps(second)
    expect run_command(prune_command) == CommandResult {
      stdout: """
        published doc/a from docs
        removed doc/a/
        removed doc/a/x
        removed man
        published man/f.1 from docs
        published usr/ from install
        published usr/lib from install
        removed usr/lib/
        removed usr/lib/f
        removed usr/lib/f.1
        removed usr/lib64
        published usr/lib64/ from install
        published usr/lib64/f.2 from install

        """,
    }

    expect metadata_of("keep") == before and paths_in("keep") == "precious"
    power_loss()
    expect paths_in("out") == "doc/ doc/a man/ man/f.1 usr/ usr/lib usr/lib64/ usr/lib64/f.2"
    expect tree() == "doc/a=2 man/f.1=2 usr/lib64/f.2=2" and target_of("out/usr/lib") == "lib64"
  })
}

test "once an output can't be published, nothing more is removed" with scenarios {
  with_steps(
    [step("s", "write a A; write b B; write c/d C; write f F", ["a", "b", "c/d", "e/", "f"])],
    () => {
      write_old(["a/old", "c", "e", "z"])
      pin("out/b/d")
      arrange(() => file_details.chmod("out/b", 0o500))
      expect run_command(prune_command) == CommandResult {
        exit_code: 1,
        stdout: """
          published a from s
          removed a/
          removed a/old
          discarded b from s: "out/b": it's a folder
          discarded c/d from s: "out/c": it isn't a folder
          discarded e/ from s: "out/e": it isn't a folder
          published f from s

          """,
        stderr: """
          emit: can't prune "out/b": the folder isn't empty
          emit: can't prune "out/b/d": access is denied
          {skipped}
          """,
      }

      expect tree() == "a=A b/d/pin=old c=old e=old f=F z=old"
      expect mode_of("out/b") == 0o500 and times_of("out/b") == (1000, 1000)
    },
  )
}

test "no room is made if a later output couldn't be sealed, or none could be synced"
    with scenarios {
  with_steps([step("s", "write z Z; sleep 2", ["a/", "z"])], () => {
    write_old(["a", "stale"])
    process = start_command(prune_command)
    wait(1s)
    if each(false, true) {
      FileControl.set_times_in.answer_next(:done)
    } else {
      main_host().edit_disk(disk => disk.failing_syncs = 1)
    }

    expect process.wait_for_exit(1m) == 1 and process.stderr() == skipped
    expect tree() == "a=old stale=old"
  })
}

test "no room is made for a failed step's outputs" with scenarios {
  with_steps([step("s", "exit 1", ["link/a", "file/a", "x".repeat(300)])], () => {
    write_file("other/a", "mine")
    write_old(["file"])
    arrange(() => file_details.make_symlink("../other", "out/link"))
    expect run_command(prune_command).stderr == "emit: step s failed: exit code 1\n{skipped}"
    expect paths_in("out") == "file link" and read_file("other/a") == "mine"
  })
}

test "on a disk that ignores case, no room is made by removing what was just published"
    with scenarios {
  (first, second) = each(("A", "a/f"), ("A/d/f", "a"), ("A/", "a"))
  run = if first.ends_with("/") { "" } else { "write {first} 1" }
  with_steps([step("one", run, [first]), step("two", "write {second} 2", [second])], () => {
    ignore_case()
    result = run_command(prune_command)
    expect result.exit_code == 1 and reported(result.stdout, "removed").is_empty()
    expect reported(result.stdout, "published") == [first] and path_list("out").has(first)
  })
}

const new_kinds = [step("s", "write d/a A; write d/m M; write d/z/f F", ["d/a", "d/m", "d/z/f"])]
const old_kinds: List<Text> = ["d/a/", "d/a/e/", "d/a/e/x", "d/z", "stale"]

fn write_old_kinds() {
  write_old(["d/a/e/x", "d/m", "d/z", "stale"])
  arrange(() => {
    for folder in ["out/d/a/e", "out/d/a", "out/d"] {
      file_details.chmod(system.any_path(folder), 0o500)
    }

    io.sync_tree("out")
  })
}

test "an interrupt while room is made is reported as one, with just what was removed"
    with scenarios {
  with_steps(new_kinds, () => {
    write_old_kinds()
    printed = run_interrupted(prune_command, max_operations: 400)
    left = path_list("out")
    expect reported(printed, "removed") == old_kinds.filter(path => not left.has(path))
    for line in printed.lines() {
      if line.starts_with("discarded ") { expect line.ends_with(": the run was interrupted") }
    }

    // Room that's been made is used, and folders that stay are shut again.
    expect left.has("d/a/") != left.has("d/a") and left.has("d/z") != left.has("d/z/f")
    if left.has("d/a/") { expect mode_of("out/d/a") == 0o500 }
    if left.has("stale") { expect mode_of("out/d") == 0o500 }
  })
}

test "whatever fails while room is made, other destinations are whole, and the next run ends it"
    with scenarios {
  with_steps(new_kinds, () => {
    write_old_kinds()
    result = simulate(() => run_command(prune_command))
    expect read_file("out/d/m") is some("old" | "M")
    if result.stdout.contains("discarded ") { expect read_file("out/stale") == "old" }

    if result.exit_code != 0 { expect run_command(prune_command).exit_code == 0 }
    power_loss()
    expect run_command("steps.json --out empty --epoch 1000").exit_code == 0
    expect archive_of("out") == archive_of("empty")
  })
}

// What --prune removes and what it spares, in a run that has published everything.
import file_details
import io
import json
import system
import server/scenarios {
  CommandResult, check_concurrent, power_loss, read_file, run_command, write_file,
}
import ../main {
  command, prune_command, reported, run_interrupted, skipped, step, with_steps, write_steps,
}
import ./disk {
  archive_of, arrange, ignore_case, metadata_of, mode_of, path_list, paths_in, pin, times_of, tree,
  write_old,
}
import ./installers { Installers, Release, is_inside, steps_of }

test "--prune removes all that this run didn't publish, and reports it in order" with scenarios {
  with_steps([step("a", "write d/e/f new; write scratch junk", ["d/e/f"])], () => {
    write_old([".hidden", "a.txt", "a/b", "a0", "d/e/f", "d/e/g", "d/gone/z", "scratch", "x y"])
    before = paths_in("out")
    expect run_command(command).exit_code == 0 and paths_in("out") == before
    expect run_command(prune_command) == CommandResult {
      stdout: """
        removed .hidden
        removed a.txt
        removed a/
        removed a/b
        removed a0
        published d/e/f from a
        removed d/e/g
        removed d/gone/
        removed d/gone/z
        discarded scratch from a: the step didn't declare it
        removed scratch
        removed "x y"

        """,
    }

    power_loss()
    expect paths_in("out") == "d/ d/e/ d/e/f" and tree() == "d/e/f=new"
  })
}

test "anything can be pruned, and no link is followed" with scenarios {
  with_steps([], () => {
    write_file("other/kept", "mine")
    write_old(["d/.emit-staging/a", "new\nline", "\u{10FE80}"])
    arrange(() => {
      file_details.make_symlink("../other", "out/soft")
      file_details.make_hard_link("other/kept", "out/hard")
      file_details.make_pipe("out/pipe", 0o644)
      file_details.chmod("other", 0o555)
    })

    before = metadata_of("other")
    expect run_command(prune_command) == CommandResult {
      stdout: """
        removed d/
        removed d/.emit-staging/
        removed d/.emit-staging/a
        removed hard
        removed "new\\nline"
        removed pipe
        removed soft
        removed "\u{FFFD}"

        """,
    }

    expect metadata_of("other") == before and read_file("other/kept") == "mine"
    expect paths_in("out") == "" and times_of("out") == (1000, 1000)
  })
}

test "a read-only folder doesn't stop pruning, if it's stale or was published" with scenarios {
  mode = each(0o555, 0o500, 0o600, 0o300, 0, 0o1777)
  octal = mode.to_radix(8, 1)
  first = "write u/lib/f.1 1; symlink f.1 u/lib/f; write u/ro/d/r R; symlink r u/ro/d/l; "
    + "chmod {octal} u/lib; chmod {octal} u/ro/d; chmod {octal} u/ro"

  second = "write u/lib/f.2 2; symlink f.2 u/lib/f; touch u/lib 5 7; chmod {octal} u/lib"
  with_steps([step("s", first, ["u/"])], () => {
    expect run_command(prune_command).exit_code == 0
    write_steps([step("s", second, ["u/"])])
    expect run_command(prune_command) == CommandResult {
      stdout: """
        published u/ from s
        published u/lib/ from s
        published u/lib/f from s
        removed u/lib/f.1
        published u/lib/f.2 from s
        removed u/ro/
        removed u/ro/d/
        removed u/ro/d/l
        removed u/ro/d/r

        """,
    }

    power_loss()
    expect mode_of("out/u/lib") == mode and times_of("out/u/lib") == (5, 7)
    expect times_of("out/u") == (1000, 1000) and paths_in("out") == "u/ u/lib/ u/lib/f u/lib/f.2"
  })
}

test "what can't be pruned is logged and fails the run, and the rest is removed" with scenarios {
  with_steps([step("s", "write ro/d/m M", ["ro/d/m"])], () => {
    write_old(["a", "ro/d/e", "ro/f", "ro/g/h", "z"])
    pin("out/ro/g/i")
    arrange(() => {
      file_details.chmod("out/ro/d", 0o500)
      file_details.chmod("out/ro", 0o500)
    })

    expect run_command(prune_command) == CommandResult {
      exit_code: 1,
      stdout: """
        removed a
        removed ro/d/e
        published ro/d/m from s
        removed ro/f
        removed ro/g/h
        removed z

        """,
      stderr: """
        emit: can't prune "out/ro/g": the folder isn't empty
        emit: can't prune "out/ro/g/i": access is denied

        """,
    }

    // Only the folder that still has something stale keeps its mode.
    expect tree() == "ro/d/m=M ro/g/i/pin=old" and mode_of("out/ro/d") == 0o755
    expect mode_of("out/ro") == 0o500 and times_of("out/ro") == (1000, 1000)
  })
}

test "a folder that can't be listed fails the run, and the rest is pruned" with scenarios {
  with_steps([step("s", "write d/e/m M", ["d/e/m"])], () => {
    write_old(["a", "d/e/old", "z"])
    pin("out/d")
    arrange(() => {
      file_details.chmod("out/d/e", 0o700)
      file_details.chmod("out/d", 0o300)
    })

    result = run_command(prune_command)
    expect result.exit_code == 1
      and result.stdout == "removed a\npublished d/e/m from s\nremoved z\n"
    expect result.stderr.lines().has(`emit: can't prune "out/d": access is denied`)
    expect tree() == "d/e/m=M d/e/old=old d/pin=old"
    expect mode_of("out/d") == 0o300 and mode_of("out/d/e") == 0o700
  })
}

test "on a disk that ignores case, an output isn't pruned under its old name" with scenarios {
  list = [
    step("good", "write doc/a new; write lib/a new; write readme new", ["doc/a", "lib/", "readme"]),
  ]

  with_steps(list, () => {
    write_old(["Doc/A", "Doc/z", "LIB/z", "README"])
    ignore_case()
    expect run_command(prune_command).stdout == """
      removed Doc/z
      removed LIB/z
      published doc/a from good
      published lib/ from good
      published lib/a from good
      published readme from good

      """

    expect tree().lower_ascii().words().list().sorted().join(" ")
      == "doc/a=new lib/a=new readme=new"
  })
}

test "where case matters, a name in another case is stale, as is a hard link to an old output"
    with scenarios {
  with_steps([step("s", "write a A; write b B; write d/c C", ["a", "b", "d/"])], () => {
    write_old(["A", "b", "d/c"])
    arrange(() => {
      file_details.make_hard_link("out/b", "out/twin_b")
      file_details.make_hard_link("out/d/c", "out/twin_c")
    })

    expect run_command(prune_command).exit_code == 0 and paths_in("out") == "a b d/ d/c"
  })
}

test "pruning after another run leaves what an empty folder would get, and reports all that goes" (
  last: Release,
  installers: Installers,
) with scenarios {
  with_steps([], () => {
    last.publish_in("out")
    before = path_list("out")
    write_steps(steps_of(installers))
    result = run_command(prune_command)
    after = path_list("out")
    expect reported(result.stdout, "removed") == before.filter(path => not after.has(path))

    published = reported(result.stdout, "published")
    expect published.all(path => after.has(path))
    if result.stderr.ends_with(skipped) {
      expect result.exit_code == 1 and before.all(path => after.has(path))
      return
    }

    // Nothing stays without a cause.
    for path in after {
      expect published.any(other => other == path or is_inside(other, path))
        or result.stderr.contains("can't prune \"out/{path.trim_suffix("/")}\"")
    }

    if result.exit_code == 0 {
      expect run_command("steps.json --out empty --epoch 1000").exit_code == 0
      expect archive_of("out") == archive_of("empty")
    }
  })
}

test "a release doesn't depend on the one before it" (last: Release, next: Release) with scenarios {
  with_steps([], () => {
    for out in ["pruned", "plain"] { last.publish_in(out) }
    expect next.run("--out empty --epoch 1000").exit_code == 0
    before = path_list("pruned")
    result = next.run("--out pruned --epoch 1000 --prune")
    expect result.exit_code == 0 and archive_of("pruned") == archive_of("empty")
    after = path_list("pruned")
    expect reported(result.stdout, "removed") == before.filter(path => not after.has(path))

    // Without --prune, that only goes for the times of what it publishes and the folders above.
    if next.run("--out plain --epoch 1000").exit_code != 0 { return }
    for path in path_list("empty") {
      name = path.trim_suffix("/")
      expect metadata_of(system.any_path("plain/{name}"))?.modified
        == metadata_of(system.any_path("empty/{name}"))?.modified
    }
  })
}

const upgrade = [step("s", "write a 1; write d/b 2; chmod 500 d", ["a", "d/"])]
const stale_paths: List<Text> = ["d/old", "ro/", "ro/e/", "ro/e/f", "z"]

fn write_last_release() {
  write_old(["a", "d/old", "ro/e/f", "z"])
  arrange(() => {
    file_details.chmod("out/ro/e", 0o500)
    file_details.chmod("out/ro", 0o500)
    io.sync_tree("out")
  })
}

fn gone_paths() -> List<Text> {
  left = path_list("out")
  stale_paths.filter(path => not left.has(path))
}

test "whenever pruning is interrupted, the report names just what it removed" with scenarios {
  with_steps(upgrade, () => {
    write_last_release()
    printed = run_interrupted(prune_command, max_operations: 280)
    expect reported(printed, "removed") == gone_paths()
    expect mode_of("out/ro") is none | some(0o500) and mode_of("out/ro/e") is none | some(0o500)
    if reported(printed, "published") != ["a", "d/", "d/b"] { expect gone_paths().is_empty() }
  })
}

test "whatever fails, pruning spares the destinations, and exit code 0 means it's all saved"
    with scenarios {
  with_steps(upgrade, () => {
    write_last_release()
    result = simulate(() => run_command(prune_command))
    expect read_file("out/a") is some("old" | "1")
    if result.stdout != "" {
      named = reported(result.stdout, "removed").filter(path => stale_paths.has(path))
      expect gone_paths().all(path => named.has(path))

      // A failed sync is followed by a power cut, which may bring back what was removed.
      if Disk.sync_yielding never returned :failed(_) { expect named == gone_paths() }
    }

    if result.exit_code != 0 { expect run_command(prune_command).exit_code == 0 }
    power_loss()
    expect paths_in("out") == "a d/ d/b" and tree() == "a=1 d/b=2"
    expect mode_of("out/d") == 0o500 and times_of("out/d") == (1000, 1000)
  })
}

test "two runs that prune at once act as if one ran after the other" with scenarios {
  with_steps([step("s", "write d/a 1", ["d/a"])], () => {
    write_old(["z"])
    write_file("other.json", json.encode([step("s", "write b 2", ["b"])]))
    check_concurrent(prune_command, "other.json --out out --epoch 1000 --prune", busy: [
      "another run",
    ])
  })
}

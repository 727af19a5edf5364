// Helpers that run the real main on a simulated machine, where tests/fake_shell stands in for sh,
// and the tests of its command line. The other tests that run it are in tests/, a file for each
// subject. The helpers for the machine's files are in tests/disk.
import file_details
import io
import json
import sim
import system
import server/scenarios {
  CommandResult, HostProcess, check_concurrent, main_host, power_loss, read_file, run_command,
  start_command, wait, write_file,
}
import ./steps { Step }
import ./tests/disk {
  archive_of, arrange, as_root, has_staging, ignore_case, metadata_of, mode_of, path_list, paths_in,
  pin, target_of, times_of, tree, write_old,
}
import ./tests/installers { Installers, Release, is_inside, steps_of }
import ./tests/fake_shell

pub const command = "steps.json --out out --epoch 1000 --jobs 4"
pub const prune_command = "{command} --prune"
pub const skipped = "emit: --prune was skipped, since a step failed or an output wasn't published\n"

pub fn step(name: Str, run: Str, outputs: [Text] = []) -> Step { Step { name, run, outputs } }

pub fn write_steps(list: [Step]) { write_file("steps.json", json.encode(list)) }

// Sets up a machine with this list in steps.json, where the scene can run the program.
pub fn with_steps(list: [Step], scene: fn()) {
  scenarios.run(main, autostart: false, other_programs: _ => fake_shell.run(), () => {
    write_steps(list)
    scene()
  })
}

// Tries SIGTERM at each file operation, and returns the report. Whenever it comes, the run has to
// end by it, with no error and nothing left staged.
pub fn run_interrupted(arguments: Str, max_operations: Int) -> Text {
  (process, exit_code, was_cut) =
    run_cut_short(arguments, max_operations, running => running.signal(:term))
  expect exit_code == if was_cut { 143 } else { 0 }
  expect process.stderr() == "" and not has_staging()
  process.stdout()
}

// Tries a power cut at each file operation.
pub fn run_until_power_cut(arguments: Str, max_operations: Int) {
  _ = run_cut_short(arguments, max_operations, _ => power_loss())
}

// Has the test run once for each file operation, with `cut` called just before that one, and then
// with no cut. Returns the process, its exit code and whether it was cut short.
fn run_cut_short(
  arguments: Str,
  max_operations: Int,
  cut: concurrent fn(HostProcess),
) -> (HostProcess, Int?, Bool) {
  operation = each(1..=max_operations)
  process = start_command(arguments)
  (exit_code, outcome) =
    sim.pause_at_file_operation(operation, 1s, () => process.wait_for_exit(1m), _ => cut(process))

  if operation == max_operations { expect outcome is none }  // So no operation was left out.
  (process, exit_code, outcome is not none)
}

// The paths on the report's lines that begin with this word.
pub fn reported(report: Str, word: Str) -> List<Text> {
  report.lines().filter_map(line => "{(try line.strip_prefix("{word} ")).cut(' ').0}")
}

pub fn check_renames_were_in_order() {
  expect before Fs.rename(_, to) {
    every Fs.rename(_, earlier) returned _ { name_of(earlier) < name_of(to) }
  }
}

fn name_of(at: system.At) -> List<u8> {
  :below(_, name) = at else panic("files are published below the open output folder")
  name
}

// Few enough values that generated steps often tie, and often have to wait for one another.
pub type Seconds = Int where 0 <= it <= 5
pub type FewJobs = Int where 1 <= it <= 5

test "the epoch comes from --epoch, or else from SOURCE_DATE_EPOCH" with scenarios {
  with_steps([step("s", "write a A", ["a"])], () => {
    expect run_command("SOURCE_DATE_EPOCH=77 steps.json --out out").exit_code == 0
    expect times_of("out/a") == (77, 77)
    expect run_command("SOURCE_DATE_EPOCH=77 {command}").exit_code == 0
    expect times_of("out/a") == (1000, 1000)

    for variable in ["", "SOURCE_DATE_EPOCH=soon", "SOURCE_DATE_EPOCH=-1"] {
      expect run_command("{variable} steps.json --out out") == CommandResult {
        exit_code: 2,
        stderr: "emit: set --epoch or SOURCE_DATE_EPOCH to seconds since 1970\n",
      }
    }
  })
}

test "an empty list has nothing to do" with scenarios {
  with_steps([], () => { expect run_command(command) == CommandResult {} })
}

test "no step is run if the list or an option can't be used" with scenarios {
  with_steps([step("a", "", ["../x"])], () => {
    expect run_command("other.json --out out --epoch 1")
      == CommandResult { exit_code: 2, stderr: "emit: \"other.json\": no such file or folder\n" }
    expect run_command(command) == CommandResult {
      exit_code: 2,
      stderr: "emit: steps.json: \"../x\" isn't a valid output path\n",
    }

    write_steps([step("a", "")])
    expect run_command("steps.json --out out --epoch 1000 --jobs 0").exit_code == 2
    expect run_command("steps.json --out steps.json --epoch 1").exit_code == 2
  })
}

test "--prune removes all that this run didn't publish, and reports it in order" with scenarios {
  with_steps([step("a", "write d/e/f new; write scratch junk", ["d/e/f"])], () => {
    write_old([".hidden", "a.txt", "a/b", "a0", "d/e/f", "d/e/g", "d/gone/z", "scratch", "x y"])
    before = paths_in("out")
    expect run_command(command).exit_code == 0 and paths_in("out") == before
    expect run_command(prune_command) == CommandResult {
      stdout: """
        removed .hidden
        removed a.txt
        removed a/
        removed a/b
        removed a0
        published d/e/f from a
        removed d/e/g
        removed d/gone/
        removed d/gone/z
        discarded scratch from a: the step didn't declare it
        removed scratch
        removed "x y"

        """,
    }

    power_loss()
    expect paths_in("out") == "d/ d/e/ d/e/f" and tree() == "d/e/f=new"
  })
}

test "anything can be pruned, and no link is followed" with scenarios {
  with_steps([], () => {
    write_file("other/kept", "mine")
    write_old(["d/.emit-staging/a", "new\nline", "\u{10FE80}"])
    arrange(() => {
      file_details.make_symlink("../other", "out/soft")
      file_details.make_hard_link("other/kept", "out/hard")
      file_details.make_pipe("out/pipe", 0o644)
      file_details.chmod("other", 0o555)
    })

    before = metadata_of("other")
    expect run_command(prune_command) == CommandResult {
      stdout: """
        removed d/
        removed d/.emit-staging/
        removed d/.emit-staging/a
        removed hard
        removed "new\\nline"
        removed pipe
        removed soft
        removed "\u{FFFD}"

        """,
    }

    expect metadata_of("other") == before and read_file("other/kept") == "mine"
    expect paths_in("out") == "" and times_of("out") == (1000, 1000)
  })
}

test "with --prune, a failed step's destinations and all that's stale are still kept"
    with scenarios {
  list = [
    step("good", "write usr/lib/new N; write usr/tool T", ["usr/"]),
    step("broken", "write x X; exit 1", ["doc/a", "never/b", "usr/lib/"]),
  ]

  with_steps(list, () => {
    write_old(["doc/a", "doc/z", "never/z", "usr/lib/d/e", "usr/z", "x"])
    expect run_command(prune_command) == CommandResult {
      exit_code: 1,
      stdout: """
        discarded doc/a from broken: the step failed
        discarded never/b from broken: the step failed
        published usr/ from good
        published usr/lib/ from good
        discarded usr/lib/ from broken: the step failed
        published usr/lib/new from good
        published usr/tool from good
        discarded x from broken: the step didn't declare it

        """,
      stderr: "emit: step broken failed: exit code 1\n{skipped}",
    }

    expect tree()
      == "doc/a=old doc/z=old never/z=old usr/lib/d/e=old usr/lib/new=N usr/tool=T usr/z=old x=old"
  })
}

test "once an output can't be published, nothing more is removed" with scenarios {
  with_steps(
    [step("s", "write a A; write b B; write c/d C; write f F", ["a", "b", "c/d", "e/", "f"])],
    () => {
      write_old(["a/old", "c", "e", "z"])
      pin("out/b/d")
      arrange(() => file_details.chmod("out/b", 0o500))
      expect run_command(prune_command) == CommandResult {
        exit_code: 1,
        stdout: """
          published a from s
          removed a/
          removed a/old
          discarded b from s: "out/b": it's a folder
          discarded c/d from s: "out/c": it isn't a folder
          discarded e/ from s: "out/e": it isn't a folder
          published f from s

          """,
        stderr: """
          emit: can't prune "out/b": the folder isn't empty
          emit: can't prune "out/b/d": access is denied
          {skipped}
          """,
      }

      expect tree() == "a=A b/d/pin=old c=old e=old f=F z=old"
      expect mode_of("out/b") == 0o500 and times_of("out/b") == (1000, 1000)
    },
  )
}

test "no room is made if a later output couldn't be sealed, or none could be synced"
    with scenarios {
  with_steps([step("s", "write z Z; sleep 2", ["a/", "z"])], () => {
    write_old(["a", "stale"])
    process = start_command(prune_command)
    wait(1s)
    if each(false, true) {
      FileControl.set_times_in.answer_next(:done)
    } else {
      main_host().edit_disk(disk => disk.failing_syncs = 1)
    }

    expect process.wait_for_exit(1m) == 1 and process.stderr() == skipped
    expect tree() == "a=old stale=old"
  })
}

test "what can't be pruned is logged and fails the run, and the rest is removed" with scenarios {
  with_steps([step("s", "write ro/d/m M", ["ro/d/m"])], () => {
    write_old(["a", "ro/d/e", "ro/f", "ro/g/h", "z"])
    pin("out/ro/g/i")
    arrange(() => {
      file_details.chmod("out/ro/d", 0o500)
      file_details.chmod("out/ro", 0o500)
    })

    expect run_command(prune_command) == CommandResult {
      exit_code: 1,
      stdout: """
        removed a
        removed ro/d/e
        published ro/d/m from s
        removed ro/f
        removed ro/g/h
        removed z

        """,
      stderr: """
        emit: can't prune "out/ro/g": the folder isn't empty
        emit: can't prune "out/ro/g/i": access is denied

        """,
    }

    // Only the folder that still has something stale keeps its mode.
    expect tree() == "ro/d/m=M ro/g/i/pin=old" and mode_of("out/ro/d") == 0o755
    expect mode_of("out/ro") == 0o500 and times_of("out/ro") == (1000, 1000)
  })
}

// Expects --prune to be refused, with no step run and nothing removed or added.
fn check_refusal(arguments: Str, cause: Str) {
  before = paths_in(".")
  expect run_command("{arguments} --epoch 1000 --prune")
    == CommandResult { exit_code: 2, stderr: "emit: --prune is refused, since {cause}\n" }
  expect Exec.spawn never called and paths_in(".") == before
}

test "--prune is refused if the output folder is or holds the current folder" with scenarios {
  out = each(".", "./", "src/..", "..", "/", "/here", "../here/", "to_here", "to_here/src/..")
  with_steps([step("s", "write a A", ["a"])], () => {
    write_file("src/main.c", "mine")
    write_file("/tmp/steps.json", "[]")
    arrange(() => file_details.make_symlink(".", "to_here"))
    check_refusal(
      "{each("steps.json", "/tmp/steps.json")} --out {out}",
      "the output folder is or holds the current folder",
    )
  })
}

test "--prune is refused if the output folder holds the list" with scenarios {
  list = each(
    "out/d/list",
    "/here/out/d/../d/list",
    "to_list",
    "to_out/d/list",
    "out/to_steps",
    "to_out/to_steps",
    "out/.emit-staging/list",
  )

  with_steps([step("s", "write a A", ["a"])], () => {
    for path in ["out/d/list", "out/.emit-staging/list"] { write_file(path, "[]") }
    arrange(() => {
      file_details.make_hard_link("out/d/list", "twin")
      file_details.make_symlink("out", "to_out")
      file_details.make_symlink("out/d/list", "to_list")
      file_details.make_symlink("../steps.json", "out/to_steps")
    })

    check_refusal(
      "{list} --out {each("out", "./out/", "to_out")}",
      "the output folder holds the list of steps",
    )
  })
}

test "--prune is refused in any case, on a disk that ignores it" with scenarios {
  (arguments, cause) = each(
    ("steps.json --out ../HERE", "is or holds the current folder"),
    ("out/list --out OUT", "holds the list of steps"),
  )

  with_steps([], () => {
    write_file("out/list", "[]")
    ignore_case()
    check_refusal(arguments, "the output folder {cause}")
  })
}

test "a list that's only near the output folder, or is linked from it, is safe" with scenarios {
  with_steps([], () => {
    write_file("out.d/list", "[]")
    arrange(() => {
      io.make_folders("out")
      file_details.make_symlink("..", "out/up")
      file_details.make_symlink("../steps.json", "out/soft")
      file_details.make_hard_link("steps.json", "out/hard")
    })

    list = each("steps.json", "out.d/list", "out/../steps.json")
    expect run_command("{list} --out out --epoch 1000 --prune")
      == CommandResult { stdout: "removed hard\nremoved soft\nremoved up\n" }
    expect read_file("steps.json") == "[]"
  })
}

test "without --prune, the output folder may be the current one" with scenarios {
  with_steps([step("s", "write a A", ["a"])], () => {
    expect run_command("steps.json --out . --epoch 1000")
      == CommandResult { stdout: "published a from s\n" }
    expect read_file("a") == "A" and read_file("steps.json") is not none
  })
}

test "a read-only folder doesn't stop pruning, if it's stale or was published" with scenarios {
  mode = each(0o555, 0o500, 0o600, 0o300, 0, 0o1777)
  octal = mode.to_radix(8, 1)
  first = "write u/lib/f.1 1; symlink f.1 u/lib/f; write u/ro/d/r R; symlink r u/ro/d/l; "
    + "chmod {octal} u/lib; chmod {octal} u/ro/d; chmod {octal} u/ro"

  second = "write u/lib/f.2 2; symlink f.2 u/lib/f; touch u/lib 5 7; chmod {octal} u/lib"
  with_steps([step("s", first, ["u/"])], () => {
    expect run_command(prune_command).exit_code == 0
    write_steps([step("s", second, ["u/"])])
    expect run_command(prune_command) == CommandResult {
      stdout: """
        published u/ from s
        published u/lib/ from s
        published u/lib/f from s
        removed u/lib/f.1
        published u/lib/f.2 from s
        removed u/ro/
        removed u/ro/d/
        removed u/ro/d/l
        removed u/ro/d/r

        """,
    }

    power_loss()
    expect mode_of("out/u/lib") == mode and times_of("out/u/lib") == (5, 7)
    expect times_of("out/u") == (1000, 1000) and paths_in("out") == "u/ u/lib/ u/lib/f u/lib/f.2"
  })
}

test "a stale folder that has to stay keeps its mode, and has its times clamped" with scenarios {
  mode = each(0o755, 0o555, 0)
  with_steps([], () => {
    write_old(["d/e/z"])
    pin("out/d/e/a")
    arrange(() => {
      file_details.chmod("out/d/e", mode)
      file_details.chmod("out/d", mode)
    })

    expect run_command(prune_command) == CommandResult {
      exit_code: 1,
      stdout: "removed d/e/z\n",
      stderr: """
        emit: can't prune "out/d": the folder isn't empty
        emit: can't prune "out/d/e": the folder isn't empty
        emit: can't prune "out/d/e/a": access is denied

        """,
    }

    as_root(() => {
      expect mode_of("out/d") == mode and mode_of("out/d/e") == mode
      expect tree() == "d/e/a/pin=old"
      expect times_of("out/d") == (1000, 1000) and times_of("out/d/e") == (1000, 1000)
    })
  })
}

test "a folder that can't be listed fails the run, and the rest is pruned" with scenarios {
  with_steps([step("s", "write d/e/m M", ["d/e/m"])], () => {
    write_old(["a", "d/e/old", "z"])
    pin("out/d")
    arrange(() => {
      file_details.chmod("out/d/e", 0o700)
      file_details.chmod("out/d", 0o300)
    })

    result = run_command(prune_command)
    expect result.exit_code == 1
      and result.stdout == "removed a\npublished d/e/m from s\nremoved z\n"
    expect result.stderr.lines().has(`emit: can't prune "out/d": access is denied`)
    expect tree() == "d/e/m=M d/e/old=old d/pin=old"
    expect mode_of("out/d") == 0o300 and mode_of("out/d/e") == 0o700
  })
}

test "on a disk that ignores case, an output isn't pruned under its old name" with scenarios {
  list = [
    step("good", "write doc/a new; write lib/a new; write readme new", ["doc/a", "lib/", "readme"]),
  ]

  with_steps(list, () => {
    write_old(["Doc/A", "Doc/z", "LIB/z", "README"])
    ignore_case()
    expect run_command(prune_command).stdout == """
      removed Doc/z
      removed LIB/z
      published doc/a from good
      published lib/ from good
      published lib/a from good
      published readme from good

      """

    expect tree().lower_ascii().words().list().sorted().join(" ")
      == "doc/a=new lib/a=new readme=new"
  })
}

test "where case matters, a name in another case is stale, as is a hard link to an old output"
    with scenarios {
  with_steps([step("s", "write a A; write b B; write d/c C", ["a", "b", "d/"])], () => {
    write_old(["A", "b", "d/c"])
    arrange(() => {
      file_details.make_hard_link("out/b", "out/twin_b")
      file_details.make_hard_link("out/d/c", "out/twin_c")
    })

    expect run_command(prune_command).exit_code == 0 and paths_in("out") == "a b d/ d/c"
  })
}

test "no room is made for a failed step's outputs" with scenarios {
  with_steps([step("s", "exit 1", ["link/a", "file/a", "x".repeat(300)])], () => {
    write_file("other/a", "mine")
    write_old(["file"])
    arrange(() => file_details.make_symlink("../other", "out/link"))
    expect run_command(prune_command).stderr == "emit: step s failed: exit code 1\n{skipped}"
    expect paths_in("out") == "file link" and read_file("other/a") == "mine"
  })
}

test "pruning after another run leaves what an empty folder would get, and reports all that goes" (
  last: Release,
  installers: Installers,
) with scenarios {
  with_steps([], () => {
    last.publish_in("out")
    before = path_list("out")
    write_steps(steps_of(installers))
    result = run_command(prune_command)
    after = path_list("out")
    expect reported(result.stdout, "removed") == before.filter(path => not after.has(path))

    published = reported(result.stdout, "published")
    expect published.all(path => after.has(path))
    if result.stderr.ends_with(skipped) {
      expect result.exit_code == 1 and before.all(path => after.has(path))
      return
    }

    // Nothing stays without a cause.
    for path in after {
      expect published.any(other => other == path or is_inside(other, path))
        or result.stderr.contains("can't prune \"out/{path.trim_suffix("/")}\"")
    }

    if result.exit_code == 0 {
      expect run_command("steps.json --out empty --epoch 1000").exit_code == 0
      expect archive_of("out") == archive_of("empty")
    }
  })
}

const upgrade = [step("s", "write a 1; write d/b 2; chmod 500 d", ["a", "d/"])]
const stale_paths: List<Text> = ["d/old", "ro/", "ro/e/", "ro/e/f", "z"]

fn write_last_release() {
  write_old(["a", "d/old", "ro/e/f", "z"])
  arrange(() => {
    file_details.chmod("out/ro/e", 0o500)
    file_details.chmod("out/ro", 0o500)
    io.sync_tree("out")
  })
}

fn gone_paths() -> List<Text> {
  left = path_list("out")
  stale_paths.filter(path => not left.has(path))
}

test "whenever pruning is interrupted, the report names just what it removed" with scenarios {
  with_steps(upgrade, () => {
    write_last_release()
    printed = run_interrupted(prune_command, max_operations: 280)
    expect reported(printed, "removed") == gone_paths()
    expect mode_of("out/ro") is none | some(0o500) and mode_of("out/ro/e") is none | some(0o500)
    if reported(printed, "published") != ["a", "d/", "d/b"] { expect gone_paths().is_empty() }
  })
}

test "whatever fails, pruning spares the destinations, and exit code 0 means it's all saved"
    with scenarios {
  with_steps(upgrade, () => {
    write_last_release()
    result = simulate(() => run_command(prune_command))
    expect read_file("out/a") is some("old" | "1")
    if result.stdout != "" {
      named = reported(result.stdout, "removed").filter(path => stale_paths.has(path))
      expect gone_paths().all(path => named.has(path))

      // A failed sync is followed by a power cut, which may bring back what was removed.
      if Disk.sync_yielding never returned :failed(_) { expect named == gone_paths() }
    }

    if result.exit_code != 0 { expect run_command(prune_command).exit_code == 0 }
    power_loss()
    expect paths_in("out") == "a d/ d/b" and tree() == "a=1 d/b=2"
    expect mode_of("out/d") == 0o500 and times_of("out/d") == (1000, 1000)
  })
}

test "two runs that prune at once act as if one ran after the other" with scenarios {
  with_steps([step("s", "write d/a 1", ["d/a"])], () => {
    write_old(["z"])
    write_file("other.json", json.encode([step("s", "write b 2", ["b"])]))
    check_concurrent(prune_command, "other.json --out out --epoch 1000 --prune", busy: [
      "another run",
    ])
  })
}

test "a run in which a step failed doesn't prune the last good release" with scenarios {
  list = [
    step("lib", "exit 3", ["lib/libf.so", "lib/libf.so.2"]),
    step("docs", "write doc/a 2; write news 2", ["doc/a", "news"]),
  ]

  with_steps(list, () => {
    write_old(["doc/a/x", "lib/libf.so.1"])
    arrange(() => file_details.make_symlink("libf.so.1", "out/lib/libf.so"))
    expect run_command(prune_command) == CommandResult {
      exit_code: 1,
      stdout: """
        discarded doc/a from docs: "out/doc/a": it's a folder
        discarded lib/libf.so from lib: the step failed
        discarded lib/libf.so.2 from lib: the step failed
        published news from docs

        """,
      stderr: "emit: step lib failed: exit code 3\n{skipped}",
    }

    expect target_of("out/lib/libf.so") == "libf.so.1"
    expect tree() == "doc/a/x=old lib/libf.so.1=old news=2"
  })
}

test "a run in which an output's path is lost to another step prunes nothing" with scenarios {
  list = [step("a", "write usr/share a", ["usr/"]), step("b", "write usr/share/b b", ["usr/"])]
  with_steps(list, () => {
    write_old(["stale", "usr/old"])
    expect run_command(prune_command) == CommandResult {
      exit_code: 1,
      stdout: """
        published usr/ from a
        merged usr/ from b
        published usr/share from a
        discarded usr/share/ from b: a declared it first
        discarded usr/share/b from b: a declared it first

        """,
      stderr: skipped,
    }

    expect tree() == "stale=old usr/old=old usr/share=a"
  })
}

test "a run that would fail even in an empty folder goes on as without --prune" (
  last: Release,
  installers: Installers,
) with scenarios {
  with_steps([], () => {
    for out in ["pruned", "plain"] { last.publish_in(out) }
    write_steps(steps_of(installers))
    if run_command("steps.json --out empty --epoch 1000").exit_code == 0 { return }

    pruned = run_command("steps.json --out pruned --epoch 1000 --prune")
    plain = run_command("steps.json --out plain --epoch 1000")
    expect archive_of("pruned") == archive_of("plain")
    expect pruned.stdout.replace("pruned/", "plain/") == plain.stdout and pruned.exit_code == 1
    expect pruned.stderr.ends_with(skipped)
  })
}

test "with --prune, a folder that's only above an output gets a new one's mode, even if read-only"
    with scenarios {
  octal = each("700", "777", "1777", "555", "300", "0")
  first = "write u/d/old 1; symlink old u/d/f; chmod {octal} u/d; chmod {octal} u"
  with_steps([step("s", first, ["u/"])], () => {
    expect run_command(command).exit_code == 0
    arrange(() => {
      file_details.chmod("out", 0o750)
      io.sync("out")
    })

    write_steps([step("s", "write u/d/f 2", ["u/d/f"])])
    expect run_command(prune_command)
      == CommandResult { stdout: "published u/d/f from s\nremoved u/d/old\n" }

    power_loss()
    expect archive_of("out") == ["u/ 755 1000 ", "u/d/ 755 1000 ", "u/d/f 644 1000 2"]
    expect mode_of("out") == 0o750
  })
}

test "a release doesn't depend on the one before it" (last: Release, next: Release) with scenarios {
  with_steps([], () => {
    for out in ["pruned", "plain"] { last.publish_in(out) }
    expect next.run("--out empty --epoch 1000").exit_code == 0
    before = path_list("pruned")
    result = next.run("--out pruned --epoch 1000 --prune")
    expect result.exit_code == 0 and archive_of("pruned") == archive_of("empty")
    after = path_list("pruned")
    expect reported(result.stdout, "removed") == before.filter(path => not after.has(path))

    // Without --prune, that only goes for the times of what it publishes and the folders above.
    if next.run("--out plain --epoch 1000").exit_code != 0 { return }
    for path in path_list("empty") {
      name = path.trim_suffix("/")
      expect metadata_of(system.any_path("plain/{name}"))?.modified
        == metadata_of(system.any_path("empty/{name}"))?.modified
    }
  })
}

test "a folder that was opened for an output gets its mode back, if pruning is then skipped"
    with scenarios {
  with_steps([step("s", "write a/f A; write b/f B", ["a/f", "b/f"])], () => {
    write_old(["a/old", "b/f"])
    main_host().edit_disk(disk => disk.denied.push("out/b/f"))
    mode = each(0o700, 0o555, 0, 0o1777)
    for path in ["out/a", "out/b"] {
      arrange(() => file_details.chmod(system.any_path(path), mode))
    }

    result = run_command(prune_command)
    expect result.stderr == skipped and tree() == "a/f=A a/old=old b/f=old"
    expect mode_of("out/a") == mode and mode_of("out/b") == mode
    expect times_of("out/a") == (1000, 1000) and times_of("out/b") == (1000, 1000)
  })
}

test "whenever pruning is cut short, a private folder stays so until what's stale in it is gone"
    with scenarios {
  with_steps([step("s", "write u/d/f F", ["u/d/f"])], () => {
    write_old(["u/d/f", "u/d/key"])
    arrange(() => {
      file_details.chmod("out/u", 0o500)
      io.sync_tree("out")
    })

    is_power_cut = each(false, true)
    if is_power_cut {
      run_until_power_cut(prune_command, max_operations: 240)
    } else {
      _ = run_interrupted(prune_command, max_operations: 240)
    }

    match mode_of("out/u") {
      some(0o755) => {
        expect read_file("out/u/d/f") == "F" and read_file("out/u/d/key") is none
      }
      some(0o700) => { expect is_power_cut }
      other => { expect other == 0o500 }
    }
  })
}

test "on a disk that ignores case, a private folder isn't opened under another name"
    with scenarios {
  with_steps([step("a", "chmod 700 Key", ["Key/"]), step("b", "write key/f F", ["key/f"])], () => {
    write_old(["{each("Key", "key", "KEY")}/f"])
    ignore_case()
    expect run_command(prune_command).exit_code == 0 and mode_of("out/key") == 0o700
    expect before FileControl.chmod_in(_, _, mode) { mode == 0o700 }
  })
}

test "--prune makes room for outputs that changed their kind, and follows no link" with scenarios {
  first = [
    step(
      "install",
      "write usr/lib/f.1 1; symlink f.1 usr/lib/f; symlink ../../keep usr/lib64; chmod 555 usr/lib",
      ["usr/"],
    ),
    step("docs", "write doc/a/x 1; write man 1", ["doc/a/x", "man"]),
  ]

  second = [
    step("install", "write usr/lib64/f.2 2; symlink lib64 usr/lib", ["usr/"]),
    step("docs", "write doc/a 2; write man/f.1 2", ["doc/a", "man/f.1"]),
  ]

  with_steps(first, () => {
    write_file("keep/precious", "mine")
    expect run_command(prune_command).exit_code == 0
    before = metadata_of("keep")
    write_steps(second)
    expect run_command(prune_command) == CommandResult {
      stdout: """
        published doc/a from docs
        removed doc/a/
        removed doc/a/x
        removed man
        published man/f.1 from docs
        published usr/ from install
        published usr/lib from install
        removed usr/lib/
        removed usr/lib/f
        removed usr/lib/f.1
        removed usr/lib64
        published usr/lib64/ from install
        published usr/lib64/f.2 from install

        """,
    }

    expect metadata_of("keep") == before and paths_in("keep") == "precious"
    power_loss()
    expect paths_in("out") == "doc/ doc/a man/ man/f.1 usr/ usr/lib usr/lib64/ usr/lib64/f.2"
    expect tree() == "doc/a=2 man/f.1=2 usr/lib64/f.2=2" and target_of("out/usr/lib") == "lib64"
  })
}

test "on a disk that ignores case, no room is made by removing what was just published"
    with scenarios {
  (first, second) = each(("A", "a/f"), ("A/d/f", "a"), ("A/", "a"))
  run = if first.ends_with("/") { "" } else { "write {first} 1" }
  with_steps([step("one", run, [first]), step("two", "write {second} 2", [second])], () => {
    ignore_case()
    result = run_command(prune_command)
    expect result.exit_code == 1 and reported(result.stdout, "removed").is_empty()
    expect reported(result.stdout, "published") == [first] and path_list("out").has(first)
  })
}

const new_kinds = [step("s", "write d/a A; write d/m M; write d/z/f F", ["d/a", "d/m", "d/z/f"])]
const old_kinds: List<Text> = ["d/a/", "d/a/e/", "d/a/e/x", "d/z", "stale"]

fn write_old_kinds() {
  write_old(["d/a/e/x", "d/m", "d/z", "stale"])
  arrange(() => {
    for folder in ["out/d/a/e", "out/d/a", "out/d"] {
      file_details.chmod(system.any_path(folder), 0o500)
    }

    io.sync_tree("out")
  })
}

test "an interrupt while room is made is reported as one, with just what was removed"
    with scenarios {
  with_steps(new_kinds, () => {
    write_old_kinds()
    printed = run_interrupted(prune_command, max_operations: 400)
    left = path_list("out")
    expect reported(printed, "removed") == old_kinds.filter(path => not left.has(path))
    for line in printed.lines() {
      if line.starts_with("discarded ") { expect line.ends_with(": the run was interrupted") }
    }

    // Room that's been made is used, and folders that stay are shut again.
    expect left.has("d/a/") != left.has("d/a") and left.has("d/z") != left.has("d/z/f")
    if left.has("d/a/") { expect mode_of("out/d/a") == 0o500 }
    if left.has("stale") { expect mode_of("out/d") == 0o500 }
  })
}

test "whatever fails while room is made, other destinations are whole, and the next run ends it"
    with scenarios {
  with_steps(new_kinds, () => {
    write_old_kinds()
    result = simulate(() => run_command(prune_command))
    expect read_file("out/d/m") is some("old" | "M")
    if result.stdout.contains("discarded ") { expect read_file("out/stale") == "old" }

    if result.exit_code != 0 { expect run_command(prune_command).exit_code == 0 }
    power_loss()
    expect run_command("steps.json --out empty --epoch 1000").exit_code == 0
    expect archive_of("out") == archive_of("empty")
  })
}

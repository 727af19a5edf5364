// Helpers that run the real main on a simulated machine, where tests/fake_shell stands in for sh,
// and the tests of its command line. The other tests that run it are in tests/, a file for each
// subject. The helpers for the machine's files are in tests/disk.
import file_details
import io
import json
import sim
import system
import server/scenarios {
  CommandResult, HostProcess, main_host, power_loss, read_file, run_command, start_command,
  write_file,
}
import ./steps { Step }
import ./tests/disk {
  archive_of, arrange, as_root, has_staging, ignore_case, mode_of, paths_in, pin, target_of,
  times_of, tree, write_old,
}
import ./tests/installers { Installers, Release, steps_of }
import ./tests/fake_shell

pub const command = "steps.json --out out --epoch 1000 --jobs 4"
pub const prune_command = "{command} --prune"
pub const skipped = "emit: --prune was skipped, since a step failed or an output wasn't published\n"

pub fn step(name: Str, run: Str, outputs: [Text] = []) -> Step { Step { name, run, outputs } }

pub fn write_steps(list: [Step]) { write_file("steps.json", json.encode(list)) }

// Sets up a machine with this list in steps.json, where the scene can run the program.
pub fn with_steps(list: [Step], scene: fn()) {
  scenarios.run(main, autostart: false, other_programs: _ => fake_shell.run(), () => {
    write_steps(list)
    scene()
  })
}

// Tries SIGTERM at each file operation, and returns the report. Whenever it comes, the run has to
// end by it, with no error and nothing left staged.
pub fn run_interrupted(arguments: Str, max_operations: Int) -> Text {
  (process, exit_code, was_cut) =
    run_cut_short(arguments, max_operations, running => running.signal(:term))
  expect exit_code == if was_cut { 143 } else { 0 }
  expect process.stderr() == "" and not has_staging()
  process.stdout()
}

// Tries a power cut at each file operation.
pub fn run_until_power_cut(arguments: Str, max_operations: Int) {
  _ = run_cut_short(arguments, max_operations, _ => power_loss())
}

// Has the test run once for each file operation, with `cut` called just before that one, and then
// with no cut. Returns the process, its exit code and whether it was cut short.
fn run_cut_short(
  arguments: Str,
  max_operations: Int,
  cut: concurrent fn(HostProcess),
) -> (HostProcess, Int?, Bool) {
  operation = each(1..=max_operations)
  process = start_command(arguments)
  (exit_code, outcome) =
    sim.pause_at_file_operation(operation, 1s, () => process.wait_for_exit(1m), _ => cut(process))

  if operation == max_operations { expect outcome is none }  // So no operation was left out.
  (process, exit_code, outcome is not none)
}

// The paths on the report's lines that begin with this word.
pub fn reported(report: Str, word: Str) -> List<Text> {
  report.lines().filter_map(line => "{(try line.strip_prefix("{word} ")).cut(' ').0}")
}

pub fn check_renames_were_in_order() {
  expect before Fs.rename(_, to) {
    every Fs.rename(_, earlier) returned _ { name_of(earlier) < name_of(to) }
  }
}

fn name_of(at: system.At) -> List<u8> {
  :below(_, name) = at else panic("files are published below the open output folder")
  name
}

// Few enough values that generated steps often tie, and often have to wait for one another.
pub type Seconds = Int where 0 <= it <= 5
pub type FewJobs = Int where 1 <= it <= 5

test "the epoch comes from --epoch, or else from SOURCE_DATE_EPOCH" with scenarios {
  with_steps([step("s", "write a A", ["a"])], () => {
    expect run_command("SOURCE_DATE_EPOCH=77 steps.json --out out").exit_code == 0
    expect times_of("out/a") == (77, 77)
    expect run_command("SOURCE_DATE_EPOCH=77 {command}").exit_code == 0
    expect times_of("out/a") == (1000, 1000)

    for variable in ["", "SOURCE_DATE_EPOCH=soon", "SOURCE_DATE_EPOCH=-1"] {
      expect run_command("{variable} steps.json --out out") == CommandResult {
        exit_code: 2,
        stderr: "emit: set --epoch or SOURCE_DATE_EPOCH to seconds since 1970\n",
      }
    }
  })
}

test "an empty list has nothing to do" with scenarios {
  with_steps([], () => { expect run_command(command) == CommandResult {} })
}

test "no step is run if the list or an option can't be used" with scenarios {
  with_steps([step("a", "", ["../x"])], () => {
    expect run_command("other.json --out out --epoch 1")
      == CommandResult { exit_code: 2, stderr: "emit: \"other.json\": no such file or folder\n" }
    expect run_command(command) == CommandResult {
      exit_code: 2,
      stderr: "emit: steps.json: \"../x\" isn't a valid output path\n",
    }

    write_steps([step("a", "")])
    expect run_command("steps.json --out out --epoch 1000 --jobs 0").exit_code == 2
    expect run_command("steps.json --out steps.json --epoch 1").exit_code == 2
  })
}

test "with --prune, a failed step's destinations and all that's stale are still kept"
    with scenarios {
  list = [
    step("good", "write usr/lib/new N; write usr/tool T", ["usr/"]),
    step("broken", "write x X; exit 1", ["doc/a", "never/b", "usr/lib/"]),
  ]

  with_steps(list, () => {
    write_old(["doc/a", "doc/z", "never/z", "usr/lib/d/e", "usr/z", "x"])
    expect run_command(prune_command) == CommandResult {
      exit_code: 1,
      stdout: """
        discarded doc/a from broken: the step failed
        discarded never/b from broken: the step failed
        published usr/ from good
        published usr/lib/ from good
        discarded usr/lib/ from broken: the step failed
        published usr/lib/new from good
        published usr/tool from good
        discarded x from broken: the step didn't declare it

        """,
      stderr: "emit: step broken failed: exit code 1\n{skipped}",
    }

    expect tree()
      == "doc/a=old doc/z=old never/z=old usr/lib/d/e=old usr/lib/new=N usr/tool=T usr/z=old x=old"
  })
}

// Expects --prune to be refused, with no step run and nothing removed or added.
fn check_refusal(arguments: Str, cause: Str) {
  before = paths_in(".")
  expect run_command("{arguments} --epoch 1000 --prune")
    == CommandResult { exit_code: 2, stderr: "emit: --prune is refused, since {cause}\n" }
  expect Exec.spawn never called and paths_in(".") == before
}

test "--prune is refused if the output folder is or holds the current folder" with scenarios {
  out = each(".", "./", "src/..", "..", "/", "/here", "../here/", "to_here", "to_here/src/..")
  with_steps([step("s", "write a A", ["a"])], () => {
    write_file("src/main.c", "mine")
    write_file("/tmp/steps.json", "[]")
    arrange(() => file_details.make_symlink(".", "to_here"))
    check_refusal(
      "{each("steps.json", "/tmp/steps.json")} --out {out}",
      "the output folder is or holds the current folder",
    )
  })
}

test "--prune is refused if the output folder holds the list" with scenarios {
  list = each(
    "out/d/list",
    "/here/out/d/../d/list",
    "to_list",
    "to_out/d/list",
    "out/to_steps",
    "to_out/to_steps",
    "out/.emit-staging/list",
  )

  with_steps([step("s", "write a A", ["a"])], () => {
    for path in ["out/d/list", "out/.emit-staging/list"] { write_file(path, "[]") }
    arrange(() => {
      file_details.make_hard_link("out/d/list", "twin")
      file_details.make_symlink("out", "to_out")
      file_details.make_symlink("out/d/list", "to_list")
      file_details.make_symlink("../steps.json", "out/to_steps")
    })

    check_refusal(
      "{list} --out {each("out", "./out/", "to_out")}",
      "the output folder holds the list of steps",
    )
  })
}

test "--prune is refused in any case, on a disk that ignores it" with scenarios {
  (arguments, cause) = each(
    ("steps.json --out ../HERE", "is or holds the current folder"),
    ("out/list --out OUT", "holds the list of steps"),
  )

  with_steps([], () => {
    write_file("out/list", "[]")
    ignore_case()
    check_refusal(arguments, "the output folder {cause}")
  })
}

test "a list that's only near the output folder, or is linked from it, is safe" with scenarios {
  with_steps([], () => {
    write_file("out.d/list", "[]")
    arrange(() => {
      io.make_folders("out")
      file_details.make_symlink("..", "out/up")
      file_details.make_symlink("../steps.json", "out/soft")
      file_details.make_hard_link("steps.json", "out/hard")
    })

    list = each("steps.json", "out.d/list", "out/../steps.json")
    expect run_command("{list} --out out --epoch 1000 --prune")
      == CommandResult { stdout: "removed hard\nremoved soft\nremoved up\n" }
    expect read_file("steps.json") == "[]"
  })
}

test "without --prune, the output folder may be the current one" with scenarios {
  with_steps([step("s", "write a A", ["a"])], () => {
    expect run_command("steps.json --out . --epoch 1000")
      == CommandResult { stdout: "published a from s\n" }
    expect read_file("a") == "A" and read_file("steps.json") is not none
  })
}

test "a stale folder that has to stay keeps its mode, and has its times clamped" with scenarios {
  mode = each(0o755, 0o555, 0)
  with_steps([], () => {
    write_old(["d/e/z"])
    pin("out/d/e/a")
    arrange(() => {
      file_details.chmod("out/d/e", mode)
      file_details.chmod("out/d", mode)
    })

    expect run_command(prune_command) == CommandResult {
      exit_code: 1,
      stdout: "removed d/e/z\n",
      stderr: """
        emit: can't prune "out/d": the folder isn't empty
        emit: can't prune "out/d/e": the folder isn't empty
        emit: can't prune "out/d/e/a": access is denied

        """,
    }

    as_root(() => {
      expect mode_of("out/d") == mode and mode_of("out/d/e") == mode
      expect tree() == "d/e/a/pin=old"
      expect times_of("out/d") == (1000, 1000) and times_of("out/d/e") == (1000, 1000)
    })
  })
}

test "a run in which a step failed doesn't prune the last good release" with scenarios {
  list = [
    step("lib", "exit 3", ["lib/libf.so", "lib/libf.so.2"]),
    step("docs", "write doc/a 2; write news 2", ["doc/a", "news"]),
  ]

  with_steps(list, () => {
    write_old(["doc/a/x", "lib/libf.so.1"])
    arrange(() => file_details.make_symlink("libf.so.1", "out/lib/libf.so"))
    expect run_command(prune_command) == CommandResult {
      exit_code: 1,
      stdout: """
        discarded doc/a from docs: "out/doc/a": it's a folder
        discarded lib/libf.so from lib: the step failed
        discarded lib/libf.so.2 from lib: the step failed
        published news from docs

        """,
      stderr: "emit: step lib failed: exit code 3\n{skipped}",
    }

    expect target_of("out/lib/libf.so") == "libf.so.1"
    expect tree() == "doc/a/x=old lib/libf.so.1=old news=2"
  })
}

test "a run in which an output's path is lost to another step prunes nothing" with scenarios {
  list = [step("a", "write usr/share a", ["usr/"]), step("b", "write usr/share/b b", ["usr/"])]
  with_steps(list, () => {
    write_old(["stale", "usr/old"])
    expect run_command(prune_command) == CommandResult {
      exit_code: 1,
      stdout: """
        published usr/ from a
        merged usr/ from b
        published usr/share from a
        discarded usr/share/ from b: a declared it first
        discarded usr/share/b from b: a declared it first

        """,
      stderr: skipped,
    }

    expect tree() == "stale=old usr/old=old usr/share=a"
  })
}

test "a run that would fail even in an empty folder goes on as without --prune" (
  last: Release,
  installers: Installers,
) with scenarios {
  with_steps([], () => {
    for out in ["pruned", "plain"] { last.publish_in(out) }
    write_steps(steps_of(installers))
    if run_command("steps.json --out empty --epoch 1000").exit_code == 0 { return }

    pruned = run_command("steps.json --out pruned --epoch 1000 --prune")
    plain = run_command("steps.json --out plain --epoch 1000")
    expect archive_of("pruned") == archive_of("plain")
    expect pruned.stdout.replace("pruned/", "plain/") == plain.stdout and pruned.exit_code == 1
    expect pruned.stderr.ends_with(skipped)
  })
}

test "with --prune, a folder that's only above an output gets a new one's mode, even if read-only"
    with scenarios {
  octal = each("700", "777", "1777", "555", "300", "0")
  first = "write u/d/old 1; symlink old u/d/f; chmod {octal} u/d; chmod {octal} u"
  with_steps([step("s", first, ["u/"])], () => {
    expect run_command(command).exit_code == 0
    arrange(() => {
      file_details.chmod("out", 0o750)
      io.sync("out")
    })

    write_steps([step("s", "write u/d/f 2", ["u/d/f"])])
    expect run_command(prune_command)
      == CommandResult { stdout: "published u/d/f from s\nremoved u/d/old\n" }

    power_loss()
    expect archive_of("out") == ["u/ 755 1000 ", "u/d/ 755 1000 ", "u/d/f 644 1000 2"]
    expect mode_of("out") == 0o750
  })
}

test "a folder that was opened for an output gets its mode back, if pruning is then skipped"
    with scenarios {
  with_steps([step("s", "write a/f A; write b/f B", ["a/f", "b/f"])], () => {
    write_old(["a/old", "b/f"])
    main_host().edit_disk(disk => disk.denied.push("out/b/f"))
    mode = each(0o700, 0o555, 0, 0o1777)
    for path in ["out/a", "out/b"] {
      arrange(() => file_details.chmod(system.any_path(path), mode))
    }

    result = run_command(prune_command)
    expect result.stderr == skipped and tree() == "a/f=A a/old=old b/f=old"
    expect mode_of("out/a") == mode and mode_of("out/b") == mode
    expect times_of("out/a") == (1000, 1000) and times_of("out/b") == (1000, 1000)
  })
}

test "whenever pruning is cut short, a private folder stays so until what's stale in it is gone"
    with scenarios {
  with_steps([step("s", "write u/d/f F", ["u/d/f"])], () => {
    write_old(["u/d/f", "u/d/key"])
    arrange(() => {
      file_details.chmod("out/u", 0o500)
      io.sync_tree("out")
    })

    is_power_cut = each(false, true)
    if is_power_cut {
      run_until_power_cut(prune_command, max_operations: 240)
    } else {
      _ = run_interrupted(prune_command, max_operations: 240)
    }

    match mode_of("out/u") {
      some(0o755) => {
        expect read_file("out/u/d/f") == "F" and read_file("out/u/d/key") is none
      }
      some(0o700) => { expect is_power_cut }
      other => { expect other == 0o500 }
    }
  })
}

test "on a disk that ignores case, a private folder isn't opened under another name"
    with scenarios {
  with_steps([step("a", "chmod 700 Key", ["Key/"]), step("b", "write key/f F", ["key/f"])], () => {
    write_old(["{each("Key", "key", "KEY")}/f"])
    ignore_case()
    expect run_command(prune_command).exit_code == 0 and mode_of("out/key") == 0o700
    expect before FileControl.chmod_in(_, _, mode) { mode == 0o700 }
  })
}

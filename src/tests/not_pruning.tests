// When --prune is refused before any step runs, and when it's skipped after they have.
import file_details
import io
import server/scenarios { CommandResult, read_file, run_command, write_file }
import ../main { prune_command, skipped, step, with_steps, write_steps }
import ./disk { archive_of, arrange, ignore_case, paths_in, target_of, tree, write_old }
import ./installers { Installers, Release, steps_of }

// Expects --prune to be refused, with no step run and nothing removed or added.
fn check_refusal(arguments: Str, cause: Str) {
  before = paths_in(".")
  expect run_command("{arguments} --epoch 1000 --prune")
    == CommandResult { exit_code: 2, stderr: "emit: --prune is refused, since {cause}\n" }
  expect Exec.spawn never called and paths_in(".") == before
}

test "--prune is refused if the output folder is or holds the current folder" with scenarios {
  out = each(".", "./", "src/..", "..", "/", "/here", "../here/", "to_here", "to_here/src/..")
  with_steps([step("s", "write a A", ["a"])], () => {
    write_file("src/main.c", "mine")
    write_file("/tmp/steps.json", "[]")
    arrange(() => file_details.make_symlink(".", "to_here"))
    check_refusal(
      "{each("steps.json", "/tmp/steps.json")} --out {out}",
      "the output folder is or holds the current folder",
    )
  })
}

test "--prune is refused if the output folder holds the list" with scenarios {
  list = each(
    "out/d/list",
    "/here/out/d/../d/list",
    "to_list",
    "to_out/d/list",
    "out/to_steps",
    "to_out/to_steps",
    "out/.emit-staging/list",
  )

  with_steps([step("s", "write a A", ["a"])], () => {
    for path in ["out/d/list", "out/.emit-staging/list"] { write_file(path, "[]") }
    arrange(() => {
      file_details.make_hard_link("out/d/list", "twin")
      file_details.make_symlink("out", "to_out")
      file_details.make_symlink("out/d/list", "to_list")
      file_details.make_symlink("../steps.json", "out/to_steps")
    })

    check_refusal(
      "{list} --out {each("out", "./out/", "to_out")}",
      "the output folder holds the list of steps",
    )
  })
}

test "--prune is refused in any case, on a disk that ignores it" with scenarios {
  (arguments, cause) = each(
    ("steps.json --out ../HERE", "is or holds the current folder"),
    ("out/list --out OUT", "holds the list of steps"),
  )

  with_steps([], () => {
    write_file("out/list", "[]")
    ignore_case()
    check_refusal(arguments, "the output folder {cause}")
  })
}

test "a list that's only near the output folder, or is linked from it, is safe" with scenarios {
  with_steps([], () => {
    write_file("out.d/list", "[]")
    arrange(() => {
      io.make_folders("out")
      file_details.make_symlink("..", "out/up")
      file_details.make_symlink("../steps.json", "out/soft")
      file_details.make_hard_link("steps.json", "out/hard")
    })

    list = each("steps.json", "out.d/list", "out/../steps.json")
    expect run_command("{list} --out out --epoch 1000 --prune")
      == CommandResult { stdout: "removed hard\nremoved soft\nremoved up\n" }
    expect read_file("steps.json") == "[]"
  })
}

test "without --prune, the output folder may be the current one" with scenarios {
  with_steps([step("s", "write a A", ["a"])], () => {
    expect run_command("steps.json --out . --epoch 1000")
      == CommandResult { stdout: "published a from s\n" }
    expect read_file("a") == "A" and read_file("steps.json") is not none
  })
}

test "a run in which a step failed doesn't prune the last good release" with scenarios {
  list = [
    step("lib", "exit 3", ["lib/libf.so", "lib/libf.so.2"]),
    step("docs", "write doc/a 2; write news 2", ["doc/a", "news"]),
  ]

  with_steps(list, () => {
    write_old(["doc/a/x", "lib/libf.so.1"])
    arrange(() => file_details.make_symlink("libf.so.1", "out/lib/libf.so"))
    expect run_command(prune_command) == CommandResult {
      exit_code: 1,
      stdout: """
        discarded doc/a from docs: "out/doc/a": it's a folder
        discarded lib/libf.so from lib: the step failed
        discarded lib/libf.so.2 from lib: the step failed
        published news from docs

        """,
      stderr: "emit: step lib failed: exit code 3\n{skipped}",
    }

    expect target_of("out/lib/libf.so") == "libf.so.1"
    expect tree() == "doc/a/x=old lib/libf.so.1=old news=2"
  })
}

test "with --prune, a failed step's destinations and all that's stale are still kept"
    with scenarios {
  list = [
    step("good", "write usr/lib/new N; write usr/tool T", ["usr/"]),
    step("broken", "write x X; exit 1", ["doc/a", "never/b", "usr/lib/"]),
  ]

  with_steps(list, () => {
    write_old(["doc/a", "doc/z", "never/z", "usr/lib/d/e", "usr/z", "x"])
    expect run_command(prune_command) == CommandResult {
      exit_code: 1,
      stdout: """
        discarded doc/a from broken: the step failed
        discarded never/b from broken: the step failed
        published usr/ from good
        published usr/lib/ from good
        discarded usr/lib/ from broken: the step failed
        published usr/lib/new from good
        published usr/tool from good
        discarded x from broken: the step didn't declare it

        """,
      stderr: "emit: step broken failed: exit code 1\n{skipped}",
    }

    expect tree()
      == "doc/a=old doc/z=old never/z=old usr/lib/d/e=old usr/lib/new=N usr/tool=T usr/z=old x=old"
  })
}

test "a run in which an output's path is lost to another step prunes nothing" with scenarios {
  list = [step("a", "write usr/share a", ["usr/"]), step("b", "write usr/share/b b", ["usr/"])]
  with_steps(list, () => {
    write_old(["stale", "usr/old"])
    expect run_command(prune_command) == CommandResult {
      exit_code: 1,
      stdout: """
        published usr/ from a
        merged usr/ from b
        published usr/share from a
        discarded usr/share/ from b: a declared it first
        discarded usr/share/b from b: a declared it first

        """,
      stderr: skipped,
    }

    expect tree() == "stale=old usr/old=old usr/share=a"
  })
}

test "a run that would fail even in an empty folder goes on as without --prune" (
  last: Release,
  installers: Installers,
) with scenarios {
  with_steps([], () => {
    for out in ["pruned", "plain"] { last.publish_in(out) }
    write_steps(steps_of(installers))
    if run_command("steps.json --out empty --epoch 1000").exit_code == 0 { return }

    pruned = run_command("steps.json --out pruned --epoch 1000 --prune")
    plain = run_command("steps.json --out plain --epoch 1000")
    expect archive_of("pruned") == archive_of("plain")
    expect pruned.stdout.replace("pruned/", "plain/") == plain.stdout and pruned.exit_code == 1
    expect pruned.stderr.ends_with(skipped)
  })
}

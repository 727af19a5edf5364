// Several steps that install into one folder.
import io
import system
import server/scenarios { CommandResult, read_file, run_command }
import ../main { FewJobs, command, step, with_steps }
import ./disk { mode_of, on_machine, target_of, times_of, tree, write_old }
import ./installers { Installer, Installers, clash, steps_of }

test "steps that declare one folder have its contents merged, whichever ends first" with scenarios {
  (first, second, third) = each((3, 2, 1), (1, 2, 3))
  list = [
    step("notice", "sleep {first}; write usr/NOTICE n", ["usr/NOTICE"]),
    step(
      "a",
      "sleep {second}; write usr/bin/a a; write usr/bin/same a; write usr/NOTICE a; "
        + "chmod 750 usr/bin; touch usr/bin 5 7",
      ["usr/"],
    ),
    step(
      "b",
      "sleep {third}; write usr/bin/b b; symlink b usr/bin/same; write usr/man/b.1 b; "
        + "chmod 777 usr/bin; touch usr/bin 3 3",
      ["usr/"],
    ),
    step("c", "write usr/bin/b c; write usr/bin/c c", ["usr/bin/b", "usr/bin/c"]),
  ]

  with_steps(list, () => {
    expect run_command(command) == CommandResult {
      stdout: """
        published usr/ from a
        merged usr/ from b
        published usr/NOTICE from notice
        discarded usr/NOTICE from a: notice declared it first
        published usr/bin/ from a
        merged usr/bin/ from b
        published usr/bin/a from a
        published usr/bin/b from b
        discarded usr/bin/b from c: b declared it first
        published usr/bin/c from c
        published usr/bin/same from a
        discarded usr/bin/same from b: a declared it first
        published usr/man/ from b
        published usr/man/b.1 from b

        """,
    }

    expect mode_of("out/usr/bin") == 0o750 and times_of("out/usr/bin") == (5, 7)
    expect tree() == "usr/NOTICE=n usr/bin/a=a usr/bin/b=b usr/bin/c=c usr/bin/same=a usr/man/b.1=b"
  })
}

test "a folder isn't merged with one that couldn't be published" with scenarios {
  with_steps([step("a", "", ["d/"]), step("b", "write d/b B", ["d/"])], () => {
    write_old(["d"])
    expect run_command(command).stdout == """
      discarded d/ from a: "out/d": it isn't a folder
      discarded d/ from b: a declared it first
      discarded d/b from b: "out/d": it isn't a folder

      """
  })
}

test "of a file or a link and a folder, the earlier step's is kept, and the run fails"
    with scenarios {
  list = [
    step("a", "symlink ../.. usr/lib; write usr/share/a a", ["usr/"]),
    step("b", "write usr/lib/b b; write usr/share b; write usr/tool b", ["usr/"]),
  ]

  with_steps(list, () => {
    expect run_command(command) == CommandResult {
      exit_code: 1,
      stdout: """
        published usr/ from a
        merged usr/ from b
        published usr/lib from a
        discarded usr/lib/ from b: a declared it first
        discarded usr/lib/b from b: a declared it first
        discarded usr/share from b: a declared it first
        published usr/share/ from a
        published usr/share/a from a
        published usr/tool from b

        """,
    }

    expect tree() == "usr/share/a=a usr/tool=b" and read_file("b") is none
  })
}

test "a failed step owns all of its folder that no earlier step does" with scenarios {
  list = [
    step("first", "write usr/lib/f f", ["usr/lib/f"]),
    step("broken", "write usr/lib/half half; exit 3", ["usr/lib/"]),
    step("last", "write usr/lib/f l; write usr/lib/l l; write usr/tool l", ["usr/"]),
  ]

  with_steps(list, () => {
    expect run_command(command) == CommandResult {
      exit_code: 1,
      stdout: """
        published usr/ from last
        discarded usr/lib/ from broken: the step failed
        discarded usr/lib/ from last: broken declared it first
        published usr/lib/f from first
        discarded usr/lib/f from last: first declared it first
        discarded usr/lib/half from broken: the step failed
        discarded usr/lib/l from last: broken declared it first
        published usr/tool from last

        """,
      stderr: "emit: step broken failed: exit code 3\n",
    }

    expect tree() == "usr/lib/f=f usr/tool=l"
  })
}

test "a failed step's folder isn't merged, and only its other files are someone else's"
    with scenarios {
  run = "write d/x X; write y Y"
  with_steps([step("a", run, ["d/", "y"]), step("b", "{run}; exit 1", ["d/", "y"])], () => {
    expect run_command(command).stdout == """
      published d/ from a
      discarded d/ from b: the step failed
      published d/x from a
      discarded d/x from b: the step failed
      published y from a
      discarded y from b: a declared it first

      """
  })
}

// The rules in NOTES.md for sharing a path, applied to one step after another.
data Sharing {
  kept: List<(Int, Text)> = [],  // each path that a step got, in the order of the steps
  lines: List<(Text, Int, Text)> = [],
  is_whole: Bool = true,
}

fn Sharing.add(edit self, installers: [Installer], position: Int, path: Str) {
  installer = installers[position]
  owner = @kept.first_where(((_, other)) => other == path).map(found => found.0)
  in_the_way = List.filled_by(position, at => at).find_where(earlier => {
    @kept.any(((keeper, other)) => keeper == earlier and clash(other, path))
      or (owner is none
        and installers[earlier].is_broken
        and installers[earlier].is_in_own_folder(path))
  })

  first = in_the_way else owner
  if first is none { @kept.push((position, path)) }
  if in_the_way is not none or installer.is_broken { @is_whole = false }

  output = "{path} from {position}"
  line = if installer.is_broken and (first is none or installer.is_in_own_folder(path)) {
    "discarded {output}: the step failed"
  } else if first is some(earlier) {
    if path.ends_with("/") and in_the_way is none and not installers[earlier].is_broken {
      "merged {output}"
    } else {
      "discarded {output}: {earlier} declared it first"
    }
  } else {
    "published {output}"
  }

  @lines.push((path, position, line))
}

test "shared folders and their report match a model that knows nothing of timing" (
  installers: Installers,
  jobs: FewJobs,
) with scenarios {
  var model = Sharing { is_whole: not installers.any(installer => installer.is_broken) }
  for position, installer in installers {
    for path in installer.outputs() { model.add(installers, position, path) }
  }

  published = model.kept.filter(((position, _)) => not installers[position].is_broken)
  with_steps(steps_of(installers), () => {
    result = run_command("steps.json --out out --epoch 1000 --jobs {jobs}")
    expect result.stdout.lines().map(line => "{line}") == model.lines.sorted().map(line => line.2)
    expect result.exit_code == if model.is_whole { 0 } else { 1 }

    for (position, path) in published {
      at = system.any_path("out/{path.trim_suffix("/")}")
      if path.ends_with("/") {
        expect times_of(at) == (position, position)
          and mode_of(at) == installers[position].mode.bits
      } else {
        expect times_of(at) == (1000, 1000)
        expect (target_of(at) else read_file("out/{path}")) == "{position}"
      }
    }

    // Nothing else is there, but the folders above those.
    found = on_machine(() => io.walk("out", _ => true))
    for entry in found {
      expect published.any(((_, path)) => path == entry.name or path.starts_with("{entry.name}/"))
    }
  })
}

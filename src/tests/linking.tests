// Outputs that are symbolic links, and those that are hard links and so have to be copied.
import file_details
import io
import server/scenarios { CommandResult, main_host, power_loss, read_file, run_command, write_file }
import ../main { command, step, with_steps }
import ../steps { Step }
import ./disk {
  arrange, as_root, has_staging, metadata_of, on_machine, target_of, times_of, tree, write_old,
}

test "a link is published with its target unchanged, and its own times clamped" with scenarios {
  target =
    each("v1.2", "/no/such/place", "a/./b//", "../other", "/here/other", "$STAGEs/a", "$STAGE.old")
  run = "symlink {target} d/new; symlink {target} old; touch old 5 7"
  with_steps([step("s", run, ["d/new", "old"])], () => {
    for path in ["other", "out/old"] { write_file(path, "mine") }
    times = times_of("other")
    expect run_command(command)
      == CommandResult { stdout: "published d/new from s\npublished old from s\n" }

    power_loss()
    expect times_of("out/d/new") == (1000, 1000) and times_of("out/old") == (5, 7)
    expect target_of("out/old") == target.replace("$STAGE", "/here/out/.emit-staging/0")
    expect times_of("other") == times and read_file("other") == "mine"
  })
}

test "a link to or into $STAGE fails its step, if it's an output" with scenarios {
  target = each("$STAGE/a", "$STAGE/", "$STAGE")
  list = [
    step("bad", "write a A; symlink {target} b", ["a", "b"]),
    step("good", "write c C; symlink $STAGE/c d", ["c"]),
  ]

  with_steps(list, () => {
    expect run_command(command) == CommandResult {
      exit_code: 1,
      stdout: """
        discarded a from bad: the step failed
        discarded b from bad: the step failed
        published c from good
        discarded d from good: the step didn't declare it

        """,
      stderr: "emit: step bad failed: the link b points into $STAGE, so it would dangle\n",
    }
  })
}

test "a link doesn't replace a folder" with scenarios {
  with_steps([step("s", "symlink x a", ["a"])], () => {
    write_old(["a/kept"])
    expect run_command(command)
      == CommandResult { exit_code: 1, stdout: "discarded a from s: \"out/a\": it's a folder\n" }
    expect tree() == "a/kept=old"
  })
}

test "clamping a link that has a second name leaves that one alone" with scenarios {
  run = "symlink /x/./y ../../../theirs; touch ../../../theirs 2000 7; link ../../../theirs a"
  with_steps([step("s", run, ["a"])], () => {
    expect run_command(command) == CommandResult { stdout: "published a from s\n" }
    expect times_of("theirs") == (2000, 7) and times_of("out/a") == (1000, 7)
    expect target_of("out/a") == "/x/./y"
  })
}

test "outputs that are hard links of one file all keep its earlier times" with scenarios {
  (real, kept) = each(("5 7", (5, 7)), ("999 1001", (999, 1000)), ("1001 999", (1000, 999)))
  run = "write a A; link a b; link a c; touch a {real}"
  with_steps([step("s", run, ["a", "b", "c"])], () => {
    expect run_command(command).exit_code == 0
    expect times_of("out/a") == kept and times_of("out/b") == kept and times_of("out/c") == kept
    expect tree() == "a=A b=A c=A"
  })
}

test "a hard link to another user's set-user-ID program doesn't become this user's" with scenarios {
  with_steps([step("s", "write x X; chown 12 34 x; chmod 6755 x; link x a", ["a"])], () => {
    expect run_command(command).exit_code == 0
    expect metadata_of("out/a").map(file => (file.user, file.group, file.mode)) == (12, 34, 0o6755)
  })
}

test "a hard link to another user's file is only published as this user's if that grants nothing"
    with scenarios {
  (mode, is_published) =
    each((0o444, true), (0o755, true), (0o4755, false), (0o2755, false), (0o664, false))

  with_steps([step("s", "link ../../../theirs a", ["a"])], () => {
    write_file("theirs", "T")
    arrange(() => {
      file_details.chown("theirs", 12, 34)
      file_details.chmod("theirs", mode)
    })

    main_host().edit_disk(disk => {
      disk.user = 1000
      disk.group = 1000
    })

    expect (run_command(command).exit_code == 0) == is_published
    expect metadata_of("out/a").map(file => (file.user, file.mode))
      == if is_published { some((1000, mode)) } else { none }
  })
}

test "a hard link that can't be read to copy it fails just its own step" with scenarios {
  list = [step("open", "write a A", ["a"]), step("shut", "write y Y; link y z; chmod 0 y", ["z"])]
  with_steps(list, () => {
    expect run_command(command) == CommandResult {
      exit_code: 1,
      stdout: """
        published a from open
        discarded y from shut: the step didn't declare it
        discarded z from shut: the step failed

        """,
      stderr: "emit: step shut failed: \"out/.emit-staging/1/z\": access is denied\n",
    }

    expect tree() == "a=A" and not has_staging()
  })
}

type Mode = Int where 0 <= it <= 0o7777
type Id = Int where 0 <= it <= 2

table Attribute | key: Str {
  origin        | "user.origin"
  checksum      | "user.checksum"
}

// All that a step can say about a file, apart from its bytes and times.
data Traits { mode: Mode, user: Id, group: Id, attributes: List<Attribute> }

fn Traits.commands_for(self, path: Str) -> List<Text> {
  ["write {path} X", "chown {@user} {@group} {path}"]
    + @attributes.map(attribute => "setfattr {attribute.key} {attribute.name} {path}")
    + ["chmod {@mode.to_radix(8, 1)} {path}"]
}

fn traits_of(path: Path) -> (Int, Int, Int, List<List<u8>?>) {
  found = metadata_of(path) else panic("it wasn't published")
  values = on_machine(() => {
    file = io.open(path)
    Attribute.all.map(attribute => match FileInfo.get_attribute(file.handle, attribute.key) {
      :ok(value) => some(value)
      :failed(_) => none
    })
  })

  (found.mode, found.user, found.group, values)
}

test "an output is published the same, whether or not it's a hard link" (traits: Traits)
    with scenarios {
  commands = traits.commands_for("plain") + traits.commands_for("source") + ["link source linked"]
  with_steps([step("s", commands.join("; "), ["plain", "linked"])], () => {
    as_root(() => {
      expect run_command(command).exit_code == 0
      expect traits_of("out/linked") == traits_of("out/plain")
    })
  })
}

test "a failed step's write to a hard link's source isn't published" with scenarios {
  list = [
    step("release", "write ../../../app whole; link ../../../app app", ["app"]),
    step("debug", "write ../../../app half; exit 1"),
  ]

  with_steps(list, () => {
    expect run_command("steps.json --out out --epoch 1000 --jobs 1").stdout
      == "published app from release\n"
    expect tree() == "app=whole"
  })
}

// A step that adds its number to a file in the working folder, and stages links to such files.
type Scratch = Int where 0 <= it <= 1

data Sharer { adds_to: Scratch, links: List<Scratch>, is_broken: Bool }
type Sharers = List<Sharer> where it.size <= 4

test "an output has the bytes that it had when its step ended" (sharers: Sharers) with scenarios {
  var list = List<Step>(), files = List<Text>(), scratch: List<Text> = ["", ""]
  for position, sharer in sharers {
    var commands: List<Text> = ["write ../../../{sharer.adds_to} {position}"]
    var outputs = List<Text>()
    scratch[sharer.adds_to].add("{position}")
    for at, source in sharer.links {
      path = "{position}/{at}"
      commands.push("link ../../../{source} {path}")
      outputs.push(path)
      if not sharer.is_broken { files.push("{path}={scratch[source]}") }
    }

    if sharer.is_broken { commands.push("exit 1") }
    list.push(step("{position}", commands.join("; "), outputs))
  }

  with_steps(list, () => {
    for name in ["0", "1"] { write_file(name, "") }
    _ = run_command("steps.json --out out --epoch 1000 --jobs 1")
    expect tree() == files.sorted().join(" ")
  })
}

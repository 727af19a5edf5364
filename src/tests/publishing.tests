// Which files are published, in what order, and what happens at their destinations.
import file_details
import server/scenarios {
  CommandResult, power_loss, read_file, run_command, start_command, wait, write_file,
}
import ../main { FewJobs, Seconds, check_renames_were_in_order, command, step, with_steps }
import ../steps { Step }
import ./disk { arrange, has_staging, ignore_case, metadata_of, times_of, tree, write_old }

test "outputs are published in sorted order, whichever step ends first" with scenarios {
  (first, second) = each((1, 2), (2, 1))
  list = [
    step("one", "write z Z; sleep {first}; write a/b B", ["z", "a/b"]),
    step("two", "sleep {second}; write m M; write a.b A", ["m", "a.b"]),
  ]

  with_steps(list, () => {
    expect run_command(command) == CommandResult {
      stdout: """
        published a.b from two
        published a/b from one
        published m from two
        published z from one

        """,
    }

    expect Fs.rename.calls.size == 4
    check_renames_were_in_order()
    expect tree() == "a.b=A a/b=B m=M z=Z" and not has_staging()
  })
}

test "a path that two steps declare is published once, from the first in the list" with scenarios {
  (first, second) = each((1, 2), (2, 1))
  list = [
    step("one", "sleep {first}; write a 1", ["a", "a"]),
    step("two", "sleep {second}; write a 2", ["a"]),
  ]

  with_steps(list, () => {
    expect run_command(command) == CommandResult {
      stdout: "published a from one\ndiscarded a from two: one declared it first\n",
    }

    expect Fs.rename.calls.size == 1 and tree() == "a=1"
  })
}

test "a later step's file doesn't stand in for a failed step's" with scenarios {
  with_steps([step("one", "exit 1", ["a"]), step("two", "write a 2", ["a"])], () => {
    expect run_command(command).exit_code == 1
    expect tree() == ""
  })
}

test "a file that its step didn't declare is discarded, even if another did" with scenarios {
  list = [
    step("one", "write d/a 1; write d/tmp 1; write b 1", ["d/a"]),
    step("two", "write b 2", ["b"]),
  ]

  with_steps(list, () => {
    expect run_command(command) == CommandResult {
      stdout: """
        discarded b from one: the step didn't declare it
        published b from two
        published d/a from one
        discarded d/tmp from one: the step didn't declare it

        """,
    }

    expect tree() == "b=2 d/a=1"
  })
}

test "an output whose destination is blocked is discarded" with scenarios {
  with_steps([step("s", "write a A; write b/c C; write d D", ["a", "b/c", "d"])], () => {
    write_old(["a/kept", "b", "d"])
    expect run_command(command) == CommandResult {
      exit_code: 1,
      stdout: """
        discarded a from s: "out/a": it's a folder
        discarded b/c from s: "out/b": it isn't a folder
        published d from s

        """,
    }

    expect tree() == "a/kept=old b=old d=D"
  })
}

test "a link at a destination is replaced, and nothing is written through it" with scenarios {
  with_steps(
    [step("s", "write hard H; write soft S; write via/c C", ["hard", "soft", "via/c"])],
    () => {
      for path in ["other/c", "out/bystander"] { write_file(path, "mine") }
      arrange(() => {
        file_details.make_hard_link("other/c", "out/hard")
        file_details.make_symlink("../other/c", "out/soft")
        file_details.make_symlink("../other", "out/via")
      })

      times = (times_of("other/c"), times_of("out/bystander"))
      result = run_command(command)
      expect result.exit_code == 1
      expect result.stdout.lines().map(line => "{line.cut(':').0}")
        == ["published hard from s", "published soft from s", "discarded via/c from s"]

      expect (times_of("other/c"), times_of("out/bystander")) == times
      expect read_file("other/c") == "mine" and tree() == "bystander=mine hard=H soft=S"
    },
  )
}

test "a destination is published once on a disk that ignores case" with scenarios {
  with_steps([step("one", "write a 1", ["a"]), step("two", "write A 2", ["A"])], () => {
    ignore_case()
    expect run_command(command) == CommandResult {
      exit_code: 1,
      stdout: "published A from two\ndiscarded a from one: \"out/a\": it already exists\n",
    }

    expect tree() == "A=2"
  })
}

test "folders that a step made read-only don't keep its files staged" with scenarios {
  run = "write d/e/a A; write d/e/tmp T; chmod 444 d/e/a; chmod 555 d/e; chmod 0 d; chmod 555 ."
  with_steps([step("s", "{run}; sleep 60", ["d/e/a"])], () => {
    killed = start_command(command)
    wait(1s)
    killed.signal(:kill)

    expect run_command(command) == CommandResult {
      stdout: "published d/e/a from s\ndiscarded d/e/tmp from s: the step didn't declare it\n",
    }

    expect tree() == "d/e/a=A" and not has_staging()
  })
}

test "an output that its owner can't read is published, and so are the others" with scenarios {
  (octal, mode) = each(("0", 0), ("200", 0o200), ("111", 0o111))
  list = [step("open", "write a A", ["a"]), step("shut", "write z Z; chmod {octal} z", ["z"])]
  with_steps(list, () => {
    expect run_command(command)
      == CommandResult { stdout: "published a from open\npublished z from shut\n" }

    power_loss()
    expect tree() == "a=A z=Z" and not has_staging()
    expect times_of("out/z") == (1000, 1000) and metadata_of("out/z")?.mode == mode
  })
}

// The few paths that generated steps share, in byte-wise order.
table Place | path: Str {
  upper     | "Z"
  dash      | "a-b"
  slash     | "a/b"
  deep      | "a/c/d"
  wide      | "é"
}

type Mishap = none_at_all | exits_with_error | skips_outputs | writes_extra(Place)
data Sketch { declares: List<Place>, takes: Seconds, mishap: Mishap }
type Sketches = List<Sketch> where it.size <= 5

// Each file holds its step's position, which is also the step's name.
fn Sketch.as_step(self, position: Int) -> Step {
  written = Place.all.filter(place => @writes(place))
  var commands = written.map(place => "write {place.path} {position}")
  commands.push("sleep {@takes}")
  if @mishap is :exits_with_error { commands.push("exit 1") }
  step("{position}", commands.join("; "), @declares.map(place => "{place.path}"))
}

fn Sketch.writes(self, place: Place) -> Bool {
  match @mishap {
    :skips_outputs => false
    :writes_extra(extra) => place == extra or @declares.has(place)
    :none_at_all | :exits_with_error => @declares.has(place)
  }
}

fn Sketch.succeeds(self) -> Bool {
  @mishap is not :exits_with_error and @declares.all(place => @writes(place))
}

test "the tree and the report match a model that knows nothing of timing" (
  sketches: Sketches,
  jobs: FewJobs,
) with scenarios {
  var files = List<Text>(), lines = List<Text>()
  for place in Place.all {
    first = sketches.find_where(sketch => sketch.declares.has(place))
    for position, sketch in sketches {
      if first == position and sketch.succeeds() {
        files.push("{place.path}={position}")
        lines.push("published {place.path} from {position}")
      } else if sketch.declares.has(place) or sketch.writes(place) {
        cause = if not sketch.declares.has(place) {
          "the step didn't declare it"
        } else if first is some(owner) and owner != position {
          "{owner} declared it first"
        } else {
          "the step failed"
        }

        lines.push("discarded {place.path} from {position}: {cause}")
      }
    }
  }

  with_steps(List.filled_by(sketches.size, at => sketches[at].as_step(at)), () => {
    result = run_command("steps.json --out out --epoch 1000 --jobs {jobs}")
    expect result.exit_code == if sketches.all(sketch => sketch.succeeds()) { 0 } else { 1 }
    expect result.stdout.lines().map(line => "{line}") == lines
    expect tree() == files.join(" ") and not has_staging()
    check_renames_were_in_order()
  })
}

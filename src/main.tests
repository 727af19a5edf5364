// These tests run the real main on a simulated machine, where fake_shell stands in for sh.
import json
import server/scenarios { CommandResult, main_host, read_file, run_command, write_file }
import ./fake_shell
import ./steps { Step }

const command = "steps.json --out out --jobs 4"

fn step(name: Str, run: Str, outputs: [Text] = []) -> Step { Step { name, run, outputs } }

fn with_steps(list: [Step], scene: fn()) {
  scenarios.run(main, autostart: false, other_programs: _ => fake_shell.run(), () => {
    write_file("steps.json", json.encode(list))
    scene()
  })
}

fn has_staging() -> Bool {
  main_host().edit_disk(disk => disk.is_folder("out/.emit-staging"))
}

test "steps run at the same time, up to --jobs" with scenarios {
  (jobs, minutes) = each((1, 4), (2, 2), (3, 2), (4, 1), (99, 1))
  with_steps(["a", "b", "c", "d"].map(name => step(name, "sleep 60")), () => {
    began = Clock.monotonic()
    expect run_command("steps.json --out out --jobs {jobs}") == CommandResult {}
    expect (Clock.monotonic() - began).seconds() / 60 == minutes
  })
}

test "a failed step is named, and what it staged is removed" with scenarios {
  with_steps([step("broken", "write a/b half; exit 3", ["a/b"])], () => {
    expect run_command(command)
      == CommandResult { exit_code: 1, stderr: "emit: step broken failed: exit code 3\n" }
    expect read_file("out/a/b") is none and not has_staging()
  })
}

test "an empty list has nothing to do" with scenarios {
  with_steps([], () => { expect run_command(command) == CommandResult {} })
}

test "no step is run if the list or an option can't be used" with scenarios {
  with_steps([step("a", "", ["../x"])], () => {
    expect run_command("other.json --out out")
      == CommandResult { exit_code: 2, stderr: "emit: \"other.json\": no such file or folder\n" }
    expect run_command(command) == CommandResult {
      exit_code: 2,
      stderr: "emit: steps.json: \"../x\" isn't a valid output path\n",
    }

    write_file("steps.json", json.encode([step("a", "")]))
    expect run_command("steps.json --out out --jobs 0").exit_code == 2
    expect run_command("steps.json --out steps.json").exit_code == 2
  })
}

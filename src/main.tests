// These tests run the real main on a simulated machine.
import server/scenarios { CommandResult, run_command, write_file }

test "a list that can't be used is refused, with the reason" with scenarios {
  scenarios.run(main, autostart: false, () => {
    expect run_command("steps.json")
      == CommandResult { exit_code: 2, stderr: "emit: \"steps.json\": no such file or folder\n" }

    write_file("steps.json", `[{"name":"a","run":"true","outputs":["../x"]}]`)
    expect run_command("steps.json") == CommandResult {
      exit_code: 2,
      stderr: "emit: steps.json: \"../x\" isn't a valid output path\n",
    }
  })
}

// emit STEPS
import cli
import io
import ./steps

// Checks a list of build steps.
data Options {
  steps: cli.File,  // a JSON list of steps, each with a "name", a line to "run" and its "outputs"
}

Options is cli.Cli { steps as "STEPS" }

// The exit code when no step was run.
const couldnt_start: u8 = 2

fn main() -> u8 {
  options = cli.read<Options>("emit") catch e { return cli.report(e) }
  source = io.read(options.steps.path()) catch e { return io.report(couldnt_start, "emit: {e}") }
  _ = steps.parse(source) catch e {
    return io.report(couldnt_start, "emit: {options.steps}: {e}")
  }

  0
}

// emit STEPS --out FOLDER [--jobs N]
//
// Runs build steps at the same time, each with a staging folder of its own.
import cli
import cores
import io
import ./runner
import ./staging { Staging }
import ./steps

// Runs build steps at the same time.
data Options {
  steps: cli.File,  // a JSON list of steps, each with a "name", a line to "run" and its "outputs"
  out: cli.File,  // the folder to publish in
  jobs: runner.Jobs?,  // how many steps to run at once (default: one for each CPU)
}

Options is cli.Cli {
  steps as "STEPS", out as "-o --out FOLDER", jobs as "-j --jobs N"
}

// The exit codes when something went wrong, after steps were run and before.
const incomplete: u8 = 1
const couldnt_start: u8 = 2

fn main() -> u8 {
  options = cli.read<Options>("emit") catch e { return cli.report(e) }
  source = io.read(options.steps.path()) catch e { return io.report(couldnt_start, "emit: {e}") }
  list = steps.parse(source) catch e {
    return io.report(couldnt_start, "emit: {options.steps}: {e}")
  }

  staging = Staging.open(options.out.path()) catch e {
    return io.report(couldnt_start, "emit: {e}")
  }

  endings = runner.run_all(list, staging, options.jobs else cores.count())
  staging.close() catch e { return io.report(incomplete, "emit: {e}") }
  if endings.has(:failed) { incomplete } else { 0 }
}

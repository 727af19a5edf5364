// emit STEPS --out FOLDER [--epoch SECONDS] [--jobs N]
//
// Runs build steps at the same time, and then publishes their outputs in sorted order.
import cli
import cores
import io
import ./publisher
import ./report
import ./runner
import ./staging { Staging }
import ./steps { Step }
import ./times { Epoch }

// Runs build steps at the same time, and publishes their outputs in sorted order.
data Options {
  steps: cli.File,     // a JSON list of steps, each with a "name", a line to "run" and "outputs"
  out: cli.File,       // the folder to publish in
  epoch: Epoch?,       // the latest time that an output may have (default: $SOURCE_DATE_EPOCH)
  jobs: runner.Jobs?,  // how many steps to run at once (default: one for each CPU)
}

Options is cli.Cli {
  steps as "STEPS", out as "-o --out FOLDER", epoch as "--epoch SECONDS", jobs as "-j --jobs N"
}

// The exit codes when something went wrong, after steps were run and before.
const incomplete: u8 = 1
const couldnt_start: u8 = 2

fn emit(list: [Step], out: Path, epoch: Epoch, jobs: runner.Jobs) -> u8 {
  staging = Staging.open(out, epoch) catch e { return io.report(couldnt_start, "emit: {e}") }
  endings = runner.run_all(list, staging, jobs)
  entries = publisher.publish_all(list, endings, staging)

  is_whole = endings.all(ending => ending is :succeeded) and not entries.any(e => e.is_missing())
  var exit_code: u8 = if is_whole { 0 } else { incomplete }
  published = entries.filter(entry => entry.fate is :published).map(entry => entry.path)
  staging.close(published) catch e { exit_code = io.report(incomplete, "emit: {e}") }
  io.write_stdout(report.text_of(entries, list)) catch e {
    exit_code = io.report(incomplete, "emit: the report was lost: {e}")
  }

  exit_code
}

fn epoch_from_environment() -> Epoch? {
  text = try Env.get("SOURCE_DATE_EPOCH")
  Epoch.of(try text.to_int())
}

fn main() -> u8 {
  options = cli.read<Options>("emit") catch e { return cli.report(e) }
  epoch = options.epoch
    else epoch_from_environment()
    else return io.report(
      couldnt_start,
      "emit: set --epoch or SOURCE_DATE_EPOCH to seconds since 1970",
    )

  source = io.read(options.steps.path()) catch e { return io.report(couldnt_start, "emit: {e}") }
  list = steps.parse(source) catch e {
    return io.report(couldnt_start, "emit: {options.steps}: {e}")
  }

  emit(list, options.out.path(), epoch, options.jobs else cores.count())
}

// emit STEPS --out FOLDER [--epoch SECONDS] [--jobs N] [--prune]
//
// Runs build steps at the same time, and then publishes their outputs in sorted order.
import cli
import cores
import exec
import file_details
import io
import sockets
import tasks
import ./folder_modes { Opened }
import ./hard_links
import ./outcome { Outcome }
import ./output_paths { is_above, is_in_staging }
import ./pruning
import ./publisher
import ./release
import ./removals { Removals }
import ./report
import ./room
import ./runner
import ./sources
import ./staged { Staged }
import ./staging { Staging }
import ./step_files
import ./steps { Step }
import ./times { Epoch }

// Files are published in byte-wise order of their paths, no path twice, and none after pruning.
claim before Staged.publish(file) {
  every Staged.publish(earlier) returned _ { earlier.path < file.path }
}

claim before Staged.publish(_) { pruning.prune never called }
claim never uses io.Folder.rename except [Staged.publish]
claim never uses Staged.publish except [publisher.publish_all]
claim never uses folder_modes.make_output_folder except [Staged.publish]

// These are all the ways that the program touches a file. The claims below say where it may use
// those that could harm one.
claim never uses files except [
  files.read,
  io.Folder.open_or_create,
  io.Folder.lock,
  io.Folder.make_folders,
  io.Folder.sync_all,
  io.File.sync,
  FileControl.sync_filesystem,
  io.Folder.rename,
  io.Folder.create_new,
  io.Folder.remove,
  io.Folder.remove_tree,
  file_details.set_metadata,
  exec.start,
  // These three are only for the copy of a hard link, which is a new file in the staging folder.
  io.File.add,
  file_details.copy_permissions,
  FileControl.set_attribute,
  // And this is for the copy of one that's a symbolic link.
  FileControl.any_link_in,
]

claim never uses io.File.add except [hard_links.replace_with_copy]
claim never uses file_details.copy_permissions except [hard_links.replace_with_copy]
claim never uses FileControl.set_attribute except [hard_links.replace_with_copy]
claim never uses FileControl.any_link_in except [hard_links.replace_with_link]

// Every path starts from the output folder, and the only programs that are run are the steps.
claim never uses io.Folder.subfolder
claim before io.Folder.open_or_create(_) { io.Folder.open_or_create never called }
claim never uses programs except [runner.run_all, Exec.from_file]

// It only writes in the staging folder. A step's output isn't sent to a file, and a hard link's
// source is reached by opening the staged link.
claim before io.Folder.create_new(_, path, _, _, _) { is_in_staging(path) }
claim before hard_links.replace_with_link(_, path, _, _) { is_in_staging(path) }
claim before io.Folder.open(_, path) { is_in_staging(path) }
claim before exec.start(_, setup) { setup.output is :pipe and setup.error is :same_as_output }

// Outside the staging folder, only --prune removes anything, and only if every step succeeded. It
// removes what's in an output's way, and then what's stale if no output is missing.
claim before io.Folder.remove(_, path, _) {
  is_in_staging(path)
    or (has_prune_option()
      and has_every_step_succeeded()
      and (is_in_an_outputs_way(path) or (is_stale(path) and is_no_output_missing())))
}

claim before io.Folder.remove_tree(_, path, _) { is_in_staging(path) }
claim never uses io.Folder.remove except [step_files.detach, room.make_room, pruning.prune]

// Outside the staging folder, it changes no owner. It sets the modes and times of the folders that
// are outputs, and the times of the output folder and the folders above what it publishes. --prune
// may also set both on a folder above an output, and on what it may remove. The empty path is the
// output folder, or a hard link's source.
claim before file_details.set_metadata(_, path, mode, _, _, user, group) {
  is_in_staging(path)
    or (user is none
      and group is none
      and (is_output_folder(path)
        or (mode is none and (path == "" or is_above_a_destination(path)))
        or (has_prune_option()
          and (is_above_an_output(path) or is_in_an_outputs_way(path) or is_stale(path)))))
}

// Only these functions set any of that, and most have narrower claims of their own.
claim never uses file_details.set_metadata except [
  Staging.open,
  Staging.close,
  runner.run_all,
  step_files.collect,
  Staged.seal,
  Staged.publish,
  room.make_room,
  pruning.prune,
  folder_modes.put_back,
  folder_modes.settle,
]

// It only makes room or prunes if it found no sources at risk, before it ran any step.
claim before room.make_room(_) { last sources.at_risk returned none }

claim before pruning.prune(_) {
  last sources.at_risk returned none and is_no_output_missing()
}

claim before sources.at_risk(_, _) { exec.start never called }

spec fn has_prune_option() -> Bool {
  any cli.read<Options>(_) returned options { options.prune }
}

spec fn has_every_step_succeeded() -> Bool {
  last runner.run_all returned endings and every ending in endings { ending is :succeeded(_) }
}

spec fn is_no_output_missing() -> Bool {
  last publisher.publish_all returned entries and not entries.any(entry => entry.is_missing())
}

// It's a folder that's being published, or one that has been.
spec fn is_output_folder(path: Str) -> Bool {
  last folder_modes.make_output_folder(_, path) returned _ or publisher.is_published("{path}/")
}

// It's above an output that the run has tried to publish.
spec fn is_above_a_destination(path: Str) -> Bool {
  any Staged.publish(_) returned entry { is_above(path, entry.path) }
}

// It's above an output that's ready to be published, or has been.
spec fn is_above_an_output(path: Str) -> Bool {
  is_above_a_destination(path) or publisher.is_above_a_sealed_output(path)
}

// It's of the wrong kind for the output that's about to be published, or is inside what is.
spec fn is_in_an_outputs_way(path: Str) -> Bool {
  publisher.publish_all never returned _ and publisher.is_in_next_outputs_way(path)
}

// Publishing is over, and this is neither an output that was published nor a folder above one.
spec fn is_stale(path: Str) -> Bool {
  last publisher.publish_all returned entries and release.is_stale(entries, path)
}

// Runs build steps at the same time, and publishes their outputs in sorted order.
data Options {
  steps: cli.File,     // a JSON list of steps, each with a "name", a line to "run" and "outputs"
  out: cli.File,       // the folder to publish in
  epoch: Epoch?,       // the latest time that an output may have (default: $SOURCE_DATE_EPOCH)
  jobs: runner.Jobs?,  // how many steps to run at once (default: one for each CPU)
  prune: Bool,         // then remove all that's in the folder and that this run didn't publish
}

Options is cli.Cli {
  steps as "STEPS", out as "-o --out FOLDER", epoch as "--epoch SECONDS", jobs as "-j --jobs N"
}

// The exit codes when something went wrong, after steps were run and before.
const incomplete: u8 = 1
const couldnt_start: u8 = 2

// After a signal, how long there is to stop the steps, remove their files and print the report.
const cleanup_time = 5m

fn emit(list: [Step], out: Path, epoch: Epoch, jobs: runner.Jobs, should_prune: Bool) -> u8 {
  // What's published goes by how these same steps ended.
  claim before publisher.publish_all(given, endings, _) {
    last runner.run_all(list) returned endings and given == publisher.with_contents(list, endings)
  }

  // Files are clamped to this epoch, and no other.
  claim before Staged.seal(_, used) { used.epoch == epoch }

  // It only prunes if it's asked to.
  claim pruning.prune.calls.size <= if should_prune { 1 } else { 0 }

  // Unless it couldn't start, it prints the report once. That has what was published, and what was
  // removed to make room and to prune.
  claim Staging.open failed _ or io.write_stdout.calls.size == 1
  claim before io.write_stdout(printed) {
    last publisher.publish_all(_, _, _, _, after_publishing) returned entries
      and (should_prune or after_publishing.removed.is_empty())
      and if pruning.prune called {
        last pruning.prune(_, _, after_pruning) returned _
          and printed == report.text_of(entries, after_pruning.removed, list).bytes
      } else {
        printed == report.text_of(entries, after_publishing.removed, list).bytes
      }
  }

  claim before publisher.publish_all(_, _, _, _, removals) { removals.removed.is_empty() }
  claim before pruning.prune(_, _, removals) {
    last publisher.publish_all(_, _, _, _, after_publishing) returned _
      and removals.removed == after_publishing.removed
  }

  // Nobody is told that a release is complete when it lacks a file, or has some still staged.
  claim if result == 0 {
    every step in list {
      every path in step.outputs { publisher.is_published(path) }
    }
  }

  claim if result == 0 {
    last runner.run_all returned endings and every ending in endings {
      ending is :succeeded(left) and every path, _ in left { publisher.is_published(path) }
    }
  }

  claim if result == 0 and should_prune { last pruning.prune returned true }
  claim if result == 0 {
    Staging.close returned _ and folder_modes.settle returned _ and io.write_stdout returned _
  }

  // An early interrupt gets the same report as any other.
  staging = tasks.uncanceled(forever, () => Staging.open(out, epoch)) catch e {
    return io.report(couldnt_start, "emit: {e}")
  }

  endings = runner.run_all(list, staging, jobs)
  filled = publisher.with_contents(list, endings)
  var removals = Removals.new(), opened = Opened.new()
  entries =
    publisher.publish_all(filled, endings, staging, should_prune, edit removals, edit opened)
  outcome = Outcome.of_run(endings, entries)

  var is_complete = outcome is :whole
  if should_prune and is_complete {
    is_complete = pruning.prune(staging.out.folder, entries, edit removals, edit opened)
  }

  // The rest is done even after a failure or an interrupt.
  is_put_back = folder_modes.put_back(staging.out, entries, opened)
  removals.log_failures()
  is_closed = close(staging, entries, endings, opened)
  is_printed = print_report(report.text_of(entries, removals.removed, list))

  // This comes last, so that an unread standard error can't hold up the report.
  if should_prune and outcome is :failed {
    Log.line("emit: --prune was skipped, since a step failed or an output wasn't published")
  }

  if is_complete and is_put_back and is_closed and is_printed { 0 } else { incomplete }
}

// Removes the staging folder, settles the release's folders and lets go of the lock. Returns false
// if that failed.
fn close(
  take staging: Staging,
  entries: [report.Entry],
  endings: [runner.Ending],
  opened: Opened,
) -> Bool {
  published = entries.filter(entry => entry.fate is :published).map(entry => entry.path)
  {
    out = staging.close()
    folder_modes.settle(out, published, publisher.published_folders(entries, endings), opened)
  } catch e {
    Log.line("emit: {e}")
    return false
  }

  true
}

// Returns false if it was lost.
fn print_report(text: Str) -> Bool {
  tasks.uncanceled(forever, () => io.write_stdout(text)) catch e {
    Log.line("emit: the report was lost: {e}")
    return false
  }

  true
}

fn epoch_from_environment() -> Epoch? {
  text = try Env.get("SOURCE_DATE_EPOCH")
  Epoch.of(try text.to_int())
}

fn main() -> u8 {
  options = cli.read<Options>("emit") catch e { return cli.report(e) }
  epoch = options.epoch
    else epoch_from_environment()
    else return io.report(
      couldnt_start,
      "emit: set --epoch or SOURCE_DATE_EPOCH to seconds since 1970",
    )

  source = io.read(options.steps.path()) catch e { return io.report(couldnt_start, "emit: {e}") }
  list = steps.parse(source) catch e {
    return io.report(couldnt_start, "emit: {options.steps}: {e}")
  }

  out = options.out.path()
  if options.prune {
    at_risk = sources.at_risk(out, options.steps.path()) catch e {
      return io.report(couldnt_start, "emit: --prune is refused, since it may not be safe: {e}")
    }

    if at_risk is some(found) {
      return io.report(
        couldnt_start,
        "emit: --prune is refused, since the output folder {found.description}",
      )
    }
  }

  (exit_code, received) = sockets.until_signal([:int, :term, :hup], cleanup_time, () => {
    emit(list, out, epoch, options.jobs else cores.count(), options.prune)
  })

  if received is some(signal) { Signals.exit_with_signal(signal) }
  exit_code
}

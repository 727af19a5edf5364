// The folder inside the output folder where each step writes its files.
import file_details
import io
import tasks
import unix { Metadata }
import ./folder_modes
import ./modes { Mode, all_for_owner }
import ./output_folder { OutputFolder }
import ./output_paths { staging_name }
import ./times { Epoch }
import ./turns { take_turns }

// It has to be closed, which removes whatever is still staged.
pub unique type Staging { pub readonly out: OutputFolder } must finish

// Opens the output folder, and clears what a killed run left staged there.
pub fn Staging.open(path: Path, epoch: Epoch) -> Staging {
  claim if succeeds { result.out.epoch == epoch }

  out = OutputFolder.open(path, epoch)
  remove_staging(out.folder)
  Staging { out }
}

// Removes the staging folder, and clamps the times of the folders that the run has changed, since
// an archive of the tree would hold those too. Then makes the published names durable. `left` has
// the folders that were published, and they end up as their steps left them. The others are
// treated as new, since their own times may be an earlier release's, and they get any `old_modes`.
pub fn Staging.close(
  take self,
  published: [Text],
  left: Map<Text, Metadata>,
  old_modes: Map<Text, Mode>,
) {
  // Whatever is still staged is removed, or else it says so by failing.
  claim if succeeds { io.Folder.remove_tree(_, staging_name) returned _ }

  claim before file_details.set_metadata(_, path, mode, _, _, user, group) {
    user is none
      and group is none
      and (output_paths.is_in_staging(path)
        or ((mode is none or left.has("{path}/") or old_modes.has(path))
          and (path == "" or any file in published { output_paths.is_above(path, file) })))
  }

  // A published folder's times are clamped from those that its step left, and it gets that mode.
  claim before times.clamp(_, path, real, used) {
    used == @out.epoch and (left.get("{path}/") is none or left.get("{path}/") == real)
  }

  claim if succeeds {
    every file in published {
      every folder in output_paths.folders_above(file) {
        is_clamped(folder) and has_mode(folder, left)
      }
    }
  }

  Staging { out: locked } = take self
  out = locked.folder
  epoch = locked.epoch
  remove_staging(out)

  var touched = Set.of(published.flat_map(path => output_paths.folders_above(path)))
  touched.add("")

  // The innermost come first, since a folder's mode may bar the way to those below it.
  folders = touched.keys().sorted().reversed()
  prove every file in published {
    every folder in output_paths.folders_above(file) { folders.has(folder) }
  }

  for at, folder in folders {
    invariant every done in folders[..at] { is_clamped(done) and has_mode_until_synced(done, left) }

    if left.get("{folder}/") is some(real) {
      times.clamp(out, folder, real, epoch)
      file_details.set_metadata(out, folder, mode: folder_modes.until_synced(real.mode))
    } else {
      times.clamp(out, folder, times.as_new(times.metadata_of(out, folder)), epoch)
    }
  }

  out.sync_all(folders)

  var has_shut_any = false
  for at, folder in folders {
    invariant every done in folders { is_clamped(done) and has_mode_until_synced(done, left) }
    invariant every done in folders[..at] { has_mode(done, left) }

    last_mode = match left.get("{folder}/") {
      some(real) if real.mode == folder_modes.until_synced(real.mode) => none
      some(real) => some(real.mode)
      none => old_modes.get(folder)
    }

    if last_mode is some(mode) {
      file_details.set_metadata(out, folder, mode: mode)
      has_shut_any = true
    }
  }

  if has_shut_any { locked.sync_disk() }
}

spec fn is_clamped(folder: Str) -> Bool { times.clamp(_, folder) returned _ }

spec fn has_mode(folder: Str, left: Map<Text, Metadata>) -> Bool {
  if left.get("{folder}/") is some(real) {
    file_details.set_metadata(_, folder, some(real.mode)) returned _
  }
}

spec fn has_mode_until_synced(folder: Str, left: Map<Text, Metadata>) -> Bool {
  if left.get("{folder}/") is some(real) {
    file_details.set_metadata(_, folder, some(real.mode | 0o500)) returned _
  }
}

// Makes a step's folder, and the folders in it that its outputs need. Returns its absolute path,
// which is the same on each run, in case the step writes it into a file.
pub fn Staging.prepare(self, step: Size, outputs: [Text]) -> Text {
  claim if succeeds { result == "{@out.real_path}/{folder_of(step)}" }

  @out.folder.make_folders(folder_of(step), durable: false)
  for folder in Set.of(outputs.flat_map(path => output_paths.folders_above(path))) {
    take_turns()
    @out.folder.make_folders("{folder_of(step)}/{folder}", durable: false)
  }

  @stage_of(step)
}

pub fn Staging.stage_of(self, step: Size) -> Text { "{@out.real_path}/{folder_of(step)}" }

pub fn folder_of(step: Size) -> Text { "{staging_name}/{step}" }

// No two steps are given the same folder.
claim every one: Size, other: Size {
  if folder_of(one) == folder_of(other) { one == other }
}

pub fn location_of(step: Size, path: Str) -> Text { "{folder_of(step)}/{path}" }

fn remove_staging(out: io.Folder) {
  out.remove_tree(staging_name, durable: false) catch io.Error { reason: :denied, .. } {
    _ = reclaim(out, staging_name, _ => {})
    out.remove_tree(staging_name, durable: false)
  }
}

// Lists all that's below `top`, even after an interrupt, and makes each folder writable. A step may
// leave read-only ones, as a copy of a read-only tree does, and nothing could be moved out of
// those. `look` is given each folder's path below `top`, before its mode or its times are changed.
pub fn reclaim(out: io.Folder, top: Str, look: fn(Str) fails io.Error) -> List<io.Entry> {
  if out.stat(top)?.kind != :folder { return [] }
  file_details.set_metadata(out, top, mode: all_for_owner)
  tasks.uncanceled(forever, () => out.walk(top, below => {
    look(below)
    file_details.set_metadata(out, "{top}/{below}", mode: all_for_owner)
    true
  }))
}

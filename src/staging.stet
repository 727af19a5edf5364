// The folder inside the output folder where each step writes its files.
import file_details
import io
import tasks
import ./modes { all_for_owner }
import ./output_folder { OutputFolder }
import ./output_paths { staging_name }
import ./times { Epoch }
import ./turns { take_turns }

// It has to be closed, which removes whatever is still staged.
pub unique type Staging { pub readonly out: OutputFolder } must finish

// Opens the output folder, and clears what a killed run left staged there.
pub fn Staging.open(path: Path, epoch: Epoch) -> Staging {
  claim if succeeds { result.out.epoch == epoch }

  out = OutputFolder.open(path, epoch)
  remove_staging(out.folder)
  Staging { out }
}

// Removes the staging folder. Returns the output folder, which is still locked.
pub fn Staging.close(take self) -> OutputFolder {
  // Whatever is still staged is removed, or else it says so by failing.
  claim if succeeds { io.Folder.remove_tree(_, staging_name) returned _ }
  claim if succeeds { result.epoch == @out.epoch }
  claim before file_details.set_metadata(_, path, _, _, _, user, group) {
    output_paths.is_in_staging(path) and user is none and group is none
  }

  Staging { out } = take self
  remove_staging(out.folder)
  out
}

// Makes a step's folder, and the folders in it that its outputs need. Returns its absolute path,
// which is the same on each run, in case the step writes it into a file.
pub fn Staging.prepare(self, step: Size, outputs: [Text]) -> Text {
  claim if succeeds { result == "{@out.real_path}/{folder_of(step)}" }

  @out.folder.make_folders(folder_of(step), durable: false)
  for folder in Set.of(outputs.flat_map(path => output_paths.folders_above(path))) {
    take_turns()
    @out.folder.make_folders("{folder_of(step)}/{folder}", durable: false)
  }

  @stage_of(step)
}

pub fn Staging.stage_of(self, step: Size) -> Text { "{@out.real_path}/{folder_of(step)}" }

pub fn folder_of(step: Size) -> Text { "{staging_name}/{step}" }

// No two steps are given the same folder.
claim every one: Size, other: Size {
  if folder_of(one) == folder_of(other) { one == other }
}

pub fn location_of(step: Size, path: Str) -> Text { "{folder_of(step)}/{path}" }

fn remove_staging(out: io.Folder) {
  out.remove_tree(staging_name, durable: false) catch io.Error { reason: :denied, .. } {
    _ = reclaim(out, staging_name, _ => {})
    out.remove_tree(staging_name, durable: false)
  }
}

// Lists all that's below `top`, even after an interrupt, and makes each folder writable. A step may
// leave read-only ones, as a copy of a read-only tree does, and nothing could be moved out of
// those. `look` is given each folder's path below `top`, before its mode or its times are changed.
pub fn reclaim(out: io.Folder, top: Str, look: fn(Str) fails io.Error) -> List<io.Entry> {
  if out.stat(top)?.kind != :folder { return [] }
  file_details.set_metadata(out, top, mode: all_for_owner)
  tasks.uncanceled(forever, () => out.walk(top, below => {
    look(below)
    file_details.set_metadata(out, "{top}/{below}", mode: all_for_owner)
    true
  }))
}

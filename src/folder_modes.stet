// Sets the modes and times of the folders in the output folder. One may have to be opened to its
// owner while it's filled or emptied, and then it ends in one of these ways:
// - A folder that was published gets its step's mode and times, from `settle`.
// - One that's only above published outputs gets the times of a new one, from `settle`. If pruning
//   left nothing stale in it, it gets a new one's mode from `renew`, and otherwise it keeps its
//   own.
// - Any other that was opened and is still there gets its own mode and times, from `put_back`.
// All of those times are clamped, since an archive of the tree would hold them too.
import file_details
import io
import unix { Metadata }
import ./identity { Identity }
import ./modes {
  Mode, all_for_group_and_others, all_for_owner, others_may_write, owner_may_open, set_group_id,
}
import ./output_folder { OutputFolder }
import ./output_paths { folders_above, is_above, staging_name }
import ./release { is_needed, needed_by }
import ./report { Entry }
import ./times

// Nobody but the owner has a right with this mode that they lack with that one.
spec fn exposes_no_more(mode: Int, than: Int) -> Bool { (mode & 0o077 & ~than) == 0 }

// A folder's mode while it's being filled or emptied. Stet won't replace some files in a folder
// that's like /tmp, so not everyone may write meanwhile.
fn while_open(mode: Mode) -> Mode {
  claim exposes_no_more(result, mode) and (result & 0o700) == 0o700

  (mode | all_for_owner) & ~others_may_write
}

// Creates the folder if it's missing. Then its owner can fill it, and it's as private as `mode`.
// Returns its metadata from before that.
pub fn open_for_filling(out: io.Folder, folder: Str, mode: Mode) -> Metadata {
  claim never uses io.Folder.make_folders except [make_output_folder]
  claim before file_details.set_metadata(_, path, given, _, _, user, group) {
    path == folder
      and last make_output_folder(_, folder) returned _
      and given is some(bits)
      and exposes_no_more(bits, mode)
      and user is none
      and group is none
  }

  claim if succeeds { file_details.set_metadata returned _ }

  make_output_folder(out, folder)
  before = times.metadata_of(out, folder)
  file_details.set_metadata(out, folder, mode: while_open(mode))

  // Otherwise a power cut could keep the new files, and bring back the mode that exposes them.
  if (before.mode & ~mode & all_for_group_and_others) != 0 { out.sync_all([folder]) }
  before
}

// Fails if anything but a folder is there. A new one is private until it's given its mode.
fn make_output_folder(out: io.Folder, folder: Str) {
  claim before io.Folder.make_folders(_, path, given, _) { path == folder and given == 0o700 }
  claim if succeeds { io.Folder.make_folders returned _ }

  out.make_folders(folder, mode: all_for_owner, durable: false)
}

// The folders that --prune has opened and that are still owed their modes, as they were found.
pub type Opened { pub readonly found: Map<Text, Metadata> = Map() }

pub fn Opened.new() -> Opened { Opened {} }

// If it can't be opened, as another user's can't, it may still be possible to fill or empty it.
pub fn Opened.try_to_open(edit self, out: io.Folder, folder: Str) {
  real = times.metadata_of(out, folder) catch _ { return }
  if real.mode != while_open(real.mode) {
    file_details.set_metadata(out, folder, mode: while_open(real.mode)) catch _ { return }
  }

  @found[folder] = real
}

// For a folder that has been removed.
pub fn Opened.forget(edit self, folder: Str) { @found.swap_remove(folder) }

// The mode that the folder had, if opening it changed that.
fn Opened.lost_mode(self, folder: Str) -> Mode? {
  real = try @found.get(folder)
  if real.mode == while_open(real.mode) { none } else { real.mode }
}

// Gives each of the folders `above` the outputs the mode of a new one. `kept` has all that stay.
pub fn renew(out: io.Folder, above: [io.Entry], kept: [io.Entry], edit opened: Opened) {
  if above.is_empty() { return }

  usual = usual_mode(out)
  var is_synced = false
  for found in above {
    folder = found.name
    mode = match folder.cut_last('/') {
      (parent, some(_)) => of_new_folder(usual, times.metadata_of(out, parent).mode)
      (_, none) => usual
    }

    if times.metadata_of(out, folder).mode == mode { continue }

    // Otherwise a power cut could keep the new mode, and bring back what the old one hid.
    if not is_synced { out.sync_all(kept.map(other => other.name)) }
    is_synced = true
    file_details.set_metadata(out, folder, mode: mode)
  }

  renewed = Set.of(above.map(found => Identity.of_stat(found.stat)))
  opened.found.retain((_, real) => not renewed.has(Identity.of_metadata(real)))
}

// It depends on the umask, on the output folder's mode and default ACL, and on the disk. So this
// makes one to see.
fn usual_mode(out: io.Folder) -> Mode {
  sample = "{staging_name}/sample"
  out.make_folders(sample, durable: false)
  times.metadata_of(out, sample).mode
}

// The mode of a folder that's made in one with mode `parent`, if it would be `usual` at the top.
fn of_new_folder(usual: Mode, parent: Mode) -> Mode {
  (usual & ~set_group_id) | (parent & set_group_id)
}

// Gives back their modes and times to the opened folders that the release doesn't need. Goes on
// past a failure, which it logs, and then returns false.
pub fn put_back(out: OutputFolder, entries: [Entry], opened: Opened) -> Bool {
  claim before file_details.set_metadata(_, name, mode, _, _, user, group) {
    not is_needed(entries, name)
      and opened.found.get(name) is some(real)
      and (mode is none or mode == real.mode)
      and user is none
      and group is none
  }

  if opened.found.is_empty() { return true }

  needed = needed_by(entries)
  var is_done = true
  for folder in innermost_first(opened.found.keys().filter(name => not needed.has(name))) {
    {
      if opened.lost_mode(folder) is some(mode) {
        file_details.set_metadata(out.folder, folder, mode: mode)
      }

      times.clamp(out.folder, folder, opened.found[folder], out.epoch)
    } catch e {
      Log.line("emit: {e}")
      is_done = false
    }
  }

  is_done
}

// A folder's mode may bar the way to those below it.
fn innermost_first(folders: [Text]) -> List<Text> {
  claim every folder: Text { result.has(folder) == folders.has(folder) }

  folders.sorted().reversed()
}

// Finishes the output folder and the folders above these paths, and makes the published names
// durable. `left` has the folders that were published, as their steps left them.
pub fn settle(out: OutputFolder, published: [Text], left: Map<Text, Metadata>, opened: Opened) {
  claim before file_details.set_metadata(_, path, mode, _, _, user, group) {
    user is none
      and group is none
      and (mode is none or left.has("{path}/") or opened.found.has(path))
      and ((path == "" and mode is none) or any file in published { is_above(path, file) })
  }

  // A published folder's times are clamped from those that its step left, and it gets that mode.
  claim before times.clamp(_, path, real, used) {
    used == out.epoch and (path == "" or left.get("{path}/") is none or left.get("{path}/") == real)
  }

  claim if succeeds {
    every file in published {
      every folder in folders_above(file) { is_clamped(folder) and has_mode(folder, left) }
    }
  }

  folders = innermost_first(folders_holding(published).keys())
  for at, folder in folders {
    invariant every done in folders[..at] { is_clamped(done) and has_mode_until_synced(done, left) }

    prepare_to_sync(out, folder, left.get("{folder}/"))
  }

  prepare_to_sync(out, "", none)
  out.folder.sync_all(folders + [""])
  shut_all(out, folders, left, opened)
}

fn folders_holding(paths: [Text]) -> Set<Text> {
  claim every folder: Text {
    result.has(folder) == any path in paths { is_above(folder, path) }
  }

  var folders = Set<Text>()
  for path in paths { folders.extend(folders_above(path)) }

  folders
}

// Sets a folder's times. If it was published, it also gets as much of its mode as it can for now.
fn prepare_to_sync(out: OutputFolder, folder: Str, as_left: Metadata?) {
  if as_left is some(real) {
    times.clamp(out.folder, folder, real, out.epoch)
    file_details.set_metadata(out.folder, folder, mode: until_synced(real.mode))
  } else {
    // Its own times may be an earlier release's.
    times.clamp(out.folder, folder, times.as_new(times.metadata_of(out.folder, folder)), out.epoch)
  }
}

// The folder and those below it can only be synced while their owner can open them.
fn until_synced(mode: Mode) -> Mode {
  claim exposes_no_more(result, mode)

  mode | owner_may_open
}

// Sets the modes that had to wait until the folders were synced.
fn shut_all(out: OutputFolder, folders: [Text], left: Map<Text, Metadata>, opened: Opened) {
  claim if succeeds {
    every folder in folders { is_shut(folder, left) }
  }

  var has_shut_any = false
  for at, folder in folders {
    invariant every done in folders[..at] { is_shut(done, left) }

    if mode_after_sync(folder, left, opened) is some(mode) {
      file_details.set_metadata(out.folder, folder, mode: mode)
      has_shut_any = true
    }
  }

  if has_shut_any { out.sync_disk() }
}

// Returns none if the folder already has the mode that it's to end with.
fn mode_after_sync(folder: Str, left: Map<Text, Metadata>, opened: Opened) -> Mode? {
  real = left.get("{folder}/") else return opened.lost_mode(folder)
  if real.mode == until_synced(real.mode) { none } else { real.mode }
}

spec fn is_clamped(folder: Str) -> Bool { times.clamp(_, folder) returned _ }

spec fn has_mode(folder: Str, left: Map<Text, Metadata>) -> Bool {
  if left.get("{folder}/") is some(real) {
    file_details.set_metadata(_, folder, some(real.mode)) returned _
  }
}

spec fn has_mode_until_synced(folder: Str, left: Map<Text, Metadata>) -> Bool {
  if left.get("{folder}/") is some(real) {
    file_details.set_metadata(_, folder, some(real.mode | 0o500)) returned _
  }
}

// If it was published with a mode that its owner can't open it with, it has been given that.
spec fn is_shut(folder: Str, left: Map<Text, Metadata>) -> Bool {
  if left.get("{folder}/") is some(real) and real.mode != (real.mode | 0o500) {
    file_details.set_metadata(_, folder, some(real.mode)) returned _
  }
}

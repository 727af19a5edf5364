// The folder inside the output folder where each step writes its files.
import file_details
import io
import tasks
import unix { Metadata }
import ./folder_modes
import ./identity { Identity }
import ./modes { Mode, all_for_owner, owner_may_read }
import ./output_folder { OutputFolder }
import ./output_paths { staging_name, without_slash }
import ./report { Entry, Reason }
import ./times { Epoch }
import ./turns { take_turns }

// It has to be closed, which removes whatever is still staged.
pub unique type Staging { pub readonly out: OutputFolder } must finish

// Opens the output folder, and clears what a killed run left staged there.
pub fn Staging.open(path: Path, epoch: Epoch) -> Staging {
  claim if succeeds { result.out.epoch == epoch }

  out = OutputFolder.open(path, epoch)
  remove_staging(out.folder)
  Staging { out }
}

// Removes the staging folder, and clamps the times of the folders that the run has changed, since
// an archive of the tree would hold those too. Then makes the published names durable. `left` has
// the folders that were published, and they end up as their steps left them. The others are
// treated as new, since their own times may be an earlier release's, and they get any `old_modes`.
pub fn Staging.close(
  take self,
  published: [Text],
  left: Map<Text, Metadata>,
  old_modes: Map<Text, Mode>,
) {
  // Whatever is still staged is removed, or else it says so by failing.
  claim if succeeds { io.Folder.remove_tree(_, staging_name) returned _ }

  claim before file_details.set_metadata(_, path, mode, _, _, user, group) {
    user is none
      and group is none
      and (output_paths.is_in_staging(path)
        or ((mode is none or left.has("{path}/") or old_modes.has(path))
          and (path == "" or any file in published { output_paths.is_above(path, file) })))
  }

  // A published folder's times are clamped from those that its step left, and it gets that mode.
  claim before times.clamp(_, path, real, used) {
    used == @out.epoch and (left.get("{path}/") is none or left.get("{path}/") == real)
  }

  claim if succeeds {
    every file in published {
      every folder in output_paths.folders_above(file) {
        is_clamped(folder) and has_mode(folder, left)
      }
    }
  }

  Staging { out: locked } = take self
  out = locked.folder
  epoch = locked.epoch
  remove_staging(out)

  var touched = Set.of(published.flat_map(path => output_paths.folders_above(path)))
  touched.add("")

  // The innermost come first, since a folder's mode may bar the way to those below it.
  folders = touched.keys().sorted().reversed()
  prove every file in published {
    every folder in output_paths.folders_above(file) { folders.has(folder) }
  }

  for at, folder in folders {
    invariant every done in folders[..at] { is_clamped(done) and has_mode_until_synced(done, left) }

    if left.get("{folder}/") is some(real) {
      times.clamp(out, folder, real, epoch)
      file_details.set_metadata(out, folder, mode: folder_modes.until_synced(real.mode))
    } else {
      times.clamp(out, folder, times.as_new(times.metadata_of(out, folder)), epoch)
    }
  }

  out.sync_all(folders)

  var has_shut_any = false
  for at, folder in folders {
    invariant every done in folders { is_clamped(done) and has_mode_until_synced(done, left) }
    invariant every done in folders[..at] { has_mode(done, left) }

    last_mode = match left.get("{folder}/") {
      some(real) if real.mode == folder_modes.until_synced(real.mode) => none
      some(real) => some(real.mode)
      none => old_modes.get(folder)
    }

    if last_mode is some(mode) {
      file_details.set_metadata(out, folder, mode: mode)
      has_shut_any = true
    }
  }

  if has_shut_any { locked.sync_disk() }
}

spec fn is_clamped(folder: Str) -> Bool { times.clamp(_, folder) returned _ }

spec fn has_mode(folder: Str, left: Map<Text, Metadata>) -> Bool {
  if left.get("{folder}/") is some(real) {
    file_details.set_metadata(_, folder, some(real.mode)) returned _
  }
}

spec fn has_mode_until_synced(folder: Str, left: Map<Text, Metadata>) -> Bool {
  if left.get("{folder}/") is some(real) {
    file_details.set_metadata(_, folder, some(real.mode | 0o500)) returned _
  }
}

// Makes a step's folder, and the folders in it that its outputs need. Returns its absolute path,
// which is the same on each run, in case the step writes it into a file.
pub fn Staging.prepare(self, step: Size, outputs: [Text]) -> Text {
  claim if succeeds { result == "{@out.real_path}/{folder_of(step)}" }

  @out.folder.make_folders(folder_of(step), durable: false)
  for folder in Set.of(outputs.flat_map(path => output_paths.folders_above(path))) {
    take_turns()
    @out.folder.make_folders("{folder_of(step)}/{folder}", durable: false)
  }

  @stage_of(step)
}

pub fn Staging.stage_of(self, step: Size) -> Text { "{@out.real_path}/{folder_of(step)}" }

// A path in a step's folder. It has to be published or discarded, and either gives its entry in the
// report.
pub unique type Staged {
  pub readonly path: Text,
  pub readonly step: Size,
  pub readonly folder: Metadata?,  // if it's a folder that's to be published, how its step left it
  is_link: Bool = false,
  is_synced: Bool = false,  // whether it was synced by itself, when it was sealed
} must finish

pub fn Staged.new(take path: Text, step: Size, folder: Metadata? = none) -> Staged {
  Staged { path, step, folder }
}

// A file operation failed, or a file wasn't there to look at.
spec fn has_disk_refused() -> Bool {
  file_details.metadata_in failed _
    or file_details.metadata_in returned none
    or file_details.set_metadata failed _
    or io.Folder.stat failed _
    or io.Folder.open failed _
    or io.Folder.make_folders failed _
    or io.Folder.rename failed _
    or io.File.sync failed _
}

// Clamps the times of a file or a link. A folder's have to wait until it has been filled.
pub fn Staged.seal(edit self, staging: Staging) {
  claim if succeeds and @folder is none {
    times.clamp(path: @location(), epoch: staging.out.epoch) returned _
  }

  claim if fails { has_disk_refused() or times.clamp failed times.TooEarly(_) }

  // The times that are clamped are the ones that the step left. They're read just once, before
  // anything could move them.
  claim before times.clamp(_, _, real, _) {
    file_details.metadata_in.calls.size == 1
      and last file_details.metadata_in(_, old @location()) returned some(real)
  }

  claim before sync_unreadable(_, _, _) { times.clamp returned _ }
  claim never uses files except [times.metadata_of, times.clamp, sync_unreadable]

  if @folder is not none { return }

  location = @location()
  real = times.metadata_of(staging.out.folder, location)
  times.clamp(staging.out.folder, location, real, staging.out.epoch)

  if real.kind is :link {
    @is_link = true
  } else if (real.mode & owner_may_read) == 0 {
    sync_unreadable(staging.out.folder, location, real.mode)
    @is_synced = true
  }
}

// A file has to be opened to sync it, so this one would fail the sync of all the others. It's made
// readable for just long enough to open it.
fn sync_unreadable(out: io.Folder, location: Str, mode: Int) {
  // It leaves the clamped times alone, and the step's mode is what's synced.
  claim never uses files except [io.Folder.open, file_details.set_metadata, io.File.sync]
  claim before file_details.set_metadata(_, path, _, modified, accessed, _, _) {
    path == location and modified is none and accessed is none
  }

  claim before io.File.sync(_) {
    last file_details.set_metadata(_, location, some(mode)) returned _
  }

  claim if succeeds { io.File.sync returned _ }

  file_details.set_metadata(out, location, mode: mode | owner_may_read)
  file = out.open(location)
  file_details.set_metadata(out, location, mode: mode)
  file.sync()
}

// Makes the files' bytes and times durable, so that a power cut can't leave a partial file under a
// published name. Syncing them together is far quicker than a sync for each rename.
pub fn Staging.sync(self, files: [Staged]) {
  claim io.Folder.sync_all called
    and fails == (io.Folder.sync_all failed _ or OutputFolder.sync_disk failed _)
  claim before io.Folder.sync_all(_, paths) {
    every i in 0..files.size {
      files[i].folder is not none or files[i].is_synced or paths.has(files[i].path_to_sync())
    }
  }

  @out.folder.sync_all(files.filter_map(file => {
    if file.folder is not none or file.is_synced { none } else { file.path_to_sync() }
  }))

  if files.any(file => file.is_link) { @out.sync_disk() }
}

// A link can't be opened. Where the disk can't be synced, the most that can be done is to sync the
// folder that it's in.
fn Staged.path_to_sync(self) -> Text {
  location = @location()
  if @is_link { location.cut_last('/').0 } else { location }
}

// Moves a file that's been sealed and synced to its destination in one rename, or else discards it.
// A folder is made anew, since what's in it has to come later in the order. `published` has all
// that this run has published so far.
pub fn Staged.publish(take self, staging: Staging, edit published: Set<Identity>) -> Entry {
  claim before io.Folder.rename(_, from, to, _, into) {
    from == @location() and to == @path and into is none
  }

  claim io.Folder.rename.calls.size <= 1
  claim result.path == @path and result.step == @step
  claim (result.fate is :published)
    == (io.Folder.rename returned _ or folder_modes.open_for_filling returned _)

  // A folder isn't renamed with its contents, and is opened with its own step's mode.
  claim if @folder is not none { io.Folder.rename never called }
  claim before folder_modes.open_for_filling(_, path, mode) {
    path == without_slash(@path) and @folder is some(left) and mode == left.mode
  }

  // It's only discarded if the disk refused, or if this run has already published to that place.
  claim result.fate is :published
    or (result.fate is :discarded(:cant_publish(_))
      and (has_disk_refused()
        or (@folder is not none
          and (times.clamp failed times.TooEarly(_) or io.Folder.sync_all failed _))
        or any Staging.identity_at(_, path) returned found {
          path == without_slash(@path) and found is some(existing) and (old published).has(existing)
        }))

  {
    // On a disk that ignores case, two different paths can name the same destination.
    destination = without_slash(@path)
    if staging.identity_at(destination) is some(existing) and published.has(existing) {
      fail staging.out.folder.error(destination, :exists)
    }

    if @folder is some(left) {
      // This finds out whether the disk can keep its times, while it can still be discarded.
      times.clamp(staging.out.folder, location_of(@step, destination), left, staging.out.epoch)
      staging.make_folders_above(destination)
      own = folder_modes.open_for_filling(staging.out.folder, destination, left.mode)
      published.add(Identity.of_metadata(own))
    } else {
      if staging.identity_at(@location()) is some(own) { published.add(own) }
      staging.make_folders_above(@path)
      staging.out.folder.rename(@location(), @path, durable: false)
    }
  } catch e {
    return @discard(:cant_publish("{e}"))
  }

  Staged { path, step, .. } = take self
  Entry { path, step, fate: :published }
}

// Gives up the file. It's removed with the rest of the staging folder, when that's closed.
pub fn Staged.discard(take self, take reason: Reason) -> Entry {
  Staged { path, step, .. } = take self
  Entry { path, step, fate: :discarded(reason) }
}

fn Staged.location(self) -> Text { location_of(@step, @path) }

fn Staging.make_folders_above(self, path: Str) {
  if output_paths.folders_above(path).last() is some(folder) {
    @out.folder.make_folders(folder, durable: false)
  }
}

fn Staging.identity_at(self, path: Str) -> Identity? {
  @out.folder.stat(path).map(found => Identity.of_stat(found))
}

pub fn folder_of(step: Size) -> Text { "{staging_name}/{step}" }

// No two steps are given the same folder.
claim every one: Size, other: Size {
  if folder_of(one) == folder_of(other) { one == other }
}

pub fn location_of(step: Size, path: Str) -> Text { "{folder_of(step)}/{path}" }

fn remove_staging(out: io.Folder) {
  out.remove_tree(staging_name, durable: false) catch io.Error { reason: :denied, .. } {
    _ = reclaim(out, staging_name, _ => {})
    out.remove_tree(staging_name, durable: false)
  }
}

// Lists all that's below `top`, even after an interrupt, and makes each folder writable. A step may
// leave read-only ones, as a copy of a read-only tree does, and nothing could be moved out of
// those. `look` is given each folder's path below `top`, before its mode or its times are changed.
pub fn reclaim(out: io.Folder, top: Str, look: fn(Str) fails io.Error) -> List<io.Entry> {
  if out.stat(top)?.kind != :folder { return [] }
  file_details.set_metadata(out, top, mode: all_for_owner)
  tasks.uncanceled(forever, () => out.walk(top, below => {
    look(below)
    file_details.set_metadata(out, "{top}/{below}", mode: all_for_owner)
    true
  }))
}

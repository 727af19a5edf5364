// One output, on its way from its step's folder to its destination.
import file_details
import io
import unix { Metadata }
import ./folder_modes
import ./identity { Identity }
import ./modes { owner_may_read }
import ./output_folder { OutputFolder }
import ./output_paths { without_slash }
import ./report { Entry, Reason }
import ./staging { location_of }
import ./times

// A path in a step's folder. It has to be published or discarded, and either gives its entry in the
// report.
pub unique type Staged {
  pub readonly path: Text,
  pub readonly step: Size,
  pub readonly folder: Metadata?,  // if it's a folder that's to be published, how its step left it
  is_link: Bool = false,
  is_synced: Bool = false,  // whether it was synced by itself, when it was sealed
} must finish

pub fn Staged.new(take path: Text, step: Size, folder: Metadata? = none) -> Staged {
  Staged { path, step, folder }
}

// A file operation failed, or a file wasn't there to look at.
spec fn has_disk_refused() -> Bool {
  file_details.metadata_in failed _
    or file_details.metadata_in returned none
    or file_details.set_metadata failed _
    or io.Folder.stat failed _
    or io.Folder.open failed _
    or io.Folder.make_folders failed _
    or io.Folder.rename failed _
    or io.File.sync failed _
}

// Clamps the times of a file or a link. A folder's have to wait until it has been filled.
pub fn Staged.seal(edit self, out: OutputFolder) {
  claim if succeeds and @folder is none {
    times.clamp(path: @location(), epoch: out.epoch) returned _
  }

  claim if fails { has_disk_refused() or times.clamp failed times.TooEarly(_) }

  // The times that are clamped are the ones that the step left. They're read just once, before
  // anything could move them.
  claim before times.clamp(_, _, real, _) {
    file_details.metadata_in.calls.size == 1
      and last file_details.metadata_in(_, old @location()) returned some(real)
  }

  claim before sync_unreadable(_, _, _) { times.clamp returned _ }
  claim never uses files except [times.metadata_of, times.clamp, sync_unreadable]

  if @folder is not none { return }

  location = @location()
  real = times.metadata_of(out.folder, location)
  times.clamp(out.folder, location, real, out.epoch)

  if real.kind is :link {
    @is_link = true
  } else if (real.mode & owner_may_read) == 0 {
    sync_unreadable(out.folder, location, real.mode)
    @is_synced = true
  }
}

// A file has to be opened to sync it, so this one would fail the sync of all the others. It's made
// readable for just long enough to open it.
fn sync_unreadable(out: io.Folder, location: Str, mode: Int) {
  // It leaves the clamped times alone, and the step's mode is what's synced.
  claim never uses files except [io.Folder.open, file_details.set_metadata, io.File.sync]
  claim before file_details.set_metadata(_, path, _, modified, accessed, _, _) {
    path == location and modified is none and accessed is none
  }

  claim before io.File.sync(_) {
    last file_details.set_metadata(_, location, some(mode)) returned _
  }

  claim if succeeds { io.File.sync returned _ }

  file_details.set_metadata(out, location, mode: mode | owner_may_read)
  file = out.open(location)
  file_details.set_metadata(out, location, mode: mode)
  file.sync()
}

// Makes the files' bytes and times durable, so that a power cut can't leave a partial file under a
// published name. Syncing them together is far quicker than a sync for each rename.
pub fn sync_files(out: OutputFolder, files: [Staged]) {
  claim io.Folder.sync_all called
    and fails == (io.Folder.sync_all failed _ or OutputFolder.sync_disk failed _)
  claim before io.Folder.sync_all(_, paths) {
    every i in 0..files.size {
      files[i].folder is not none or files[i].is_synced or paths.has(files[i].path_to_sync())
    }
  }

  out.folder.sync_all(files.filter_map(file => {
    if file.folder is not none or file.is_synced { none } else { file.path_to_sync() }
  }))

  if files.any(file => file.is_link) { out.sync_disk() }
}

// A link can't be opened. Where the disk can't be synced, the most that can be done is to sync the
// folder that it's in.
fn Staged.path_to_sync(self) -> Text {
  location = @location()
  if @is_link { location.cut_last('/').0 } else { location }
}

// Moves a file that's been sealed and synced to its destination in one rename, or else discards it.
// A folder is made anew, since what's in it has to come later in the order. `published` has all
// that this run has published so far.
pub fn Staged.publish(take self, out: OutputFolder, edit published: Set<Identity>) -> Entry {
  claim before io.Folder.rename(_, from, to, _, into) {
    from == @location() and to == @path and into is none
  }

  claim io.Folder.rename.calls.size <= 1
  claim result.path == @path and result.step == @step
  claim (result.fate is :published)
    == (io.Folder.rename returned _ or folder_modes.open_for_filling returned _)

  // A folder isn't renamed with its contents, and is opened with its own step's mode.
  claim if @folder is not none { io.Folder.rename never called }
  claim before folder_modes.open_for_filling(_, path, mode) {
    path == without_slash(@path) and @folder is some(left) and mode == left.mode
  }

  // It's only discarded if the disk refused, or if this run has already published to that place.
  claim result.fate is :published
    or (result.fate is :discarded(:cant_publish(_))
      and (has_disk_refused()
        or (@folder is not none
          and (times.clamp failed times.TooEarly(_) or io.Folder.sync_all failed _))
        or any identity_at(_, path) returned found {
          path == without_slash(@path) and found is some(existing) and (old published).has(existing)
        }))

  {
    // On a disk that ignores case, two different paths can name the same destination.
    destination = without_slash(@path)
    if identity_at(out, destination) is some(existing) and published.has(existing) {
      fail out.folder.error(destination, :exists)
    }

    if @folder is some(left) {
      // This finds out whether the disk can keep its times, while it can still be discarded.
      times.clamp(out.folder, location_of(@step, destination), left, out.epoch)
      make_folders_above(out, destination)
      own = folder_modes.open_for_filling(out.folder, destination, left.mode)
      published.add(Identity.of_metadata(own))
    } else {
      if identity_at(out, @location()) is some(own) { published.add(own) }
      make_folders_above(out, @path)
      out.folder.rename(@location(), @path, durable: false)
    }
  } catch e {
    return @discard(:cant_publish("{e}"))
  }

  Staged { path, step, .. } = take self
  Entry { path, step, fate: :published }
}

// Gives up the file. It's removed with the rest of the staging folder, when that's closed.
pub fn Staged.discard(take self, take reason: Reason) -> Entry {
  Staged { path, step, .. } = take self
  Entry { path, step, fate: :discarded(reason) }
}

fn Staged.location(self) -> Text { location_of(@step, @path) }

fn make_folders_above(out: OutputFolder, path: Str) {
  if output_paths.folders_above(path).last() is some(folder) {
    out.folder.make_folders(folder, durable: false)
  }
}

fn identity_at(out: OutputFolder, path: Str) -> Identity? {
  out.folder.stat(path).map(found => Identity.of_stat(found))
}

// Removes from the output folder what this run didn't publish.
import file_details
import io
import unix { Metadata }
import ./folder_modes { while_emptying }
import ./output_paths { folders_above, is_above, staging_name, without_slash }
import ./report { Entry }
import ./runner { is_interrupted }
import ./staging { Identity }
import ./times { Epoch }

pub data Pruned {
  removed: List<Text> = [],  // a folder's path ends in a slash
  is_complete: Bool = true,
}

// The first thing that went wrong at each name.
type Failures = Map<Text, io.Error>

// It's an output that this run published, or a folder above one.
spec fn is_needed(entries: [Entry], name: Str) -> Bool {
  any entry in entries {
    entry.fate is :published and (without_slash(entry.path) == name or is_above(name, entry.path))
  }
}

pub spec fn is_stale(entries: [Entry], name: Str) -> Bool {
  name != staging_name and not is_needed(entries, name)
}

spec fn is_path_of(path: Str, name: Str) -> Bool { path == name or path == "{name}/" }

// `entries` says what became of the outputs. Goes on past what it can't remove, and logs that. If
// the task is canceled, it removes no more.
pub fn prune(out: io.Folder, entries: [Entry], epoch: Epoch) -> Pruned {
  // It leaves what was published.
  claim before io.Folder.remove(_, name, _) { is_stale(entries, name) }
  claim before file_details.set_metadata(_, name, _, _, _, user, group) {
    is_stale(entries, name) and user is none and group is none
  }

  // The result names just what was removed.
  claim every io.Folder.remove(_, name, _) returned _ {
    any path in result.removed { is_path_of(path, name) }
  }

  claim every path in result.removed {
    any io.Folder.remove(_, name, _) returned _ { is_path_of(path, name) }
  }

  // It's only complete if all that was found to be stale is gone.
  claim if result.is_complete {
    last find_stale returned stale
      and every found in stale { io.Folder.remove(_, found.name) returned _ }
  }

  if is_interrupted() { return Pruned { is_complete: false } }

  var opened = Map<Text, Metadata>(), failures = Failures()
  stale = find_stale(out, needed_by(entries), edit opened, edit failures) catch e {
    note(edit failures, "", e)
    []
  }

  // What's in a folder is listed after it, and has to go first.
  var removed = List<Text>()
  for at, found in reverse stale {
    invariant every name, _ in opened { is_stale(entries, name) }
    invariant if removed.size == stale.size - at {
      every done in at..stale.size { io.Folder.remove(_, stale[done].name) returned _ }
    }

    if is_interrupted() { break }

    name = found.name
    out.remove(name, durable: false) catch e {
      note(edit failures, name, e)
      continue
    }

    removed.push(if found.stat.kind is :folder { "{name}/" } else { name })
    opened.swap_remove(name)
    failures.swap_remove(name)  // An empty folder can go, even if it couldn't be listed.
  }

  is_shut = shut_all(out, opened, epoch)
  log_failures(failures)
  is_complete = is_shut and failures.is_empty() and removed.size == stale.size
  Pruned { removed, is_complete }
}

// These names have no slash at the end.
fn needed_by(entries: [Entry]) -> Set<Text> {
  claim every name: Text { result.has(name) == is_needed(entries, name) }

  var needed = Set<Text>()
  for entry in entries {
    if entry.fate is :published {
      needed.add(without_slash(entry.path))
      needed.extend(folders_above(entry.path))
    }
  }

  needed
}

// Returns what to remove, sorted by name. `opened` gets each stale folder as
// it was found, and `failures` gets each folder that couldn't be listed.
fn find_stale(
  out: io.Folder,
  needed: Set<Text>,
  edit opened: Map<Text, Metadata>,
  edit failures: Failures,
) -> List<io.Entry> {
  claim if succeeds {
    every found in result { not is_spared(found.name, needed) }
  }

  claim before file_details.set_metadata(_, name, _, _, _, user, group) {
    not is_spared(name, needed) and user is none and group is none
  }

  claim every name, _ in opened { (old opened).has(name) or not is_spared(name, needed) }

  listing = out.walk(
    "",
    folder => {
      if folder == staging_name { return false }

      // If it can't be opened, as another user's can't, it may still be possible to empty it.
      if not needed.has(folder) {
        open(out, folder, edit opened) catch _ {}
      }

      true
    },
    (folder, cause) => note(edit failures, folder, cause),
  )

  stale_among(listing, with_aliases(out, needed, listing))
}

spec fn is_spared(name: Str, needed: Set<Text>) -> Bool { name == staging_name or needed.has(name) }

// On a disk that ignores case, an output may be listed under the name that an earlier run gave it
// or its folder. Adds those names.
fn with_aliases(out: io.Folder, names: Set<Text>, listing: [io.Entry]) -> Set<Text> {
  claim if succeeds {
    every name in names { result.has(name) }
  }

  listed = Set.of(listing.map(found => found.name[..]))
  var unlisted = Set<Identity>()
  for name in names {
    if listed.has(name) { continue }

    // A name that can't be reached can't be removed either.
    real = out.stat(name) catch io.Error { reason: :link | :denied | :invalid, .. } { none }
    if real is some(file) { unlisted.add((file.device, file.inode)) }
  }

  var all = copy names
  for found in listing {
    if unlisted.has((found.stat.device, found.stat.inode)) { all.add(found.name) }
  }

  all
}

fn open(out: io.Folder, folder: Str, edit opened: Map<Text, Metadata>) {
  real = times.metadata_of(out, folder)
  if real.mode != while_emptying(real.mode) {
    file_details.set_metadata(out, folder, mode: while_emptying(real.mode))
  }

  opened[folder] = real
}

// Gives the stale folders that have to stay their modes and times back, with the times clamped.
// Returns false if that failed for any.
fn shut_all(out: io.Folder, opened: Map<Text, Metadata>, epoch: Epoch) -> Bool {
  claim before file_details.set_metadata(_, name, mode, _, _, user, group) {
    opened.get(name) is some(real)
      and (mode is none or mode == real.mode)
      and user is none
      and group is none
  }

  var is_shut = true

  // The innermost come first, since a folder's mode may bar the way to those below it.
  for folder in reverse opened.keys().sorted() {
    real = opened[folder]
    {
      if real.mode != while_emptying(real.mode) {
        file_details.set_metadata(out, folder, mode: real.mode)
      }

      times.clamp(out, folder, real, epoch)
    } catch e {
      Log.line("emit: {e}")
      is_shut = false
    }
  }

  is_shut
}

fn stale_among(listing: [io.Entry], needed: Set<Text>) -> List<io.Entry> {
  claim every found in result { not is_spared(found.name, needed) }

  // Nothing else stays.
  claim every found in listing { is_spared(found.name, needed) or result.has(found) }

  listing.filter(found => found.name != staging_name and not needed.has(found.name))
}

fn note(edit failures: Failures, name: Str, cause: io.Error) {
  if not failures.has(name) { failures[name] = cause }
}

fn log_failures(failures: Failures) {
  for name in failures.keys().sorted() {
    cause = failures[name]
    if cause.reason is not :canceled { Log.line("emit: can't prune {cause}") }
  }
}

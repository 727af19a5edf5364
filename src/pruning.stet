// Removes from the output folder what this run didn't publish.
import file_details
import io
import unix { Metadata }
import ./folder_modes { while_emptying }
import ./output_paths { folders_above, is_above, is_folder, is_within, staging_name, without_slash }
import ./report { Entry }
import ./runner { is_interrupted }
import ./staging { Identity }
import ./times { Epoch }

pub data Pruned {
  removed: List<Text> = [],  // a folder's path ends in a slash
  is_complete: Bool = true,
}

// What isn't stale. These paths have no slash at the end.
type Spared {
  published: Set<Text>,  // the outputs that were, and the folders above them
  held: Set<Text>,       // the destinations of the others, which keep all that they have
}

// The first thing that went wrong at each name.
type Failures = Map<Text, io.Error>

// It's an output that this run published, or a folder above one.
spec fn is_needed(entries: [Entry], name: Str) -> Bool {
  any entry in entries {
    entry.fate is :published and (without_slash(entry.path) == name or is_above(name, entry.path))
  }
}

// It's the destination of an output that's missing from the tree.
spec fn is_held(entries: [Entry], name: Str) -> Bool {
  any entry in entries {
    entry.is_missing()
      and without_slash(entry.path) == name
      and (is_folder(entry.path) or not is_needed(entries, name))
  }
}

spec fn Spared.covers(self, name: Str) -> Bool {
  name == staging_name
    or @published.has(name)
    or @held.has(name)
    or any folder in @held { is_above(folder, name) }
}

pub spec fn is_stale(entries: [Entry], name: Str) -> Bool {
  name != staging_name
    and not is_needed(entries, name)
    and not is_held(entries, name)
    and every folder: Text { not (is_above(folder, name) and is_held(entries, folder)) }
}

spec fn is_path_of(path: Str, name: Str) -> Bool { path == name or path == "{name}/" }

// `entries` says what became of the outputs. Goes on past what it can't remove, and logs that. If
// the task is canceled, it removes no more.
pub fn prune(out: io.Folder, entries: [Entry], epoch: Epoch) -> Pruned {
  // It leaves what was published, and what's at the destination of an output that wasn't.
  claim before io.Folder.remove(_, name, _) { is_stale(entries, name) }
  claim before file_details.set_metadata(_, name, _, _, _, user, group) {
    is_stale(entries, name) and user is none and group is none
  }

  // The result names just what was removed.
  claim every io.Folder.remove(_, name, _) returned _ {
    any path in result.removed { is_path_of(path, name) }
  }

  claim every path in result.removed {
    any io.Folder.remove(_, name, _) returned _ { is_path_of(path, name) }
  }

  // It's only complete if all that was found to be stale is gone.
  claim if result.is_complete {
    last find_stale returned stale
      and every found in stale { io.Folder.remove(_, found.name) returned _ }
  }

  if is_interrupted() { return Pruned { is_complete: false } }

  var opened = Map<Text, Metadata>(), failures = Failures()
  stale = find_stale(out, spared_by(entries), edit opened, edit failures) catch e {
    note(edit failures, "", e)
    []
  }

  // What's in a folder is listed after it, and has to go first.
  var removed = List<Text>()
  for at, found in reverse stale {
    invariant every name, _ in opened { is_stale(entries, name) }
    invariant if removed.size == stale.size - at {
      every done in at..stale.size { io.Folder.remove(_, stale[done].name) returned _ }
    }

    if is_interrupted() { break }

    name = found.name
    out.remove(name, durable: false) catch e {
      note(edit failures, name, e)
      continue
    }

    removed.push(if found.stat.kind is :folder { "{name}/" } else { name })
    opened.swap_remove(name)
    failures.swap_remove(name)  // An empty folder can go, even if it couldn't be listed.
  }

  is_shut = shut_all(out, opened, epoch)
  log_failures(failures)
  is_complete = is_shut and failures.is_empty() and removed.size == stale.size
  Pruned { removed, is_complete }
}

fn spared_by(entries: [Entry]) -> Spared {
  claim every name: Text { result.published.has(name) == is_needed(entries, name) }
  claim every name: Text { result.held.has(name) == is_held(entries, name) }

  var published = Set<Text>()
  for entry in entries {
    if entry.fate is :published {
      published.add(without_slash(entry.path))
      published.extend(folders_above(entry.path))
    }
  }

  // A file that lost its path to another step's folder has no destination.
  var held = Set<Text>()
  for at, entry in entries {
    invariant every done in entries[..at] {
      if done.is_missing()
          and (is_folder(done.path) or not published.has(without_slash(done.path))) {
        held.has(without_slash(done.path))
      }
    }

    name = without_slash(entry.path)
    if entry.is_missing() and (is_folder(entry.path) or not published.has(name)) { held.add(name) }
  }

  Spared { published, held }
}

fn Spared.holds(self, name: Str) -> Bool { @held.has(name) or is_within(name, @held) }

// Returns what to remove, sorted by name. `opened` gets each stale folder as
// it was found, and `failures` gets each folder that couldn't be listed.
fn find_stale(
  out: io.Folder,
  spared: Spared,
  edit opened: Map<Text, Metadata>,
  edit failures: Failures,
) -> List<io.Entry> {
  claim if succeeds {
    every found in result { not spared.covers(found.name) }
  }

  claim before file_details.set_metadata(_, name, _, _, _, user, group) {
    not spared.covers(name) and user is none and group is none
  }

  claim every name, _ in opened { (old opened).has(name) or not spared.covers(name) }

  listing = out.walk(
    "",
    folder => {
      if folder == staging_name or spared.holds(folder) { return false }

      // If it can't be opened, as another user's can't, it may still be possible to empty it.
      if not spared.published.has(folder) {
        open(out, folder, edit opened) catch _ {}
      }

      true
    },
    (folder, cause) => note(edit failures, folder, cause),
  )

  stale_among(listing, Spared {
    published: with_aliases(out, spared.published, listing, spared.held),
    held: with_aliases(out, spared.held, listing, spared.held),
  })
}

// On a disk that ignores case, an output may be listed under the name that an earlier run gave it
// or its folder. Adds those names.
fn with_aliases(
  out: io.Folder,
  names: Set<Text>,
  listing: [io.Entry],
  held: Set<Text>,
) -> Set<Text> {
  claim if succeeds {
    every name in names { result.has(name) }
  }

  listed = Set.of(listing.map(found => found.name[..]))
  var unlisted = Set<Identity>()
  for name in names {
    // A held folder isn't listed, and what's in it may have a stale hard link elsewhere.
    if listed.has(name) or is_within(name, held) { continue }

    // A name that can't be reached can't be removed either.
    real = out.stat(name) catch io.Error { reason: :link | :denied | :invalid, .. } { none }
    if real is some(file) { unlisted.add((file.device, file.inode)) }
  }

  var all = copy names
  for found in listing {
    if unlisted.has((found.stat.device, found.stat.inode)) { all.add(found.name) }
  }

  all
}

fn open(out: io.Folder, folder: Str, edit opened: Map<Text, Metadata>) {
  real = times.metadata_of(out, folder)
  if real.mode != while_emptying(real.mode) {
    file_details.set_metadata(out, folder, mode: while_emptying(real.mode))
  }

  opened[folder] = real
}

// Gives the stale folders that have to stay their modes and times back, with the times clamped.
// Returns false if that failed for any.
fn shut_all(out: io.Folder, opened: Map<Text, Metadata>, epoch: Epoch) -> Bool {
  claim before file_details.set_metadata(_, name, mode, _, _, user, group) {
    opened.get(name) is some(real)
      and (mode is none or mode == real.mode)
      and user is none
      and group is none
  }

  var is_shut = true

  // The innermost come first, since a folder's mode may bar the way to those below it.
  for folder in reverse opened.keys().sorted() {
    real = opened[folder]
    {
      if real.mode != while_emptying(real.mode) {
        file_details.set_metadata(out, folder, mode: real.mode)
      }

      times.clamp(out, folder, real, epoch)
    } catch e {
      Log.line("emit: {e}")
      is_shut = false
    }
  }

  is_shut
}

fn stale_among(listing: [io.Entry], spared: Spared) -> List<io.Entry> {
  claim every found in result { not spared.covers(found.name) }

  // Nothing else stays, but the folders above what's held.
  claim every found in listing {
    spared.covers(found.name)
      or (any name in spared.held { is_above(found.name, name) })
      or result.has(found)
  }

  held = listing.filter(found => spared.held.has(found.name))
  above_held = Set.of(held.flat_map(found => folders_above(found.name)))
  listing.filter(found => {
    stays = found.name == staging_name
      or spared.published.has(found.name)
      or spared.holds(found.name)
      or above_held.has(found.name)

    not stays
  })
}

fn note(edit failures: Failures, name: Str, cause: io.Error) {
  if not failures.has(name) { failures[name] = cause }
}

fn log_failures(failures: Failures) {
  for name in failures.keys().sorted() {
    cause = failures[name]
    if cause.reason is not :canceled { Log.line("emit: can't prune {cause}") }
  }
}

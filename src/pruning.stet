// Leaves the output folder as this run would have left an empty one.
import file_details
import io
import unix { Metadata }
import ./folder_modes { while_open }
import ./identity { Identity }
import ./modes { Mode }
import ./output_paths { folders_above, is_above, is_folder, staging_name, without_slash }
import ./report { Entry }
import ./times { Epoch }
import ./turns { is_interrupted }

pub data Pruned {
  removed: List<Text> = [],  // a folder's path ends in a slash
  is_complete: Bool = true,
  // The modes to give back to folders above outputs, once nothing needs them open.
  old_modes: Map<Text, Mode> = Map(),
}

// What's been done so far, which starts while the outputs are being published.
pub type Progress {
  pub readonly removed: List<Text> = [],
  opened: Map<Text, Metadata> = Map(),  // folders that are still to be shut, as they were found
  failures: Failures = Map(),
}

pub fn Progress.new() -> Progress { Progress {} }

// The first thing that went wrong at each name.
type Failures = Map<Text, io.Error>

spec fn is_output(entries: [Entry], name: Str) -> Bool {
  any entry in entries {
    entry.fate is :published and without_slash(entry.path) == name
  }
}

// It's an output that this run published, or a folder above one.
spec fn is_needed(entries: [Entry], name: Str) -> Bool {
  any entry in entries {
    entry.fate is :published and (without_slash(entry.path) == name or is_above(name, entry.path))
  }
}

pub spec fn is_stale(entries: [Entry], name: Str) -> Bool {
  name != staging_name and not is_needed(entries, name)
}

spec fn is_path_of(path: Str, name: Str) -> Bool { path == name or path == "{name}/" }

// The later list has all that the earlier one has, and just what's been removed since.
pub spec fn adds_removals(earlier: [Text], later: [Text]) -> Bool {
  (every path in earlier { later.has(path) })
    and (every io.Folder.remove(_, name, _) returned _ {
      any path in later { is_path_of(path, name) }
    })
    and every path in later {
      earlier.has(path) or any io.Folder.remove(_, name, _) returned _ { is_path_of(path, name) }
    }
}

spec fn is_on_the_way(name: Str, path: Str) -> Bool {
  is_above(name, path) or name == path or is_above(path, name)
}

// Clears the way for an output that's about to be published: opens the folders above it, and
// removes what's of the wrong kind. Returns false if that's still there. `published` has all that
// this run has published so far.
pub fn Progress.make_room(edit self, out: io.Folder, path: Str, published: Set<Identity>) -> Bool {
  // It only removes a file where a folder is needed, or a folder where a file or a link goes.
  claim before Progress.clear(_, _, found, _) {
    last io.Folder.stat(_, found.name) returned some(found.stat)
      and if found.stat.kind is :folder { found.name == path } else { is_above(found.name, path) }
  }

  claim never uses io.Folder.remove except [Progress.clear]
  claim before io.Folder.remove(_, name, _) { is_on_the_way(name, path) }
  claim before file_details.set_metadata(_, name, _, _, _, user, group) {
    is_on_the_way(name, path) and user is none and group is none
  }

  claim adds_removals(old @removed, @removed)

  for folder in folders_above(path) {
    if @opened.has(folder) { continue }

    found = look_at(out, folder) else return true
    if found.stat.kind is not :folder { return @clear(out, found, published) }

    // Publishing opens a folder that's an output, and reports one that's still shut.
    if path != "{folder}/" {
      open(out, folder, edit @opened) catch _ {}
    }
  }

  if not is_folder(path) and look_at(out, path) is some(found) and found.stat.kind is :folder {
    return @clear(out, found, published)
  }

  true
}

// What can't be looked at is left for publishing, which reports why.
fn look_at(out: io.Folder, name: Str) -> io.Entry? {
  io.Entry { name, stat: try (out.stat(name) catch _ { none }) }
}

// Removes a thing with all that it holds. Returns false if any of that is left.
fn Progress.clear(edit self, out: io.Folder, top: io.Entry, published: Set<Identity>) -> Bool {
  claim before io.Folder.remove(_, name, _) {
    name == top.name or (top.stat.kind is :folder and is_above(top.name, name))
  }

  claim adds_removals(old @removed, @removed)

  // On a disk that ignores case, it may be or hold an earlier output.
  claim before Progress.remove_all(_, _, listing) {
    every found in listing { not published.has(Identity.of_stat(found.stat)) }
  }

  var listing: List<io.Entry> = [top]
  if top.stat.kind is :folder {
    open(out, top.name, edit @opened) catch _ {}
    below = out.walk(
      top.name,
      folder => {
        open(out, "{top.name}/{folder}", edit @opened) catch _ {}
        true
      },
      (folder, cause) => note(edit @failures, without_slash("{top.name}/{folder}"), cause),
    ) catch e {
      note(edit @failures, top.name, e)
      return false
    }

    for found in below {
      listing.push(io.Entry { ..found, name: "{top.name}/{found.name}" })
    }
  }

  not listing.any(found => published.has(Identity.of_stat(found.stat)))
    and @remove_all(out, listing)
}

// `entries` says what became of the outputs. Unless the release `is_whole`, this only shuts what
// was opened for them. Goes on past what it can't remove, and logs that. If the task is canceled,
// it removes no more.
pub fn prune(
  out: io.Folder,
  entries: [Entry],
  is_whole: Bool,
  take progress: Progress,
  epoch: Epoch,
) -> Pruned {
  // It leaves what was published.
  claim before io.Folder.remove(_, name, _) { is_whole and is_stale(entries, name) }
  claim before file_details.set_metadata(_, name, _, _, _, user, group) {
    not is_output(entries, name) and user is none and group is none
  }

  // The result names just what was removed.
  claim adds_removals(old progress.removed, result.removed)

  // It's only complete if all that was found to be stale is gone.
  claim if result.is_complete {
    last stale_among returned stale
      and every found in stale { io.Folder.remove(_, found.name) returned _ }
  }

  needed = needed_by(entries)
  is_swept = (is_whole and progress.sweep(out, entries, needed)) catch e {
    note(edit progress.failures, "", e)
    false
  }

  Progress { removed, opened, failures } = take progress
  var stale = Map<Text, Metadata>(), old_modes = Map<Text, Mode>()
  for folder, real in opened {
    invariant every name, _ in stale { not is_needed(entries, name) }

    if not needed.has(folder) {
      stale[folder] = real
    } else if real.mode != while_open(real.mode) {
      old_modes[folder] = real.mode
    }
  }

  is_shut = shut_all(out, stale, epoch)
  log_failures(failures)
  Pruned { removed, is_complete: is_swept and is_shut and failures.is_empty(), old_modes }
}

// Removes what's stale, and then renews the modes above the outputs. Returns false if any is left.
fn Progress.sweep(edit self, out: io.Folder, entries: [Entry], needed: Set<Text>) -> Bool {
  if is_interrupted() { return false }

  listing = list_all(out, needed, edit @opened, edit @failures)
  kept = with_aliases(out, needed, listing)
  is_gone = @remove_all(out, stale_among(listing, kept))
  if is_interrupted() { return false }

  // A new mode might expose what had to stay, or what couldn't be listed.
  unfinished = Set.of(@failures.keys().flat_map(name => folders_above("{name}/")))
  folders = listing.filter(found => found.stat.kind is :folder and kept.has(found.name))
  outputs = with_aliases(out, published_by(entries), listing)
  above = folders.filter(found => not outputs.has(found.name) and not unfinished.has(found.name))
  @renew_modes(out, above, folders)
  is_gone
}

// Returns false if any is left.
fn Progress.remove_all(edit self, out: io.Folder, listing: [io.Entry]) -> Bool {
  claim before io.Folder.remove(_, name, _) {
    any found in listing { found.name == name }
  }

  claim adds_removals(old @removed, @removed)
  claim if result {
    every found in listing { io.Folder.remove(_, found.name) returned _ }
  }

  var is_gone = true

  // What's in a folder is listed after it, and has to go first.
  for found in reverse listing {
    if is_interrupted() { return false }

    name = found.name
    out.remove(name, durable: false) catch e {
      note(edit @failures, name, e)
      is_gone = false
      continue
    }

    @removed.push(if found.stat.kind is :folder { "{name}/" } else { name })
    @opened.swap_remove(name)
    @failures.swap_remove(name)  // An empty folder can go, even if it couldn't be listed.
  }

  is_gone
}

// Gives each of the folders `above` the outputs the mode of a new one. `kept` has all that stay.
fn Progress.renew_modes(edit self, out: io.Folder, above: [io.Entry], kept: [io.Entry]) {
  if above.is_empty() { return }

  usual = usual_mode(out)
  var is_synced = false
  for found in above {
    folder = found.name
    mode = match folder.cut_last('/') {
      (parent, some(_)) => folder_modes.of_new_folder(usual, times.metadata_of(out, parent).mode)
      (_, none) => usual
    }

    if times.metadata_of(out, folder).mode == mode { continue }

    // Otherwise a power cut could keep the new mode, and bring back what the old one hid.
    if not is_synced { out.sync_all(kept.map(other => other.name)) }
    is_synced = true
    file_details.set_metadata(out, folder, mode: mode)
  }

  renewed = Set.of(above.map(found => Identity.of_stat(found.stat)))
  @opened.retain((_, real) => not renewed.has(Identity.of_metadata(real)))
}

// It depends on the umask, on the output folder's mode and default ACL, and on the disk. So this
// makes one to see.
fn usual_mode(out: io.Folder) -> Mode {
  sample = "{staging_name}/sample"
  out.make_folders(sample, durable: false)
  times.metadata_of(out, sample).mode
}

// These names have no slash at the end.
fn published_by(entries: [Entry]) -> Set<Text> {
  claim every name: Text { result.has(name) == is_output(entries, name) }

  Set.of(entries.filter_map(entry => {
    if entry.fate is :published { "{without_slash(entry.path)}" } else { none }
  }))
}

// The same, with the folders above them.
fn needed_by(entries: [Entry]) -> Set<Text> {
  claim every name: Text { result.has(name) == is_needed(entries, name) }

  var needed = Set<Text>()
  for entry in entries {
    if entry.fate is :published {
      needed.add(without_slash(entry.path))
      needed.extend(folders_above(entry.path))
    }
  }

  needed
}

// Returns all that's in the output folder, sorted by name. `opened` gets each stale folder as it
// was found, and `failures` gets each folder that couldn't be listed.
fn list_all(
  out: io.Folder,
  needed: Set<Text>,
  edit opened: Map<Text, Metadata>,
  edit failures: Failures,
) -> List<io.Entry> {
  claim before file_details.set_metadata(_, name, _, _, _, user, group) {
    not is_spared(name, needed) and user is none and group is none
  }

  claim every name, _ in opened { (old opened).has(name) or not is_spared(name, needed) }

  out.walk(
    "",
    folder => {
      if folder == staging_name { return false }

      // If it can't be opened, as another user's can't, it may still be possible to empty it.
      if not needed.has(folder) {
        open(out, folder, edit opened) catch _ {}
      }

      true
    },
    (folder, cause) => note(edit failures, folder, cause),
  )
}

spec fn is_spared(name: Str, needed: Set<Text>) -> Bool { name == staging_name or needed.has(name) }

// On a disk that ignores case, an output may be listed under the name that an earlier run gave it
// or its folder. Adds those names.
fn with_aliases(out: io.Folder, names: Set<Text>, listing: [io.Entry]) -> Set<Text> {
  claim if succeeds {
    every name in names { result.has(name) }
  }

  listed = Set.of(listing.map(found => found.name[..]))
  var unlisted = Set<Identity>()
  for name in names {
    if listed.has(name) { continue }

    // A name that can't be reached can't be removed either.
    real = out.stat(name) catch io.Error { reason: :link | :denied | :invalid, .. } { none }
    if real is some(file) { unlisted.add(Identity.of_stat(file)) }
  }

  var all = copy names
  for found in listing {
    if unlisted.has(Identity.of_stat(found.stat)) { all.add(found.name) }
  }

  all
}

fn open(out: io.Folder, folder: Str, edit opened: Map<Text, Metadata>) {
  real = times.metadata_of(out, folder)
  if real.mode != while_open(real.mode) {
    file_details.set_metadata(out, folder, mode: while_open(real.mode))
  }

  opened[folder] = real
}

// Gives the stale folders that have to stay their modes and times back, with the times clamped.
// Returns false if that failed for any.
fn shut_all(out: io.Folder, opened: Map<Text, Metadata>, epoch: Epoch) -> Bool {
  claim before file_details.set_metadata(_, name, mode, _, _, user, group) {
    opened.get(name) is some(real)
      and (mode is none or mode == real.mode)
      and user is none
      and group is none
  }

  var is_shut = true

  // The innermost come first, since a folder's mode may bar the way to those below it.
  for folder in reverse opened.keys().sorted() {
    real = opened[folder]
    {
      if real.mode != while_open(real.mode) {
        file_details.set_metadata(out, folder, mode: real.mode)
      }

      times.clamp(out, folder, real, epoch)
    } catch e {
      Log.line("emit: {e}")
      is_shut = false
    }
  }

  is_shut
}

fn stale_among(listing: [io.Entry], needed: Set<Text>) -> List<io.Entry> {
  claim every found in result { not is_spared(found.name, needed) }

  // Nothing else stays.
  claim every found in listing { is_spared(found.name, needed) or result.has(found) }

  listing.filter(found => found.name != staging_name and not needed.has(found.name))
}

fn note(edit failures: Failures, name: Str, cause: io.Error) {
  if not failures.has(name) { failures[name] = cause }
}

fn log_failures(failures: Failures) {
  for name in failures.keys().sorted() {
    cause = failures[name]
    if cause.reason is not :canceled { Log.line("emit: can't prune {cause}") }
  }
}

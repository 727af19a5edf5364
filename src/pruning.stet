// Leaves the output folder as this run would have left an empty one.
import file_details
import io
import ./folder_modes { Opened }
import ./identity { Identity }
import ./output_paths { folders_above, is_above, is_folder, staging_name, without_slash }
import ./release { is_output, is_stale, needed_by, published_by }
import ./report { Entry }
import ./turns { is_interrupted }

// What's been done so far, which starts while the outputs are being published.
pub type Progress { pub readonly removed: List<Text> = [], failures: Failures = Map() }

pub fn Progress.new() -> Progress { Progress {} }

// The first thing that went wrong at each name.
type Failures = Map<Text, io.Error>

spec fn is_path_of(path: Str, name: Str) -> Bool { path == name or path == "{name}/" }

// The later list has all that the earlier one has, and just what's been removed since.
pub spec fn adds_removals(earlier: [Text], later: [Text]) -> Bool {
  (every path in earlier { later.has(path) })
    and (every io.Folder.remove(_, name, _) returned _ {
      any path in later { is_path_of(path, name) }
    })
    and every path in later {
      earlier.has(path) or any io.Folder.remove(_, name, _) returned _ { is_path_of(path, name) }
    }
}

spec fn is_on_the_way(name: Str, path: Str) -> Bool {
  is_above(name, path) or name == path or is_above(path, name)
}

// Clears the way for an output that's about to be published: opens the folders above it, and
// removes what's of the wrong kind. Returns false if that's still there. `published` has all that
// this run has published so far.
pub fn Progress.make_room(
  edit self,
  out: io.Folder,
  path: Str,
  published: Set<Identity>,
  edit opened: Opened,
) -> Bool {
  // It only removes a file where a folder is needed, or a folder where a file or a link goes.
  claim before Progress.clear(_, _, found, _) {
    last io.Folder.stat(_, found.name) returned some(found.stat)
      and if found.stat.kind is :folder { found.name == path } else { is_above(found.name, path) }
  }

  claim never uses io.Folder.remove except [Progress.clear]
  claim before io.Folder.remove(_, name, _) { is_on_the_way(name, path) }
  claim before file_details.set_metadata(_, name, _, _, _, user, group) {
    is_on_the_way(name, path) and user is none and group is none
  }

  claim adds_removals(old @removed, @removed)

  for folder in folders_above(path) {
    if opened.found.has(folder) { continue }

    found = look_at(out, folder) else return true
    if found.stat.kind is not :folder { return @clear(out, found, published, edit opened) }

    // Publishing opens a folder that's an output, and reports one that's still shut.
    if path != "{folder}/" { opened.try_to_open(out, folder) }
  }

  if not is_folder(path) and look_at(out, path) is some(found) and found.stat.kind is :folder {
    return @clear(out, found, published, edit opened)
  }

  true
}

// What can't be looked at is left for publishing, which reports why.
fn look_at(out: io.Folder, name: Str) -> io.Entry? {
  io.Entry { name, stat: try (out.stat(name) catch _ { none }) }
}

// Removes a thing with all that it holds. Returns false if any of that is left.
fn Progress.clear(
  edit self,
  out: io.Folder,
  top: io.Entry,
  published: Set<Identity>,
  edit opened: Opened,
) -> Bool {
  claim before io.Folder.remove(_, name, _) {
    name == top.name or (top.stat.kind is :folder and is_above(top.name, name))
  }

  claim adds_removals(old @removed, @removed)

  // On a disk that ignores case, it may be or hold an earlier output.
  claim before Progress.remove_all(_, _, listing) {
    every found in listing { not published.has(Identity.of_stat(found.stat)) }
  }

  var listing: List<io.Entry> = [top]
  if top.stat.kind is :folder {
    opened.try_to_open(out, top.name)
    below = out.walk(
      top.name,
      folder => {
        opened.try_to_open(out, "{top.name}/{folder}")
        true
      },
      (folder, cause) => note(edit @failures, without_slash("{top.name}/{folder}"), cause),
    ) catch e {
      note(edit @failures, top.name, e)
      return false
    }

    for found in below {
      listing.push(io.Entry { ..found, name: "{top.name}/{found.name}" })
    }
  }

  not listing.any(found => published.has(Identity.of_stat(found.stat)))
    and @remove_all(out, listing, edit opened)
}

// Removes what's stale, once the whole release has been published. Goes on past what it can't
// remove, and stops if the task is canceled. Returns false if anything went wrong.
pub fn prune(
  out: io.Folder,
  entries: [Entry],
  edit progress: Progress,
  edit opened: Opened,
) -> Bool {
  // It leaves what was published.
  claim before io.Folder.remove(_, name, _) { is_stale(entries, name) }
  claim before file_details.set_metadata(_, name, _, _, _, user, group) {
    not is_output(entries, name) and user is none and group is none
  }

  claim adds_removals(old progress.removed, progress.removed)

  // It only succeeds if all that was found to be stale is gone.
  claim if result {
    last stale_among returned stale
      and every found in stale { io.Folder.remove(_, found.name) returned _ }
  }

  is_gone = progress.sweep(out, entries, edit opened) catch e {
    note(edit progress.failures, "", e)
    false
  }

  is_gone and progress.failures.is_empty()
}

// Removes what's stale, and then renews the modes above the outputs. Returns false if any is left.
fn Progress.sweep(edit self, out: io.Folder, entries: [Entry], edit opened: Opened) -> Bool {
  if is_interrupted() { return false }

  needed = needed_by(entries)
  listing = list_all(out, needed, edit opened, edit @failures)
  kept = with_aliases(out, needed, listing)
  is_gone = @remove_all(out, stale_among(listing, kept), edit opened)
  if is_interrupted() { return false }

  // A new mode might expose what had to stay, or what couldn't be listed.
  unfinished = Set.of(@failures.keys().flat_map(name => folders_above("{name}/")))
  folders = listing.filter(found => found.stat.kind is :folder and kept.has(found.name))
  outputs = with_aliases(out, published_by(entries), listing)
  above = folders.filter(found => not outputs.has(found.name) and not unfinished.has(found.name))
  folder_modes.renew(out, above, folders, edit opened)
  is_gone
}

// Returns false if any is left.
fn Progress.remove_all(
  edit self,
  out: io.Folder,
  listing: [io.Entry],
  edit opened: Opened,
) -> Bool {
  claim before io.Folder.remove(_, name, _) {
    any found in listing { found.name == name }
  }

  claim adds_removals(old @removed, @removed)
  claim if result {
    every found in listing { io.Folder.remove(_, found.name) returned _ }
  }

  var is_gone = true

  // What's in a folder is listed after it, and has to go first.
  for found in reverse listing {
    if is_interrupted() { return false }

    name = found.name
    out.remove(name, durable: false) catch e {
      note(edit @failures, name, e)
      is_gone = false
      continue
    }

    @removed.push(if found.stat.kind is :folder { "{name}/" } else { name })
    opened.forget(name)
    @failures.swap_remove(name)  // An empty folder can go, even if it couldn't be listed.
  }

  is_gone
}

// Returns all that's in the output folder, sorted by name. `opened` gets each stale folder as it
// was found, and `failures` gets each folder that couldn't be listed.
fn list_all(
  out: io.Folder,
  needed: Set<Text>,
  edit opened: Opened,
  edit failures: Failures,
) -> List<io.Entry> {
  claim before file_details.set_metadata(_, name, _, _, _, user, group) {
    not is_spared(name, needed) and user is none and group is none
  }

  out.walk(
    "",
    folder => {
      if folder == staging_name { return false }

      if not needed.has(folder) { opened.try_to_open(out, folder) }

      true
    },
    (folder, cause) => note(edit failures, folder, cause),
  )
}

spec fn is_spared(name: Str, needed: Set<Text>) -> Bool { name == staging_name or needed.has(name) }

// On a disk that ignores case, an output may be listed under the name that an earlier run gave it
// or its folder. Adds those names.
fn with_aliases(out: io.Folder, names: Set<Text>, listing: [io.Entry]) -> Set<Text> {
  claim if succeeds {
    every name in names { result.has(name) }
  }

  listed = Set.of(listing.map(found => found.name[..]))
  var unlisted = Set<Identity>()
  for name in names {
    if listed.has(name) { continue }

    // A name that can't be reached can't be removed either.
    real = out.stat(name) catch io.Error { reason: :link | :denied | :invalid, .. } { none }
    if real is some(file) { unlisted.add(Identity.of_stat(file)) }
  }

  var all = copy names
  for found in listing {
    if unlisted.has(Identity.of_stat(found.stat)) { all.add(found.name) }
  }

  all
}

fn stale_among(listing: [io.Entry], needed: Set<Text>) -> List<io.Entry> {
  claim every found in result { not is_spared(found.name, needed) }

  // Nothing else stays.
  claim every found in listing { is_spared(found.name, needed) or result.has(found) }

  listing.filter(found => found.name != staging_name and not needed.has(found.name))
}

fn note(edit failures: Failures, name: Str, cause: io.Error) {
  if not failures.has(name) { failures[name] = cause }
}

pub fn Progress.log_failures(self) {
  for name in @failures.keys().sorted() {
    cause = @failures[name]
    if cause.reason is not :canceled { Log.line("emit: can't prune {cause}") }
  }
}

// Leaves the output folder as this run would have left an empty one.
import file_details
import io
import ./folder_modes { Opened }
import ./identity { Identity }
import ./output_paths { folders_above, staging_name }
import ./release { is_output, is_stale, needed_by, published_by }
import ./removals { Removals, adds_removals }
import ./report { Entry }
import ./turns { is_interrupted }

// Removes what's stale, once the whole release has been published. Goes on past what it can't
// remove, and stops if the task is canceled. Returns false if anything went wrong.
pub fn prune(
  out: io.Folder,
  entries: [Entry],
  edit removals: Removals,
  edit opened: Opened,
) -> Bool {
  // It leaves what was published.
  claim before io.Folder.remove(_, name, _) { is_stale(entries, name) }
  claim before file_details.set_metadata(_, name, _, _, _, user, group) {
    not is_output(entries, name) and user is none and group is none
  }

  claim adds_removals(old removals.removed, removals.removed)

  // It only succeeds if all that was found to be stale is gone.
  claim if result {
    last stale_among returned stale
      and every found in stale { io.Folder.remove(_, found.name) returned _ }
  }

  is_gone = sweep(out, entries, edit removals, edit opened) catch e {
    removals.note_failure("", e)
    false
  }

  is_gone and removals.failures.is_empty()
}

// Removes what's stale, and then renews the modes above the outputs. Returns false if any is left.
fn sweep(out: io.Folder, entries: [Entry], edit removals: Removals, edit opened: Opened) -> Bool {
  if is_interrupted() { return false }

  needed = needed_by(entries)
  listing = list_all(out, needed, edit removals, edit opened)
  kept = with_aliases(out, needed, listing)
  is_gone = removals.remove_all(out, stale_among(listing, kept), edit opened)
  if is_interrupted() { return false }

  // A new mode might expose what had to stay, or what couldn't be listed.
  unfinished = Set.of(removals.failures.keys().flat_map(name => folders_above("{name}/")))
  folders = listing.filter(found => found.stat.kind is :folder and kept.has(found.name))
  outputs = with_aliases(out, published_by(entries), listing)
  above = folders.filter(found => not outputs.has(found.name) and not unfinished.has(found.name))
  folder_modes.renew(out, above, folders, edit opened)
  is_gone
}

// Returns all that's in the output folder, sorted by name. It opens each stale folder, and notes a
// failure for each that it can't list.
fn list_all(
  out: io.Folder,
  needed: Set<Text>,
  edit removals: Removals,
  edit opened: Opened,
) -> List<io.Entry> {
  claim before file_details.set_metadata(_, name, _, _, _, user, group) {
    not is_spared(name, needed) and user is none and group is none
  }

  out.walk(
    "",
    folder => {
      if folder == staging_name { return false }
      if not needed.has(folder) { opened.try_to_open(out, folder) }
      true
    },
    (folder, cause) => removals.note_failure(folder, cause),
  )
}

spec fn is_spared(name: Str, needed: Set<Text>) -> Bool { name == staging_name or needed.has(name) }

// On a disk that ignores case, an output may be listed under the name that an earlier run gave it
// or its folder. Adds those names.
fn with_aliases(out: io.Folder, names: Set<Text>, listing: [io.Entry]) -> Set<Text> {
  claim if succeeds {
    every name in names { result.has(name) }
  }

  listed = Set.of(listing.map(found => found.name[..]))
  var unlisted = Set<Identity>()
  for name in names {
    if listed.has(name) { continue }

    // A name that can't be reached can't be removed either.
    real = out.stat(name) catch io.Error { reason: :link | :denied | :invalid, .. } { none }
    if real is some(file) { unlisted.add(Identity.of_stat(file)) }
  }

  var all = copy names
  for found in listing {
    if unlisted.has(Identity.of_stat(found.stat)) { all.add(found.name) }
  }

  all
}

fn stale_among(listing: [io.Entry], needed: Set<Text>) -> List<io.Entry> {
  claim every found in result { not is_spared(found.name, needed) }

  // Nothing else stays.
  claim every found in listing { is_spared(found.name, needed) or result.has(found) }

  listing.filter(found => found.name != staging_name and not needed.has(found.name))
}

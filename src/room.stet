// Makes room for an output that has changed its kind since an earlier run.
import file_details
import io
import ./folder_modes { Opened }
import ./identity { Identity }
import ./output_paths { folders_above, is_above, is_folder, without_slash }
import ./removals { Removals, adds_removals }

// The name is this thing's own, or that of something inside it.
pub spec fn is_part_of(name: Str, top: io.Entry) -> Bool {
  name == top.name or (top.stat.kind is :folder and is_above(top.name, name))
}

// The name is what was last found in the way of the output at this path, or is inside that.
pub spec fn is_in_way_of(name: Str, path: Str) -> Bool {
  last open_way_to(_, sought) returned some(obstacle)
    and sought == path
    and is_part_of(name, obstacle)
}

// Clears the way for an output that's about to be published. Returns false if something is still in
// it. `published` has all that this run has published so far.
pub fn make_room(
  out: io.Folder,
  path: Str,
  published: Set<Identity>,
  edit removals: Removals,
  edit opened: Opened,
) -> Bool {
  claim before io.Folder.remove(_, name, _) { is_in_way_of(name, path) }
  claim before file_details.set_metadata(_, name, _, _, _, user, group) {
    (is_above(name, path) or is_in_way_of(name, path)) and user is none and group is none
  }

  claim adds_removals(old removals.removed, removals.removed)

  obstacle = open_way_to(out, path, edit opened) else return true
  clear(out, obstacle, published, edit removals, edit opened)
}

// Opens the folders above an output, and returns what's in its way, if anything is.
fn open_way_to(out: io.Folder, path: Str, edit opened: Opened) -> io.Entry? {
  // That's a folder where a file or a link goes, or anything else where a folder is needed.
  claim if result is some(found) {
    last io.Folder.stat(_, found.name) returned some(found.stat)
      and if found.stat.kind is :folder { found.name == path } else { is_above(found.name, path) }
  }

  claim before file_details.set_metadata(_, name, _, _, _, user, group) {
    is_above(name, path) and user is none and group is none
  }

  for folder in folders_above(path) {
    if opened.found.has(folder) { continue }

    found = try look_at(out, folder)
    if found.stat.kind is not :folder { return found }

    // Publishing opens a folder that's an output, and reports one that's still shut.
    if path != "{folder}/" { opened.try_to_open(out, folder) }
  }

  if is_folder(path) { return none }

  found = try look_at(out, path)
  if found.stat.kind is :folder { found } else { none }
}

// What can't be looked at is left for publishing, which reports why.
fn look_at(out: io.Folder, name: Str) -> io.Entry? {
  io.Entry { name, stat: try (out.stat(name) catch _ { none }) }
}

// Removes a thing with all that it holds. Returns false if any of that is left.
fn clear(
  out: io.Folder,
  top: io.Entry,
  published: Set<Identity>,
  edit removals: Removals,
  edit opened: Opened,
) -> Bool {
  claim before io.Folder.remove(_, name, _) { is_part_of(name, top) }
  claim before file_details.set_metadata(_, name, _, _, _, user, group) {
    is_part_of(name, top) and user is none and group is none
  }

  claim adds_removals(old removals.removed, removals.removed)

  // On a disk that ignores case, it may be or hold an earlier output.
  claim before Removals.remove_all(_, _, listing) {
    every found in listing { not published.has(Identity.of_stat(found.stat)) }
  }

  var listing: List<io.Entry> = [top]
  if top.stat.kind is :folder {
    opened.try_to_open(out, top.name)
    below = out.walk(
      top.name,
      folder => {
        opened.try_to_open(out, "{top.name}/{folder}")
        true
      },
      (folder, cause) => removals.note_failure(without_slash("{top.name}/{folder}"), cause),
    ) catch e {
      removals.note_failure(top.name, e)
      return false
    }

    for found in below {
      listing.push(io.Entry { ..found, name: "{top.name}/{found.name}" })
    }
  }

  not listing.any(found => published.has(Identity.of_stat(found.stat)))
    and removals.remove_all(out, listing, edit opened)
}

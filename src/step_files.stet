// Takes back the files of a step that has ended, so that they no longer depend on anything else.
import file_details
import io
import net
import system
import unix { Metadata }
import ./contents { Contents }
import ./hard_links { replace_with_copy, replace_with_link }
import ./output_paths { is_folder, is_within }
import ./staging { Staging, folder_of, location_of, reclaim }
import ./times
import ./turns { take_turns }

// More than `collect` and `detach` have open at once.
const descriptors_needed = 8

// Holds descriptors for those two, until the result is dropped.
pub fn reserve_descriptors(staging: Staging) -> List<net.Conn> {
  var reserved = List<net.Conn>()
  while reserved.size < descriptors_needed {
    conn = staging.out.copy_lock() catch _ { break }
    reserved.push(conn)
  }

  reserved
}

// Takes back the folder of a step that has ended, and lists what's in it. Of the folders, it only
// has those that are `declared` or below one that is.
pub fn collect(staging: Staging, step: Size, declared: Set<Text>) -> Contents {
  claim before io.Folder.walk(_, top, _, _) { top == folder_of(step) }
  claim before file_details.set_metadata(_, path, _, _, _, _, _) {
    output_paths.is_in_staging(path)
  }

  // It leaves out nothing but folders, and goes by what the listing says that each thing is.
  claim if succeeds {
    last reclaim returned entries
      and (every entry in entries { entry.stat.kind is :folder or result.has(entry.name) })
      and every path, kind in result {
        kind is :folder(_) or any entry in entries {
          entry.name == path and (kind is :file_or_link) == (entry.stat.kind is :file | :link)
        }
      }
  }

  var found = Contents()
  entries = reclaim(staging.out.folder, folder_of(step), folder => {
    if is_within("{folder}/", declared) {
      found["{folder}/"] = :folder(times.metadata_of(staging.out.folder, location_of(step, folder)))
    }
  })

  for entry in entries {
    invariant every path, kind in found {
      kind is :folder(_) or any listed in entries {
        listed.name == path and (kind is :file_or_link) == (listed.stat.kind is :file | :link)
      }
    }

    take_turns()
    match entry.stat.kind {
      :folder => {}
      :file | :link => found[entry.name] = :file_or_link
      :pipe | :socket | :char_device | :block_device | :unknown => found[entry.name] = :special
    }
  }

  found
}

pub data WouldDangle { path: Text }

WouldDangle is Shown {
  fn text(self) -> LogLine { "the link {@path} points into $STAGE, so it would dangle" }
}

// Replaces each output that's a hard link with a copy, as soon as its step has ended. A link shares
// its bytes and times with another name, which a later step may write to and clamping would change.
// Fails if an output is a symbolic link to or into the step's folder, which will be removed.
pub fn detach(staging: Staging, step: Size, outputs: [Text]) {
  claim if succeeds {
    every path in outputs { is_folder(path) or is_detached(location_of(step, path)) }
  }

  claim if fails {
    times.metadata_of failed _
      or target_of failed _
      or replace_with_copy failed _
      or replace_with_link failed _
      or any target_of(_) returned target { is_into_stage(staging, target, step) }
  }

  claim if succeeds {
    every target_of(_) returned target { not is_into_stage(staging, target, step) }
  }

  // A copy gets the times that its link had before it was read.
  claim before replace_with_copy(_, location, real) {
    last file_details.metadata_in(_, location) returned some(real)
  }

  claim before replace_with_link(_, location, target, real) {
    last file_details.metadata_in(_, location) returned some(real)
      and last target_of(_, location) returned read_target
      and read_target == target
  }

  for path in outputs {
    if is_folder(path) { continue }

    take_turns()
    location = location_of(step, path)
    real = times.metadata_of(staging.out.folder, location)
    if real.kind is :link {
      target = target_of(staging.out.folder, location, real)
      if is_into_stage(staging, target, step) { fail WouldDangle { path } }
      if real.links > 1 {
        replace_with_link(staging.out.folder, location, target, real)
      }
    } else if real.links > 1 {
      replace_with_copy(staging.out.folder, location, real)
    }
  }
}

fn is_into_stage(staging: Staging, target: [u8], step: Size) -> Bool {
  stage = system.raw_name_bytes(staging.stage_of(step))
  target.strip_prefix(stage) is some([] | ['/', ..])
}

// Reading a link moves its access time, so this puts back the `real` one.
fn target_of(out: io.Folder, location: Str, real: Metadata) -> List<u8> {
  target = file_details.link_target_in(out, location)
  file_details.set_metadata(out, location, modified: real.modified, accessed: real.accessed)
  target
}

spec fn is_detached(location: Str) -> Bool {
  replace_with_copy(_, location) returned _
    or replace_with_link(_, location) returned _
    or any file_details.metadata_in(_, path) returned found {
      path == location and found is some(file) and file.links <= 1
    }
}

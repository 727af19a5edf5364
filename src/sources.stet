// Finds out whether pruning a folder would remove the user's sources.
import file_details
import io
import unix { Metadata }
import ./identity { Identity }
import ./output_paths { staging_name }

pub table Source | description: LogLine {
  current_folder | "is or holds the current folder"
  list_of_steps  | "holds the list of steps"
}

// Returns what's in the output folder and mustn't be pruned, if anything is.
pub fn at_risk(out: Path, list: Path) -> Source? {
  claim if succeeds and result is none {
    io.is_within(current_folder(), out) returned false
      and (io.is_within(list, out) returned false or io.real_path(list) failed _)
  }

  here = current_folder()
  if io.is_within(here, out) or io.is_same_file(here, out) { return :current_folder }

  is_on_disk = has_path(list)
  if is_on_disk and io.is_within(list, out) { return :list_of_steps }

  // Real paths don't show a link that's given as the list, a second mount, or a name in another
  // case on a disk that ignores it. So look for the things themselves.
  contents = contents_of(out)
  if is_among(file_details.metadata(here, follow: true), contents) { return :current_folder }
  for follow in [false, true] {
    if is_on_disk and is_among(file_details.metadata(list, follow), contents) {
      return :list_of_steps
    }
  }

  none
}

fn current_folder() -> Path { "." }

// A list that comes from a pipe has none.
fn has_path(list: Path) -> Bool {
  _ = io.real_path(list) catch io.Error { reason: :missing, .. } { return false }
  true
}

fn contents_of(out: Path) -> List<io.Entry> {
  if io.stat(out)?.kind != :folder { return [] }

  io.Folder.open_to_read(out).walk(
    "",
    folder => folder != staging_name,
    (_, cause) => {
      if cause.reason is not :denied { fail cause }
    },
  )
}

// What's found for a file with several names may be just a stale hard link to it.
fn is_among(source: Metadata?, contents: [io.Entry]) -> Bool {
  real = source else return false
  (real.kind is :folder or real.links == 1)
    and contents.any(found => Identity.of_stat(found.stat) == Identity.of_metadata(real))
}

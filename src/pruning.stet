// Removes from the output folder what this run didn't publish.
import io
import ./output_paths { folders_above, is_folder, is_within, staging_name, without_slash }
import ./report { Entry }
import ./runner { is_interrupted }

pub data Pruned {
  removed: List<Text> = [],  // a folder's path ends in a slash
  is_complete: Bool = true,
}

// What isn't stale. These paths have no slash at the end.
type Spared {
  published: Set<Text>,  // the outputs that were, and the folders above them
  held: Set<Text>,       // the destinations of the others, which keep all that they have
}

// `entries` says what became of the outputs. Goes on past what it can't remove, and logs that. If
// the task is canceled, it removes no more.
pub fn prune(out: io.Folder, entries: [Entry]) -> Pruned {
  if is_interrupted() { return Pruned { is_complete: false } }

  var failures = Map<Text, io.Error>()
  stale = find_stale(out, spared_by(entries), edit failures) catch e {
    failures[""] = e
    []
  }

  // What's in a folder is listed after it, and has to go first.
  var removed = List<Text>()
  for path in reverse stale {
    if is_interrupted() { break }

    name = without_slash(path)
    out.remove(name, durable: false) catch e {
      if not failures.has(name) { failures[name] = e }
      continue
    }

    removed.push(path)
    failures.swap_remove(name)  // An empty folder can go, even if it couldn't be listed.
  }

  log_failures(failures)
  is_complete = failures.is_empty() and removed.size == stale.size
  Pruned { removed, is_complete }
}

fn spared_by(entries: [Entry]) -> Spared {
  var published = Set<Text>()
  for entry in entries {
    if entry.fate is :published {
      published.add(without_slash(entry.path))
      published.extend(folders_above(entry.path))
    }
  }

  // A file that lost its path to another step's folder has no destination.
  var held = Set<Text>()
  for entry in entries {
    if entry.is_missing() and (is_folder(entry.path) or not published.has(entry.path)) {
      held.add(without_slash(entry.path))
    }
  }

  Spared { published, held }
}

fn Spared.holds(self, name: Str) -> Bool { @held.has(name) or is_within(name, @held) }

// Returns the paths to remove, in sorted order of their names. `failures` gets each folder that
// couldn't be listed.
fn find_stale(out: io.Folder, spared: Spared, edit failures: Map<Text, io.Error>) -> List<Text> {
  listing = out.walk(
    "",
    folder => folder != staging_name and not spared.holds(folder),
    (folder, cause) => failures[folder] = cause,
  )

  stale_among(listing, spared)
}

fn stale_among(listing: [io.Entry], spared: Spared) -> List<Text> {
  held = listing.filter(found => spared.held.has(found.name))
  above_held = Set.of(held.flat_map(found => folders_above(found.name)))
  listing.filter_map(found => {
    stays = found.name == staging_name
      or spared.published.has(found.name)
      or spared.holds(found.name)
      or above_held.has(found.name)

    if stays { none } else if found.stat.kind is :folder { "{found.name}/" } else { found.name }
  })
}

fn log_failures(failures: Map<Text, io.Error>) {
  for name in failures.keys().sorted() {
    cause = failures[name]
    if cause.reason is not :canceled { Log.line("emit: can't prune {cause}") }
  }
}

// The names in the output folder that belong to this run's release. None has a slash at its end.
import ./output_paths { folders_above, is_above, staging_name, without_slash }
import ./report { Entry }

pub spec fn is_output(entries: [Entry], name: Str) -> Bool {
  any entry in entries {
    entry.fate is :published and without_slash(entry.path) == name
  }
}

// It's an output that this run published, or a folder above one.
pub spec fn is_needed(entries: [Entry], name: Str) -> Bool {
  any entry in entries {
    entry.fate is :published and (without_slash(entry.path) == name or is_above(name, entry.path))
  }
}

pub spec fn is_stale(entries: [Entry], name: Str) -> Bool {
  name != staging_name and not is_needed(entries, name)
}

pub fn published_by(entries: [Entry]) -> Set<Text> {
  claim every name: Text { result.has(name) == is_output(entries, name) }

  Set.of(entries.filter_map(entry => {
    if entry.fate is :published { "{without_slash(entry.path)}" } else { none }
  }))
}

pub fn needed_by(entries: [Entry]) -> Set<Text> {
  claim every name: Text { result.has(name) == is_needed(entries, name) }

  var needed = Set<Text>()
  for entry in entries {
    if entry.fate is :published {
      needed.add(without_slash(entry.path))
      needed.extend(folders_above(entry.path))
    }
  }

  needed
}

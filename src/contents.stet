// What a step left in its folder, and which of that is an output.
import unix { Metadata }
import ./output_paths { is_folder, is_valid, is_within }
import ./steps { Step }
import ./turns { take_turns }

pub type Kind =
  | file_or_link
  | folder(Metadata)  // as the step left it, since listing or emptying it moves its times
  | special           // a pipe, a socket or a device

// By path, which ends in a slash for a folder.
pub type Contents = Map<Text, Kind>

pub type Fault = missing(Text) | special(Text) | invalid_name(Text)

pub Fault is Shown {
  fn text(self) -> LogLine {
    match self {
      :missing(path) if is_folder(path) => "it left no folder at {path}"
      :missing(path) => "it wrote no regular file at {path}"
      :special(path) => "it left a pipe, a socket or a device at {path}"
      :invalid_name(path) => "it left {path}, which isn't a valid output path"
    }
  }
}

// Returns the step's declared folders and all that's in them. Fails if that has something that
// can't be published, or if a declared output isn't there.
pub fn check(step: Step, found: Contents) -> Contents {
  claim succeeds
    == ((every path in step.outputs { found.has(path) and found[path] is not :special })
      and every path, kind in found {
        if step.covers(path) { kind is not :special and is_valid(path) }
      })

  claim if succeeds {
    every path, kind in found {
      if step.covers(path) { result.get(path) == kind }
    }
  }

  claim if succeeds {
    every path, _ in result { found.has(path) and step.covers(path) }
  }

  for path in step.outputs {
    if found.get(path) is none | some(:special) { fail Fault.missing(path) }
  }

  folders = step.folders()
  var contents = Contents()
  for path, kind in found {
    take_turns()
    if not is_within(path, folders) { continue }
    if kind is :special { fail Fault.special(path) }
    if not is_valid(path) { fail Fault.invalid_name(path) }
    contents[path] = kind
  }

  contents
}

// The list of build steps, which is read from JSON.
import json { Json }
import ./output_paths

pub data Step is Json {
  name: Text,
  run: Text,  // a line for `sh -c`
  outputs: List<Text>,
}

// The path is a folder that the step declares, or is below one.
pub spec fn Step.covers(self, path: Str) -> Bool {
  any folder: Text {
    @outputs.has("{folder}/") and output_paths.is_above(folder, path)
  }
}

// The outputs that are folders, without their slashes.
pub fn Step.folders(self) -> Set<Text> {
  claim every folder: Text { result.has(folder) == @outputs.has("{folder}/") }

  Set.of(@outputs.filter_map(path => "{try path.strip_suffix("/")}"))
}

pub type Problem = malformed(json.Error) | invalid_path(Text) | file_and_folder(Text)

pub Problem is Shown {
  fn text(self) -> LogLine {
    match self {
      :malformed(cause) => "{cause}"
      :invalid_path(path) => "{path} isn't a valid output path"
      :file_and_folder(path) => "{path} is declared as a file, and as the folder of another output"
    }
  }
}

pub fn parse(source: [u8]) -> List<Step> {
  claim if succeeds {
    result.all(step => step.outputs.all(path => output_paths.is_valid(path)))
  }

  steps = json.decode_strict<List<Step>>(source) catch e { fail Problem.malformed(e) }
  for step in steps {
    for path in step.outputs {
      if not output_paths.is_valid(path) { fail Problem.invalid_path(path) }
    }
  }

  if path_used_as_folder(steps) is some(path) { fail Problem.file_and_folder(path) }
  steps
}

// Finds a declared file that another path needs as a folder, since no tree can hold both.
fn path_used_as_folder(steps: [Step]) -> Text? {
  paths = Set.of(steps.flat_map(step => step.outputs))
  for path in paths {
    for folder in output_paths.folders_above(path) {
      if paths.has(folder) { return folder }
    }
  }

  none
}

// The output folder, and the folder inside it where each step writes its files.
import io
import ./output_paths { staging_name }

// It has to be closed, which removes whatever is still staged.
pub unique type Staging {
  out: io.Folder,
  real_path: Text,  // the output folder's absolute path
} must finish

// Creates the output folder if it's missing, and clears what a killed run left staged there.
pub fn Staging.open(path: Path) -> Staging {
  out = io.Folder.open_or_create(path)
  real_path = io.real_path(path)
  remove_staging(out)
  Staging { out, real_path }
}

pub fn Staging.close(take self) {
  Staging { out, .. } = take self
  remove_staging(out)
}

// Makes a step's folder, and the folders in it that its outputs need. Returns its absolute path,
// which is the same on each run, in case the step writes it into a file.
pub fn Staging.prepare(self, step: Size, outputs: [Text]) -> Text {
  @out.make_folders(folder_of(step), durable: false)
  for folder in Set.of(outputs.flat_map(path => output_paths.folders_above(path))) {
    @out.make_folders("{folder_of(step)}/{folder}", durable: false)
  }

  "{@real_path}/{folder_of(step)}"
}

fn folder_of(step: Size) -> Text { "{staging_name}/{step}" }

fn remove_staging(out: io.Folder) { out.remove_tree(staging_name, durable: false) }

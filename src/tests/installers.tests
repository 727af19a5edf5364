// Generated steps that install into shared folders, and generated releases, for other tests to use.
import server/scenarios { CommandResult, run_command }
import ../main { Seconds, step, write_steps }
import ../output_paths
import ../steps { Step }

// What generated installers may declare. No file among these is above another, so no list is
// refused.
pub table Declared | path: Str {
  top              | "u/"
  inner            | "u/x/"
  deep_file        | "u/x/f"
  file             | "u/g"
}

// What they may leave in a declared folder, as a file or a link unless it ends in a slash.
pub table Thing | path: Str {
  x             | "u/x"
  x_folder      | "u/x/"
  x_dot         | "u/x.1"
  f             | "u/x/f"
  below_f       | "u/x/f/e"
  g             | "u/g"
  g_folder      | "u/g/"
  below_g       | "u/g/h"
}

pub table FolderMode | bits: Int {
  private            | 0o700
  shared_by_group    | 0o775
  read_only          | 0o555
}

pub data Installer {
  declares: List<Declared>,
  leaves: List<Thing>,
  makes_links: Bool,
  mode: FolderMode,
  takes: Seconds,
  is_broken: Bool,
}

pub type Installers = List<Installer> where it.size <= 4

pub fn is_inside(path: Str, folder: Str) -> Bool {
  folder.ends_with("/") and path.starts_with(folder)
}

// Whether one is a file where the other is a folder, or needs one.
pub fn clash(one: Str, other: Str) -> Bool {
  one.starts_with("{other}/") or other.starts_with("{one}/")
}

pub fn Installer.is_in_own_folder(self, path: Str) -> Bool {
  @declares.any(declared => is_inside(path, declared.path))
}

pub fn Installer.outputs(self) -> List<Text> {
  var paths = @declares.map(declared => "{declared.path}")
  for thing in @leaves {
    if @is_in_own_folder(thing.path) and not paths.any(path => clash(path, thing.path)) {
      paths.push(thing.path)
    }
  }

  folders = paths.flat_map(path => output_paths.folders_above(path)).map(name => "{name}/")
  Set.of(paths + folders.filter(folder => @is_in_own_folder(folder))).keys().sorted()
}

// Its position is its name, the contents of its files, the target of its links and its folders'
// time.
fn Installer.as_step(self, position: Int) -> Step {
  var commands = List<Text>()
  for path in @outputs() {
    commands.push(match path.strip_suffix("/") {
      some(folder) => "mkdir {folder}"
      none if @makes_links => "symlink {position} {path}"
      none => "write {path} {position}"
    })
  }

  for folder in @outputs().filter_map(path => "{try path.strip_suffix("/")}") {
    commands.push(
      "touch {folder} {position} {position}; chmod {@mode.bits.to_radix(8, 1)} {folder}"
    )
  }

  commands.push("sleep {@takes}; exit {if @is_broken { 1 } else { 0 }}")
  step("{position}", commands.join("; "), @declares.map(declared => "{declared.path}"))
}

pub fn steps_of(installers: [Installer]) -> List<Step> {
  List.filled_by(installers.size, at => installers[at].as_step(at))
}

// A run that succeeds in an empty folder. It may leave read-only folders and links for the next.
pub data Release {
  leaves: List<Thing>,
  makes_links: Bool,
  mode: FolderMode,
  declares_folders: Bool,  // or else they're only above its files
}

pub fn Release.run(self, options: Str) -> CommandResult {
  Release { leaves, makes_links, mode, declares_folders } = self
  installer = Installer { declares: [:top], leaves, makes_links, mode, takes: 0, is_broken: false }
  Step { run, .. } = installer.as_step(0)
  files = installer.outputs().filter(path => not path.ends_with("/"))
  list = if declares_folders {
    [step("s", run, ["u/"])]
  } else {
    [step("s", "mkdir u; {run}", files)]
  }

  write_steps(list)
  run_command("steps.json {options}")
}

pub fn Release.publish_in(self, out: Str) { expect @run("--out {out} --epoch 500").exit_code == 0 }

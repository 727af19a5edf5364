// Helpers that set up the simulated machine's files, and look at what a run made of them.
import file_details
import io
import system
import unix { Metadata }
import server/scenarios { main_host, read_file, write_file }

// Makes file calls that mustn't fail, and returns their result.
pub fn on_machine<R: Owned>(calls: fn() -> R fails io.Error) -> R {
  main_host().run_function(() => calls() catch e { panic("{e}") })
}

// The same, for calls that set the scene.
pub fn arrange(calls: fn() fails io.Error) { on_machine(calls) }

// Meanwhile no mode shuts anyone out, so a test can look below any folder.
pub fn as_root<R: Owned>(act: fn() -> R) -> R {
  was_root = main_host().edit_disk(disk => replace(edit disk.ignores_modes, true))
  outcome = act()
  main_host().edit_disk(disk => disk.ignores_modes = was_root)
  outcome
}

pub fn ignore_case() { main_host().edit_disk(disk => disk.ignores_case = true) }

// Puts files in the output folder, as an earlier run might have.
pub fn write_old(paths: [Text]) {
  for path in paths { write_file("out/{path}", "old") }
}

// Makes a folder that can't be listed or emptied, whatever its mode.
pub fn pin(folder: Str) {
  write_file("{folder}/pin", "old")
  main_host().edit_disk(disk => disk.denied.push("{folder}/pin"))
}

pub fn has_staging() -> Bool {
  main_host().edit_disk(disk => disk.is_folder("out/.emit-staging"))
}

// Every file in the output folder, as in "a=text b/c=text".
pub fn tree() -> Text {
  files = main_host().edit_disk(disk => disk.files.filter_map((path, contents) => {
    "{try path.strip_prefix("out/")}={contents.utf8_lossy()}"
  }))

  files.sorted().join(" ")
}

// Every path below a folder, in order. A folder's ends in a slash.
pub fn path_list(folder: Path) -> List<Text> {
  as_root(() => on_machine(() => io.walk(folder, _ => true)))
    .map(entry => if entry.stat.kind is :folder { "{entry.name}/" } else { entry.name })
    .sorted()
}

// The same on one line, as in "a b/ b/c".
pub fn paths_in(folder: Path) -> Text { path_list(folder).join(" ") }

// All that an archive of the folder would hold: each path, with its mode, time and contents.
pub fn archive_of(folder: Str) -> List<Text> {
  path_list(system.any_path(folder)).map(path => {
    at = system.any_path("{folder}/{path.trim_suffix("/")}")
    found = metadata_of(at) else panic("it was just listed")
    contents = target_of(at).map(target => "-> {target}") else read_file("{folder}/{path}") else ""
    "{path} {found.mode.to_radix(8, 1)} {found.modified.seconds} {contents}"
  })
}

pub fn metadata_of(path: Path) -> Metadata? {
  on_machine(() => file_details.metadata(path, follow: false))
}

pub fn mode_of(path: Path) -> Int? { metadata_of(path)?.mode }

// The modification and access times, in seconds.
pub fn times_of(path: Path) -> (Int, Int)? {
  metadata_of(path).map(file => (file.modified.seconds, file.accessed.seconds))
}

pub fn target_of(path: Path) -> Text? {
  if metadata_of(path)?.kind != :link { return none }
  on_machine(() => file_details.link_target(path)).utf8_lossy()
}

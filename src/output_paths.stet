// The paths that a step may declare, relative to the output folder.
import system

// Files are staged inside the output folder, so that a rename can publish them.
pub const staging_name = ".emit-staging"

// The staging folder, or a path below it. An open folder refuses any path that has a `..`.
pub spec fn is_in_staging(path: Str) -> Bool {
  path == staging_name or path.starts_with("{staging_name}/")
}

pub fn is_folder(path: Str) -> Bool { path.ends_with("/") }

// The path as the file calls take it.
pub fn without_slash(path: Str) -> Str { path.strip_suffix("/") else path }

// Whether the path names a file or a folder below the output folder. Each has just one valid
// spelling, so comparing two paths as text tells whether they're the same.
pub fn is_valid(path: Str) -> Bool {
  without_slash(path).split('/').all(name => name is not "" | "." | "..")
    and not path.has(0)
    and not path.cut('/').0.equals_no_case_ascii(staging_name)
    // The file calls read a few private-use characters as escapes for other bytes.
    and system.decode_file_name(path) == path
}

pub spec fn is_above(folder: Str, path: Str) -> Bool {
  folder.size < path.size and path.starts_with(folder) and path[folder.size] == '/'
}

// The folders above a path, outermost first. For a/b/c, they're a and a/b, as they are for a/b/.
pub fn folders_above(path: Str) -> List<Text> {
  claim every folder in result { is_above(folder, path) }
  claim every folder: Text {
    if is_above(folder, path) { result.has(folder) }
  }

  var folders = List<Text>()
  for at, byte in path.bytes {
    if byte == '/' { folders.push(path[..at]) }
  }

  folders
}

// Whether the path is one of these folders, or is below one. They're given without their slashes.
pub fn is_within(path: Str, folders: Set<Text>) -> Bool {
  claim result == any folder in folders { is_above(folder, path) }

  not folders.is_empty() and folders_above(path).any(folder => folders.has(folder))
}

test "a path stays inside the output folder, and has one spelling" {
  expect is_valid(each("a", "a/b.txt", ".hidden", "a..b", "é ü", "a/.emit-staging"))
  expect not is_valid(each("", "/a", "a//b", "./a", "a/../b", "..", "a\0b", "\u{10FE80}"))
}

test "a folder's path ends in one slash, and is otherwise like a file's" {
  expect is_valid(each("a/", "a/b/"))
  expect not is_valid(each("/", "./", "a//", "../", "a/./", ".emit-staging/"))
}

test "a path can't be in the staging folder" {
  expect not is_valid(each(".emit-staging", ".emit-staging/0/a", ".EMIT-STAGING/a"))
}

expect folders_above("a/b/c") == ["a", "a/b"]
expect folders_above("a").is_empty()

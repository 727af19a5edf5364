// Removes things from the output folder for --prune, and keeps track of what's gone and what isn't.
import io
import ./folder_modes { Opened }
import ./turns { is_interrupted }

pub type Removals {
  pub readonly removed: List<Text> = [],               // a folder's path ends in a slash
  pub readonly failures: Map<Text, io.Error> = Map(),  // the first at each name
}

pub fn Removals.new() -> Removals { Removals {} }

spec fn is_path_of(path: Str, name: Str) -> Bool { path == name or path == "{name}/" }

// The later list has all that the earlier one has, and just what's been removed since.
pub spec fn adds_removals(earlier: [Text], later: [Text]) -> Bool {
  (every path in earlier { later.has(path) })
    and (every io.Folder.remove(_, name, _) returned _ {
      any path in later { is_path_of(path, name) }
    })
    and every path in later {
      earlier.has(path) or any io.Folder.remove(_, name, _) returned _ { is_path_of(path, name) }
    }
}

// Goes on past what it can't remove, and stops at an interrupt. Returns false if any is left.
pub fn Removals.remove_all(
  edit self,
  out: io.Folder,
  listing: [io.Entry],
  edit opened: Opened,
) -> Bool {
  claim before io.Folder.remove(_, name, _) {
    any found in listing { found.name == name }
  }

  claim adds_removals(old @removed, @removed)
  claim if result {
    every found in listing { io.Folder.remove(_, found.name) returned _ }
  }

  var is_gone = true

  // What's in a folder is listed after it, and has to go first.
  for found in reverse listing {
    if is_interrupted() { return false }

    name = found.name
    out.remove(name, durable: false) catch e {
      @note_failure(name, e)
      is_gone = false
      continue
    }

    @removed.push(if found.stat.kind is :folder { "{name}/" } else { name })
    opened.forget(name)
    @failures.swap_remove(name)  // An empty folder can go, even if it couldn't be listed.
  }

  is_gone
}

pub fn Removals.note_failure(edit self, name: Str, cause: io.Error) {
  if not @failures.has(name) { @failures[name] = cause }
}

pub fn Removals.log_failures(self) {
  for name in @failures.keys().sorted() {
    cause = @failures[name]
    if cause.reason is not :canceled { Log.line("emit: can't prune {cause}") }
  }
}

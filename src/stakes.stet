// Finds the paths that can't be published from any step, because an earlier step is in their way.
import ./output_paths { folders_above }
import ./plan
import ./steps { Step }

// Each map gives the position of the first such step. Folders are there without their slashes.
pub type Stakes {
  owners: Map<Text, Size>,        // that has this very path
  folder_users: Map<Text, Size>,  // that has or needs a folder here
  abandoned: Map<Text, Size>,     // that declared this folder, and failed
}

pub fn Stakes.new(steps: [Step], has_failed: [Bool]) -> Stakes {
  require has_failed.size == steps.size

  var folder_users = Map<Text, Size>(), abandoned = Map<Text, Size>()
  for position, step in steps {
    for path in step.outputs {
      for folder in folders_above(path) {
        if not folder_users.has(folder) { folder_users[folder] = position }
      }
    }

    if not has_failed[position] { continue }
    for folder in step.folders() {
      if not abandoned.has(folder) { abandoned[folder] = position }
    }
  }

  Stakes { owners: plan.owners_of(steps), folder_users, abandoned }
}

// Returns the first step that's in the way of this output.
pub fn Stakes.blocker(self, path: Str) -> Size? {
  owner = @owners[path]

  // It's a file or a link, where an earlier step has or needs a folder.
  var first = if_before(@folder_users.get(path), owner)
  for folder in folders_above(path) {
    // It needs a folder, where a step has a file or a link before any needs that.
    first = earlier(first, if_before(@owners.get(folder), @folder_users[folder]))

    // An earlier step that failed might have written it.
    first = earlier(first, if_before(@abandoned.get(folder), owner))
  }

  first
}

fn if_before(step: Size?, limit: Size) -> Size? {
  if step is some(position) and position < limit { position } else { none }
}

fn earlier(one: Size?, other: Size?) -> Size? {
  if one is some(limit) { if_before(other, limit) else limit } else { other }
}

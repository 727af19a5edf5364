// Finds the paths that can't be published from any step, because an earlier step is in their way.
import ./output_paths { folders_above, is_above }
import ./plan
import ./runner { Ending }
import ./steps { Step }

spec fn needs_folder(step: Step, folder: Str) -> Bool {
  any path in step.outputs { is_above(folder, path) }
}

spec fn is_free_after(steps: [Step], step: Int, path: Str) -> Bool {
  every earlier in 0..steps.size { earlier > step or not steps[earlier].outputs.has(path) }
}

// This step is the first with a file or a link here, and no step so far needs a folder.
spec fn keeps_file(steps: [Step], step: Int, file: Str) -> Bool {
  plan.is_first_to_declare(steps, step, file)
    and every earlier in 0..steps.size { earlier > step or not needs_folder(steps[earlier], file) }
}

spec fn has_abandoned(steps: [Step], endings: [Ending], step: Int, folder: Str) -> Bool {
  0 <= step < steps.size
    and step < endings.size
    and endings[step] is :failed
    and steps[step].outputs.has("{folder}/")
}

// A step is in a path's way if it has a file above it. So is one that comes before all that have
// the path, if it needs a folder there, or declared a folder above it and failed.
pub spec fn is_in_the_way(steps: [Step], endings: [Ending], step: Int, path: Str) -> Bool {
  0 <= step < steps.size
    and ((is_free_after(steps, step, path) and needs_folder(steps[step], path)) or any above: Text {
      is_above(above, path)
        and (keeps_file(steps, step, above)
          or (is_free_after(steps, step, path) and has_abandoned(steps, endings, step, above)))
    })
}

// Returns each such path, with the first step that's in its way.
pub fn blockers_of(steps: [Step], endings: [Ending]) -> Map<Text, Size> {
  require endings.size == steps.size

  claim every path, step in result { is_in_the_way(steps, endings, step, path) }
  claim every step in steps {
    every path in step.outputs {
      every other in 0..steps.size {
        if is_in_the_way(steps, endings, other, path) { result.has(path) and result[path] <= other }
      }
    }
  }

  // So nothing is published below a link or a file that another step has.
  claim every one in 0..steps.size {
    every file in steps[one].outputs {
      every step in steps {
        every path in step.outputs {
          if is_above(file, path)
              and plan.is_first_to_declare(steps, one, file)
              and not needs_folder(steps[one], file) {
            result.has(file) or result.has(path)
          }
        }
      }
    }
  }

  stakes = Stakes {
    owners: plan.owners_of(steps),
    folder_users: folder_users_of(steps),
    abandoned: abandoned_by(steps, endings),
  }

  prove every path, _ in stakes.owners {
    every step: Size {
      if stakes.blocks(step, path) { is_in_the_way(steps, endings, step, path) }
    }
  } by {
    blocks_only_if_in_the_way(stakes, steps, endings, step, path)
  }

  var blockers = Map<Text, Size>()
  for path, _ in stakes.owners {
    invariant every done, _ in stakes.owners {
      _rest.has(done) or every other in 0..steps.size {
        if is_in_the_way(steps, endings, other, done) {
          blockers.has(done) and blockers[done] <= other
        }
      }
    }

    proof blocks_if_any_in_the_way(stakes, steps, endings, path)
    if stakes.blocker(path) is some(step) { blockers[path] = step }
  }

  blockers
}

// Each map gives the position of the first such step. Folders are there without their slashes.
type Stakes {
  owners: Map<Text, Size>,        // that has this very path
  folder_users: Map<Text, Size>,  // that has or needs a folder here
  abandoned: Map<Text, Size>,     // that declared this folder, and failed
}

spec fn Stakes.describes(self, steps: [Step], endings: [Ending]) -> Bool {
  (every path, step in @owners { plan.is_first_to_declare(steps, step, path) })
    and (every step in steps {
      every path in step.outputs { @owners.has(path) }
    })
    and (every folder, step in @folder_users {
      step < steps.size and needs_folder(steps[step], folder)
    })
    and (every step in 0..steps.size {
      every folder: Text {
        if needs_folder(steps[step], folder) {
          @folder_users.has(folder) and @folder_users[folder] <= step
        }
      }
    })
    and (every folder, step in @abandoned { has_abandoned(steps, endings, step, folder) })
    and every step: Size, folder: Text {
      if has_abandoned(steps, endings, step, folder) {
        @abandoned.has(folder) and @abandoned[folder] <= step
      }
    }
}

proof fn blocks_only_if_in_the_way(
  stakes: Stakes,
  steps: [Step],
  endings: [Ending],
  step: Int,
  path: Str,
) {
  require stakes.describes(steps, endings)
  claim if stakes.blocks(step, path) { is_in_the_way(steps, endings, step, path) }
}

proof fn blocks_if_any_in_the_way(stakes: Stakes, steps: [Step], endings: [Ending], path: Str) {
  require stakes.describes(steps, endings) and stakes.owners.has(path)
  claim every other in 0..steps.size {
    if is_in_the_way(steps, endings, other, path) {
      any step: Size { step <= other and stakes.blocks(step, path) }
    }
  }
}

fn folder_users_of(steps: [Step]) -> Map<Text, Size> {
  claim every folder, step in result { step < steps.size and needs_folder(steps[step], folder) }
  claim every step in 0..steps.size {
    every folder: Text {
      if needs_folder(steps[step], folder) { result.has(folder) and result[folder] <= step }
    }
  }

  var users = Map<Text, Size>()
  for position, step in steps {
    for path in step.outputs {
      for folder in folders_above(path) {
        if not users.has(folder) { users[folder] = position }
      }
    }
  }

  users
}

fn abandoned_by(steps: [Step], endings: [Ending]) -> Map<Text, Size> {
  require endings.size == steps.size

  claim every folder, step in result { has_abandoned(steps, endings, step, folder) }
  claim every step: Size, folder: Text {
    if has_abandoned(steps, endings, step, folder) { result.has(folder) and result[folder] <= step }
  }

  var abandoned = Map<Text, Size>()
  for position, step in steps {
    invariant every folder, first in abandoned {
      first < position and has_abandoned(steps, endings, first, folder)
    }

    invariant every earlier in 0..position {
      every folder: Text {
        if has_abandoned(steps, endings, earlier, folder) {
          abandoned.has(folder) and abandoned[folder] <= earlier
        }
      }
    }

    if endings[position] is not :failed { continue }
    for folder in step.folders() {
      if not abandoned.has(folder) { abandoned[folder] = position }
    }
  }

  abandoned
}

spec fn Stakes.blocks(self, step: Int, path: Str) -> Bool {
  @blocks_file(step, path)
    or any folder: Text { is_above(folder, path) and @blocks_at(step, path, folder) }
}

spec fn Stakes.blocks_file(self, step: Int, path: Str) -> Bool {
  @folder_users.get(path) == step and is_before(step, @owners.get(path))
}

spec fn Stakes.blocks_at(self, step: Int, path: Str, folder: Str) -> Bool {
  (@owners.get(folder) == step and is_before(step, @folder_users.get(folder)))
    or (@abandoned.get(folder) == step and is_before(step, @owners.get(path)))
}

spec fn is_before(step: Int, other: Size?) -> Bool { other is some(later) and step < later }

// Returns the first step that's in the way of this output.
fn Stakes.blocker(self, path: Str) -> Size? {
  claim if result is some(step) { @blocks(step, path) }
  claim every step: Size {
    if @blocks(step, path) { result is some(first) and first <= step }
  }

  owner = @owners[path]

  // It's a file or a link, where an earlier step has or needs a folder.
  var first = if_before(@folder_users.get(path), owner)
  above = folders_above(path)
  for at, folder in above {
    invariant every step: Size {
      if @blocks_file(step, path) or above[..at].any(done => @blocks_at(step, path, done)) {
        first is some(found) and found <= step
      }
    }

    // It needs a folder, where a step has a file or a link before any needs that.
    first = earliest(first, if_before(@owners.get(folder), @folder_users[folder]))

    // An earlier step that failed might have written it.
    first = earliest(first, if_before(@abandoned.get(folder), owner))
  }

  first
}

fn if_before(step: Size?, limit: Size) -> Size? {
  if step is some(position) and position < limit { position } else { none }
}

fn earliest(one: Size?, other: Size?) -> Size? {
  if one is some(limit) { if_before(other, limit) else limit } else { other }
}

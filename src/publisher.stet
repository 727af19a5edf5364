// Publishes or discards what the steps staged, once they've all ended.
import tasks
import ./plan { Output }
import ./report { Entry, Reason }
import ./runner { Ending }
import ./staging { Identity, Staged, Staging }
import ./steps { Step }

spec fn is_sealed(file: Staged) -> Bool {
  any Staged.seal(sealed) returned _ { sealed.path == file.path and sealed.step == file.step }
}

spec fn has_succeeded(endings: [Ending], step: Size) -> Bool {
  step < endings.size and endings[step] is :succeeded
}

spec fn is_in_order(files: [Staged]) -> Bool {
  every later in 0..files.size {
    every earlier in 0..later { files[earlier].path < files[later].path }
  }
}

// If the task is canceled, all that hasn't been published yet is discarded.
pub fn publish_all(steps: [Step], endings: [Ending], staging: Staging) -> List<Entry> {
  require endings.size == steps.size

  // Files are published in order, and no path twice.
  claim before Staged.publish(file) {
    every Staged.publish(earlier) returned _ { earlier.path < file.path }
  }

  // If several steps declare a path, only the first one's file can be published there.
  claim before Staged.publish(file) { plan.is_first_to_declare(steps, file.step, file.path) }

  // A failed or cancelled step has nothing published, and a file's times are clamped first.
  claim before Staged.publish(file) { has_succeeded(endings, file.step) }
  claim before Staged.publish(file) { is_sealed(file) }
  claim before Staged.publish(_) { Staging.sync returned _ }

  outputs = plan.outputs_of(steps)
  var entries = discard_extras(steps, outputs, staging)
  var sealed = List<Staged>()
  for at, output in outputs {
    // The sealed files are a selection from the plan, so they keep its order.
    invariant is_in_order(sealed)
    invariant every i in 0..sealed.size {
      every next in at..outputs.size { sealed[i].path < outputs[next].path }
    }

    invariant every i in 0..sealed.size {
      plan.is_first_to_declare(steps, sealed[i].step, sealed[i].path)
    }

    invariant every i in 0..sealed.size { is_sealed(sealed[i]) }

    var file = Staged.new(output.path, output.step)
    if try_to_seal(edit file, endings[output.step], staging) is some(reason) {
      entries.push(file.discard(reason))
    } else {
      sealed.push(file)
    }
  }

  entries + publish_in_order(sealed, staging)
}

// Returns why the file can't be published, or none if it has been sealed.
fn try_to_seal(edit file: Staged, ending: Ending, staging: Staging) -> Reason? {
  match ending {
    :failed => return :step_failed
    :cancelled => return :interrupted
    :succeeded => if not tasks.yield_now() { return :interrupted }
  }

  file.seal(staging) catch e { return :cant_publish("{e}") }
  none
}

fn publish_in_order(take files: List<Staged>, staging: Staging) -> List<Entry> {
  proved require is_in_order(files)

  claim before Staged.publish(file) {
    every Staged.publish(earlier) returned _ { earlier.path < file.path }
  }

  claim before Staged.publish(file) {
    any i in 0..(old files).size {
      (old files)[i].path == file.path and (old files)[i].step == file.step
    }
  }

  claim before Staged.publish(_) { Staging.sync returned _ }

  var entries = List<Entry>()
  staging.sync(files) catch e {
    for file in take files { entries.push(file.discard(:cant_publish("{e}"))) }
    return entries
  }

  var published = Set<Identity>()
  for at, file in take files {
    invariant every Staged.publish(earlier) returned _ {
      every next in at..(old files).size { earlier.path < (old files)[next].path }
    }

    entries.push(
      if tasks.yield_now() {
        file.publish(staging, edit published)
      } else {
        file.discard(:interrupted)
      }
    )
  }

  entries
}

// Discards the files that aren't in the plan: those that an earlier step owns, and those that
// weren't declared.
fn discard_extras(steps: [Step], outputs: [Output], staging: Staging) -> List<Entry> {
  owners = Map.of(outputs, output => (output.path, output.step))
  var entries = List<Entry>()
  for position, step in steps {
    declared = Set.of(step.outputs)
    for path in declared {
      owner = owners[path]
      if owner != position {
        entries.push(Staged.new(path, position).discard(:owned_by(owner)))
      }
    }

    // The listing is only for the report. Closing the staging folder removes these files anyway.
    found = staging.collect(position) catch e {
      Log.line("emit: can't list the undeclared files of step {step.name}: {e}")
      continue
    }

    for path in found.map(entry => entry.name) {
      if not declared.has(path) {
        entries.push(Staged.new(path, position).discard(:not_declared))
      }
    }
  }

  entries
}

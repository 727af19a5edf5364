// Publishes or discards what the steps staged, once they've all ended.
import tasks
import ./plan { Output }
import ./report { Entry, Reason }
import ./runner { Ending }
import ./staging { Identity, Staged, Staging }
import ./steps { Step }

// If the task is canceled, all that hasn't been published yet is discarded.
pub fn publish_all(steps: [Step], endings: [Ending], staging: Staging) -> List<Entry> {
  require endings.size == steps.size

  outputs = plan.outputs_of(steps)
  var entries = discard_extras(steps, outputs, staging)
  var sealed = List<Staged>()
  for output in outputs {
    file = Staged.new(output.path, output.step)
    if try_to_seal(file, endings[output.step], staging) is some(reason) {
      entries.push(file.discard(reason))
    } else {
      sealed.push(file)
    }
  }

  entries + publish_in_order(sealed, staging)
}

// Returns why the file can't be published, or none if it has been sealed.
fn try_to_seal(file: Staged, ending: Ending, staging: Staging) -> Reason? {
  match ending {
    :failed => return :step_failed
    :cancelled => return :interrupted
    :succeeded => if not tasks.yield_now() { return :interrupted }
  }

  file.seal(staging) catch e { return :cant_publish("{e}") }
  none
}

fn publish_in_order(take files: List<Staged>, staging: Staging) -> List<Entry> {
  var entries = List<Entry>()
  staging.sync(files) catch e {
    for file in take files { entries.push(file.discard(:cant_publish("{e}"))) }
    return entries
  }

  var published = Set<Identity>()
  for file in take files {
    entries.push(
      if tasks.yield_now() {
        file.publish(staging, edit published)
      } else {
        file.discard(:interrupted)
      }
    )
  }

  entries
}

// Discards the files that aren't in the plan: those that an earlier step owns, and those that
// weren't declared.
fn discard_extras(steps: [Step], outputs: [Output], staging: Staging) -> List<Entry> {
  owners = Map.of(outputs, output => (output.path, output.step))
  var entries = List<Entry>()
  for position, step in steps {
    declared = Set.of(step.outputs)
    for path in declared {
      owner = owners[path]
      if owner != position {
        entries.push(Staged.new(path, position).discard(:owned_by(owner)))
      }
    }

    // The listing is only for the report. Closing the staging folder removes these files anyway.
    found = staging.collect(position) catch e {
      Log.line("emit: can't list the undeclared files of step {step.name}: {e}")
      continue
    }

    for path in found.map(entry => entry.name) {
      if not declared.has(path) {
        entries.push(Staged.new(path, position).discard(:not_declared))
      }
    }
  }

  entries
}

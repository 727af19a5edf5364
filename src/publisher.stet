// Publishes or discards what the steps staged, once they've all ended.
import tasks
import ./plan { Output }
import ./report { Entry }
import ./runner { Ending }
import ./staging { Staged, Staging }
import ./steps { Step }

// If the task is canceled, all that hasn't been published yet is discarded.
pub fn publish_all(steps: [Step], endings: [Ending], staging: Staging) -> List<Entry> {
  require endings.size == steps.size

  outputs = plan.outputs_of(steps)
  var entries = tasks.uncanceled(forever, () => discard_extras(steps, outputs, staging))
  for output in outputs {
    file = Staged.new(output.path, output.step)
    match endings[output.step] {
      :succeeded if tasks.yield_now() => entries.push(file.publish(staging))
      :succeeded | :cancelled => entries.push(file.discard(:interrupted))
      :failed => entries.push(file.discard(:step_failed))
    }
  }

  entries
}

// Discards the files that aren't in the plan: those that an earlier step owns, and those that
// weren't declared.
fn discard_extras(steps: [Step], outputs: [Output], staging: Staging) -> List<Entry> {
  owners = Map.of(outputs, output => (output.path, output.step))
  var entries = List<Entry>()
  for position, step in steps {
    declared = Set.of(step.outputs)
    for path in declared {
      owner = owners[path]
      if owner != position {
        entries.push(Staged.new(path, position).discard(:owned_by(owner)))
      }
    }

    // The listing is only for the report. Closing the staging folder removes these files anyway.
    found = staging.files_of(position) catch e {
      Log.line("emit: can't list the undeclared files of step {step.name}: {e}")
      continue
    }

    for path in found {
      if not declared.has(path) {
        entries.push(Staged.new(path, position).discard(:not_declared))
      }
    }
  }

  entries
}

// Publishes or discards what the steps staged, once they've all ended.
import ./plan
import ./report { Entry }
import ./runner { Ending }
import ./staging { Staged, Staging }
import ./steps { Step }

pub fn publish_all(steps: [Step], endings: [Ending], staging: Staging) -> List<Entry> {
  require endings.size == steps.size

  var entries = List<Entry>()
  for output in plan.outputs_of(steps) {
    file = Staged.new(output.path, output.step)
    match endings[output.step] {
      :succeeded => entries.push(file.publish(staging))
      :failed => entries.push(file.discard(:step_failed))
    }
  }

  entries
}

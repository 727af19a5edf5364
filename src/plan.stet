// Decides what to publish and in what order, from the list of steps alone. Nothing here can depend
// on how the steps were timed.
import ./steps { Step }

pub data Output {
  path: Text,
  step: Size,  // the position of the step whose file is published there
}

// Text is compared byte by byte. The order is strict, so no path is there twice.
pub spec fn is_in_canonical_order(outputs: [Output]) -> Bool {
  every later in 0..outputs.size {
    every earlier in 0..later { outputs[earlier].path < outputs[later].path }
  }
}

pub spec fn is_first_to_declare(steps: [Step], step: Int, path: Str) -> Bool {
  0 <= step < steps.size
    and steps[step].outputs.has(path)
    and every earlier in 0..step { not steps[earlier].outputs.has(path) }
}

pub spec fn times_planned(outputs: [Output], step: Int, path: Str) -> Int {
  outputs.count(output => output.step == step and output.path == path)
}

// Returns each declared path once, in the order that it's to be published.
pub fn outputs_of(steps: [Step]) -> List<Output> {
  claim is_in_canonical_order(result)
  claim every output in result { is_first_to_declare(steps, output.step, output.path) }
  claim every step in steps {
    every path in step.outputs {
      any output in result { output.path == path }
    }
  }

  claim every position, step in steps {
    every path in step.outputs {
      times_planned(result, position, path)
        == if is_first_to_declare(steps, position, path) { 1 } else { 0 }
    }
  }

  owners = owners_of(steps)
  outputs = owners.keys().sorted().map(path => Output { path, step: owners[path] })
  prove is_in_canonical_order(outputs)
  prove every position, step in steps {
    every path in step.outputs { times_planned(outputs, position, path) <= 1 }
  } by {
    planned_at_most_once(outputs, position, path)
  }

  outputs
}

proof fn planned_at_most_once(outputs: [Output], step: Int, path: Str) {
  require is_in_canonical_order(outputs)
  claim times_planned(outputs, step, path) <= 1
}

pub fn owners_of(steps: [Step]) -> Map<Text, Size> {
  claim every path, step in result { is_first_to_declare(steps, step, path) }
  claim every step in steps {
    every path in step.outputs { result.has(path) }
  }

  var owners = Map<Text, Size>()
  for position, step in steps {
    invariant every path, owner in owners { is_first_to_declare(steps, owner, path) }

    for path in step.outputs {
      if not owners.has(path) { owners[path] = position }
    }
  }

  owners
}

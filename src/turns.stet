// Tasks share one thread, so a long loop has to give the others, and a signal, their turn.
import tasks

// Whether a signal has canceled this task. It also gives the signal a chance to arrive.
pub fn is_interrupted() -> Bool { not tasks.yield_now() }

// For each long loop that runs while the steps' output is being read. Reading a file does this by
// itself, between its chunks.
pub fn take_turns() {
  if not tasks.is_canceled() { _ = tasks.yield_now() }
}

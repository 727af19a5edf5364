// Whether a run has gone wrong. Making room, pruning and the exit code all go by this.
import ./report { Entry }
import ./runner { Ending }

pub type Outcome =
  | whole        // every step succeeded, and no output is missing
  | interrupted  // only an interrupt has kept it from being whole
  | failed       // a step failed, or an output was lost for some other cause

// The outcome so far, if `entries` doesn't have every output yet.
pub fn Outcome.of_run(endings: [Ending], entries: [Entry]) -> Outcome {
  claim (result is :whole)
    == ((every ending in endings { ending is :succeeded(_) })
      and not entries.any(entry => entry.is_missing()))

  var outcome = Outcome.whole
  for ending in endings { outcome = worse_of(outcome, of_step(ending)) }

  for entry in entries { outcome = outcome.after(entry) }

  outcome
}

// The outcome once this has become of one more output.
pub fn Outcome.after(self, entry: Entry) -> Outcome { worse_of(self, of_output(entry)) }

table of_step(ending: Ending) -> Outcome {
  :succeeded(_) => :whole
  :cancelled    => :interrupted
  :failed       => :failed
}

fn of_output(entry: Entry) -> Outcome {
  if not entry.is_missing() { return :whole }
  if entry.fate is :discarded(:interrupted) { :interrupted } else { :failed }
}

fn worse_of(one: Outcome, other: Outcome) -> Outcome {
  if one is :whole or other is :failed { other } else { one }
}

test "a failure outranks an interrupt, whichever comes first" {
  lost = Entry { path: "a", step: 0, fate: :discarded(:cant_publish("no")) }
  stopped = Entry { ..lost, fate: :discarded(:interrupted) }
  spare = Entry { ..lost, fate: :discarded(:not_declared) }
  expect Outcome.of_run([:succeeded(Map())], [spare]) == :whole
  expect Outcome.of_run([:cancelled], [spare]) == :interrupted
  expect Outcome.of_run([:succeeded(Map())], [stopped, spare]) == :interrupted
  expect Outcome.of_run([:failed, :cancelled], [stopped]) == :failed
  expect Outcome.of_run([:cancelled], [lost, stopped]) == :failed
}

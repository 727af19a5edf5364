// What became of each staged file, and what was pruned.
import json
import printf
import ./steps { Step }

pub type Reason =
  | step_failed
  | interrupted
  | cant_publish(Text)
  | not_declared
  | owned_by(Size)    // the position of an earlier step that declares the same path
  | blocked_by(Size)  // that of one that's in the path's way, so that nothing is published there

pub type Fate =
  | published
  | merged  // a folder that was published from an earlier step
  | discarded(Reason)

pub data Entry {
  path: Text,
  step: Size,  // the position of the step that staged it
  fate: Fate,
}

// How many of the entries are about this step's file at this path.
pub spec fn entries_for(entries: [Entry], step: Int, path: Str) -> Int {
  entries.count(entry => entry.step == step and entry.path == path)
}

// Whether the tree lacks a file that it should have had.
pub fn Entry.is_missing(self) -> Bool {
  match @fate {
    :published | :merged | :discarded(:not_declared | :owned_by(_)) => false
    :discarded(:step_failed | :interrupted | :cant_publish(_) | :blocked_by(_)) => true
  }
}

type Line = staged(Entry) | removed(Text)

// Returns a line for each entry and each removed path, sorted by path and then by step. A removal
// comes after every step.
pub fn text_of(entries: [Entry], removed: [Text], steps: [Step]) -> Text {
  // None is left out or repeated, and nothing else is there.
  claim result == in_report_order(entries, removed).flat_map(line => line.text(steps).bytes)

  sorted = in_report_order(entries, removed)
  var text = ""
  for line in sorted { text.add(line.text(steps)) }

  text
}

fn in_report_order(entries: [Entry], removed: [Text]) -> List<Line> {
  claim is_permutation(
    result,
    entries.map(entry => Line.staged(entry)) + removed.map(path => Line.removed(path)),
  )

  var lines = entries.map(entry => Line.staged(entry)) + removed.map(path => Line.removed(path))
  lines.sort_by(line => match line {
    :staged(entry) => (entry.path[..], Int(entry.step))
    :removed(path) => (path[..], Int.max_value())
  })

  lines
}

fn Line.text(self, steps: [Step]) -> Text {
  claim if self is :staged(entry) { result == line_of(entry, steps) }
  claim if self is :removed(path) { result == "removed {as_word(path)}\n" }

  match self {
    :staged(entry) => line_of(entry, steps)
    :removed(path) => "removed {as_word(path)}\n"
  }
}

spec fn is_one_line(text: [u8]) -> Bool {
  every byte in text { byte != '\n' }
}

fn line_of(entry: Entry, steps: [Step]) -> Text {
  claim result.starts_with(match entry.fate {
    :published => "published "
    :merged => "merged "
    :discarded(_) => "discarded "
  })

  // No name or cause can make it two lines.
  claim result.ends_with("\n") and is_one_line(result.bytes[..result.size - 1])

  file = "{as_word(entry.path)} from {as_word(steps[entry.step].name)}"
  match entry.fate {
    :published => "published {file}\n"
    :merged => "merged {file}\n"
    :discarded(reason) => "discarded {file}: {explain(reason, steps)}\n"
  }
}

fn explain(reason: Reason, steps: [Step]) -> Text {
  claim is_one_line(result)

  match reason {
    :step_failed => "the step failed"
    :interrupted => "the run was interrupted"
    :cant_publish(cause) => printf.replace_control_chars(cause)
    :not_declared => "the step didn't declare it"
    :owned_by(owner) | :blocked_by(owner) => "{as_word(steps[owner].name)} declared it first"
  }
}

// Quotes a name that could pass for several words or lines, or that a terminal would act on.
fn as_word(name: Str) -> Text {
  claim is_one_line(result)

  is_plain = name != "" and name.chars.all(c => c is not ' ' | '"' and not c.is_unsafe_to_print())
  if is_plain { name } else { printf.replace_control_chars(json.quote(name)) }
}

test "a name can't forge a line of the report" {
  expect as_word("docs/é+1.txt") == "docs/é+1.txt"
  expect as_word("a b") == `"a b"` and as_word("a\tb") == `"a\tb"` and as_word("") == `""`
  expect as_word("a\npublished") == `"a\npublished"`
}

test "a cause can't forge a line of the report" {
  entry = Entry { path: "a", step: 0, fate: :discarded(:cant_publish("no\npublished b from s")) }
  expect text_of([entry], [], [Step { name: "s", run: "", outputs: ["a"] }])
    == "discarded a from s: no\u{FFFD}published b from s\n"
}

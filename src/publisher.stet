// Publishes or discards what the steps staged, once they've all ended.
import unix { Metadata }
import ./identity { Identity }
import ./folder_modes { Opened }
import ./outcome { Outcome }
import ./output_folder { OutputFolder }
import ./output_paths { folders_above, is_above, is_folder, is_within, without_slash }
import ./plan { Output }
import ./removals { Removals, adds_removals }
import ./report { Entry, Reason, entries_for }
import ./room { make_room }
import ./runner { Ending }
import ./staged { Staged, sync_files }
import ./staging { Staging }
import ./stakes { is_in_the_way }
import ./step_files
import ./steps { Step }
import ./turns { is_interrupted }

spec fn is_sealed(file: Staged) -> Bool {
  any Staged.seal(sealed) returned _ { sealed.path == file.path and sealed.step == file.step }
}

spec fn has_succeeded(endings: [Ending], step: Size) -> Bool {
  step < endings.size and endings[step] is :succeeded(_)
}

spec fn is_clear(steps: [Step], endings: [Ending], path: Str) -> Bool {
  every step in 0..steps.size { not is_in_the_way(steps, endings, step, path) }
}

spec fn is_in_order(files: [Staged]) -> Bool {
  every later in 0..files.size {
    every earlier in 0..later { files[earlier].path < files[later].path }
  }
}

spec fn files_for(files: [Staged], step: Int, path: Str) -> Int {
  files.count(file => file.step == step and file.path == path)
}

// What the entry says of its file really happened.
spec fn is_true(entry: Entry, steps: [Step], endings: [Ending]) -> Bool {
  entry.step < steps.size and entry.step < endings.size and match entry.fate {
    :published => Staged.publish returned entry
    :merged =>
      is_folder(entry.path) and has_succeeded(endings, entry.step) and is_published(entry.path)
    :discarded(:not_declared) => not steps[entry.step].outputs.has(entry.path)
    :discarded(:owned_by(owner)) => is_duplicate(entry, owner, steps, endings)
    :discarded(:blocked_by(other)) => is_in_the_way(steps, endings, other, entry.path)
    :discarded(:step_failed) => endings[entry.step] is :failed
    :discarded(:interrupted) => endings[entry.step] is :cancelled or is_interrupted returned true
    :discarded(:cant_publish(_)) => failed_to_seal(entry.step, entry.path)
      or sync_files failed _
      or Staged.publish returned entry
      or is_below_refused_folder(entry)
  }
}

// A failed or cancelled step's folder has another cause, so it's never taken to be merged.
spec fn is_duplicate(entry: Entry, owner: Size, steps: [Step], endings: [Ending]) -> Bool {
  owner != entry.step
    and plan.is_first_to_declare(steps, owner, entry.path)
    and (has_succeeded(endings, entry.step) or not is_folder(entry.path))
}

spec fn is_below_refused_folder(entry: Entry) -> Bool {
  any Staged.publish(_) returned folder {
    folder.fate == entry.fate and is_above(without_slash(folder.path), entry.path)
  }
}

pub spec fn is_published(path: Str) -> Bool {
  any Staged.publish(_) returned entry { entry.path == path and entry.fate is :published }
}

pub spec fn is_above_a_sealed_output(name: Str) -> Bool {
  any Staged.seal(file) returned _ { is_above(name, file.path) }
}

spec fn is_still_to_come(path: Str) -> Bool {
  every Staged.publish(earlier) returned _ { earlier.path < path }
}

// It's what was last found in the way of an output that isn't published yet, or is inside that.
pub spec fn is_in_next_outputs_way(name: Str) -> Bool {
  last room.open_way_to(_, path) returned some(obstacle)
    and room.is_part_of(name, obstacle)
    and is_still_to_come(path)
}

spec fn failed_to_seal(step: Size, path: Str) -> Bool {
  any Staged.seal(file) failed _ { file.step == step and file.path == path }
}

// Returns the steps as if each that succeeded had declared all that it left in its folders.
pub fn with_contents(steps: [Step], endings: [Ending]) -> List<Step> {
  require endings.size == steps.size

  claim result.size == steps.size
  claim every at, step in steps {
    every path: Text {
      result[at].outputs.has(path)
        == (step.outputs.has(path) or (endings[at] is :succeeded(left) and left.has(path)))
    }
  }

  List.filled_by(steps.size, at => match endings[at] {
    :succeeded(left) => Step { ..steps[at], outputs: steps[at].outputs + left.keys() }
    :failed | :cancelled => steps[at]
  })
}

// The steps are those that `with_contents` returns. If the task is canceled, all that hasn't been
// published yet is discarded. If it `should_prune`, it makes room for each output, for as long as
// the release can still be whole.
pub fn publish_all(
  steps: [Step],
  endings: [Ending],
  staging: Staging,
  should_prune: Bool,
  edit removals: Removals,
  edit opened: Opened,
) -> List<Entry> {
  require endings.size == steps.size

  // Files are published in order, and no path twice.
  claim before Staged.publish(file) {
    every Staged.publish(earlier) returned _ { earlier.path < file.path }
  }

  // If several steps declare a path, only the first one's file can be published there.
  claim before Staged.publish(file) { plan.is_first_to_declare(steps, file.step, file.path) }

  // Nor is it published if another step is in its way.
  claim before Staged.publish(file) { is_clear(steps, endings, file.path) }

  // A failed or cancelled step has nothing published, and a file's times are clamped first.
  claim before Staged.publish(file) { has_succeeded(endings, file.step) }
  claim before Staged.publish(file) { is_sealed(file) }
  claim before Staged.publish(_) { sync_files returned _ }

  // Each output that a step declares has just one entry.
  claim every position, step in steps {
    every path in step.outputs { entries_for(result, position, path) == 1 }
  }

  // So each is published, unless its entry gives a cause that's true.
  claim every entry in result { is_true(entry, steps, endings) }

  // No file is published without its entry saying so.
  claim every Staged.publish(_) returned entry { result.has(entry) }

  // If no entry says that a file is missing, then none is.
  claim if not result.any(entry => entry.is_missing()) {
    every step in steps {
      every path in step.outputs { is_published(path) }
    }
  }

  // Room is only made on request, if every step succeeded and no output has been found missing.
  claim before make_room(_) {
    should_prune
      and (every ending in endings { ending is :succeeded(_) })
      and (every Staged.publish(_) returned entry { entry.fate is :published })
  }

  claim adds_removals(old removals.removed, removals.removed)
  claim should_prune or (removals.removed == old removals.removed and identical(opened, old opened))

  outputs = plan.outputs_of(steps)
  blockers = stakes.blockers_of(steps, endings)
  folders = steps.map(step => step.folders())
  var entries = discard_extras(steps, endings, outputs, blockers, staging)
  spec extras = entries
  var sealed = List<Staged>()
  for at, output in outputs {
    // The sealed files are a selection from the plan, so they keep its order.
    invariant is_in_order(sealed)
    invariant every i in 0..sealed.size {
      every next in at..outputs.size { sealed[i].path < outputs[next].path }
    }

    invariant every i in 0..sealed.size {
      plan.is_first_to_declare(steps, sealed[i].step, sealed[i].path)
    }

    invariant every i in 0..sealed.size { is_sealed(sealed[i]) }
    invariant every i in 0..sealed.size { is_clear(steps, endings, sealed[i].path) }

    invariant every position, step in steps {
      every path in step.outputs {
        entries_for(entries, position, path) + files_for(sealed, position, path)
          == entries_for(extras, position, path) + plan.times_planned(outputs[..at], position, path)
      }
    }

    invariant every entry in entries { is_true(entry, steps, endings) }
    invariant every i in 0..sealed.size { sealed[i].step < steps.size }

    ending = endings[output.step]
    var file = Staged.new(output.path, output.step, ending.folder_at(output.path))
    refusal = ruled_out(output.path, ending, folders[output.step], blockers)
      else try_to_seal(edit file, ending, staging.out)

    if refusal is some(reason) { entries.push(file.discard(reason)) } else { sealed.push(file) }
  }

  outcome = Outcome.of_run(endings, entries)
  entries += publish_in_order(
    sealed,
    staging.out,
    should_prune,
    outcome,
    edit removals,
    edit opened,
  )
  prove every output in outputs { entries_for(entries, output.step, output.path) == 1 }
  prove every output in outputs {
    any entry in entries { entry.step == output.step and entry.path == output.path }
  }

  prove every entry in entries { is_true(entry, steps, endings) }
  prove every entry in entries {
    if plan.is_first_to_declare(steps, entry.step, entry.path) and not entry.is_missing() {
      is_published(entry.path)
    }
  }

  with_merges(entries)
}

spec fn is_merged(entry: Entry, entries: [Entry]) -> Bool {
  is_folder(entry.path)
    and entry.fate is :discarded(:owned_by(_))
    and any owned in entries { owned.path == entry.path and owned.fate is :published }
}

// A later step's folder counts as merged, once the owner's has been published.
fn with_merges(entries: [Entry]) -> List<Entry> {
  claim result.size == entries.size
  claim every at, entry in entries {
    result[at].path == entry.path
      and result[at].step == entry.step
      and if is_merged(entry, entries) { result[at].fate is :merged } else { result[at] == entry }
  }

  claim every step: Size, path: Text {
    entries_for(result, step, path) == entries_for(entries, step, path)
  }

  folders = Set.of(entries.filter_map(entry => {
    if entry.fate is :published and is_folder(entry.path) { entry.path } else { none }
  }))

  entries.map(entry => {
    is_later = entry.fate is :discarded(:owned_by(_))
    if is_later and folders.has(entry.path) { Entry { ..entry, fate: :merged } } else { entry }
  })
}

// Returns the folders that were published, as their own steps left them.
pub fn published_folders(entries: [Entry], endings: [Ending]) -> Map<Text, Metadata> {
  claim every path, left in result {
    any entry in entries {
      entry.path == path
        and entry.fate is :published
        and endings.get(entry.step) is some(ending)
        and ending.folder_at(path) == left
    }
  }

  claim every entry in entries {
    if entry.fate is :published and endings.get(entry.step) is some(ending) {
      ending.folder_at(entry.path) is none or result.has(entry.path)
    }
  }

  var folders = Map<Text, Metadata>()
  for entry in entries {
    if entry.fate is :published and endings[entry.step].folder_at(entry.path) is some(left) {
      folders[entry.path] = left
    }
  }

  folders
}

table reason_to_discard(ending: Ending) -> Reason? {
  :succeeded(_) => none
  :failed       => :step_failed
  :cancelled    => :interrupted
}

// Returns why a step's output is discarded, whether or not it's the first to have that path.
// `folders` has the step's own.
fn ruled_out(path: Str, ending: Ending, folders: Set<Text>, blockers: Map<Text, Size>) -> Reason? {
  if reason_to_discard(ending) is some(reason) and is_within(path, folders) { return reason }
  :blocked_by(try blockers.get(path))
}

// Returns why the file can't be published, or none if it has been sealed.
fn try_to_seal(edit file: Staged, ending: Ending, out: OutputFolder) -> Reason? {
  claim file.path == old file.path and file.step == old file.step

  if reason_to_discard(ending) is some(reason) { return reason }
  if is_interrupted() { return :interrupted }

  // An interrupt makes a sync fail, which isn't the disk's fault.
  file.seal(out) catch e {
    return if is_interrupted() { :interrupted } else { :cant_publish("{e}") }
  }

  none
}

fn publish_in_order(
  take files: List<Staged>,
  out: OutputFolder,
  should_prune: Bool,
  take outcome: Outcome,
  edit removals: Removals,
  edit opened: Opened,
) -> List<Entry> {
  proved require is_in_order(files)

  claim before Staged.publish(file) {
    every Staged.publish(earlier) returned _ { earlier.path < file.path }
  }

  claim before Staged.publish(file) {
    any i in 0..(old files).size {
      (old files)[i].path == file.path and (old files)[i].step == file.step
    }
  }

  claim before Staged.publish(_) { sync_files returned _ }

  // Room is only made for one of these files, before it's published, and while none is discarded.
  claim before make_room(_, path) {
    should_prune
      and (old outcome) is :whole
      and (any i in 0..(old files).size { (old files)[i].path == path })
      and is_still_to_come(path)
      and every Staged.publish(_) returned entry { entry.fate is :published }
  }

  claim adds_removals(old removals.removed, removals.removed)
  claim should_prune or (removals.removed == old removals.removed and identical(opened, old opened))

  // Nothing is put in a folder that couldn't be published, which may not be as private as it
  // should.
  claim before Staged.publish(file) {
    every Staged.publish(_) returned earlier {
      if is_folder(earlier.path) and is_above(without_slash(earlier.path), file.path) {
        earlier.fate is :published
      }
    }
  }

  claim every step: Size, path: Text {
    entries_for(result, step, path) == files_for(old files, step, path)
  }

  claim every Staged.publish(_) returned entry { result.has(entry) }
  claim result.size == (old files).size
  claim every at, entry in result { entry.step == (old files)[at].step }
  claim every entry in result {
    match entry.fate {
      :published => Staged.publish returned entry
      :discarded(:interrupted) => is_interrupted returned true
      :discarded(:cant_publish(_)) =>
        sync_files failed _ or Staged.publish returned entry or is_below_refused_folder(entry)
      else => false
    }
  }

  var entries = List<Entry>()
  sync_files(out, files) catch e {
    for file in take files { entries.push(file.discard(:cant_publish("{e}"))) }
    return entries
  }

  var published = Set<Identity>()
  var refused = Map<Text, Text>()  // why each such folder wasn't, by its path without the slash
  for at, file in take files {
    // All that's been published comes before all that's left.
    invariant every Staged.publish(earlier) returned _ {
      every next in at..(old files).size { earlier.path < (old files)[next].path }
    }

    invariant every Staged.publish(_) returned entry {
      not is_folder(entry.path)
        or entry.fate is :published
        or refused.has(without_slash(entry.path))
    }

    invariant if outcome is :whole {
      (old outcome) is :whole
        and every Staged.publish(_) returned entry { entry.fate is :published }
    }

    invariant adds_removals(old removals.removed, removals.removed)
    invariant every folder, cause in refused {
      any Staged.publish(_) returned entry {
        without_slash(entry.path) == folder and entry.fate == :discarded(:cant_publish(cause))
      }
    }

    if is_interrupted() {
      entries.push(file.discard(:interrupted))
    } else if cause_from_folder(refused, file.path) is some(cause) {
      entries.push(file.discard(:cant_publish(cause)))
    } else {
      // If something stays in the way, publishing says what, unless an interrupt is the cause.
      if should_prune and outcome is :whole {
        has_room = make_room(out.folder, file.path, published, edit removals, edit opened)
        if not has_room and is_interrupted() {
          entries.push(file.discard(:interrupted))
          continue
        }
      }

      entry = file.publish(out, edit published)
      outcome = outcome.after(entry)
      if is_folder(entry.path) and entry.fate is :discarded(:cant_publish(cause)) {
        refused[without_slash(entry.path)] = cause
      }

      entries.push(entry)
    }
  }

  entries
}

fn cause_from_folder(refused: Map<Text, Text>, path: Str) -> Text? {
  claim if result is some(cause) {
    any folder, given in refused { is_above(folder, path) and given == cause }
  } else {
    every folder, _ in refused { not is_above(folder, path) }
  }

  if refused.is_empty() { return none }
  refused.get(try folders_above(path).first_where(folder => refused.has(folder)))
}

spec fn is_extra(
  entry: Entry,
  steps: [Step],
  endings: [Ending],
  blockers: Map<Text, Size>,
) -> Bool {
  entry.step < steps.size and entry.step < endings.size and match entry.fate {
    :discarded(:not_declared) => not steps[entry.step].outputs.has(entry.path)
    :discarded(:owned_by(owner)) => is_duplicate(entry, owner, steps, endings)
    :discarded(:blocked_by(other)) => blockers.get(entry.path) == other
    :discarded(:step_failed) => endings[entry.step] is :failed
    :discarded(:interrupted) => endings[entry.step] is :cancelled
    else => false
  }
}

// Discards the files that aren't in the plan: those that an earlier step owns, and those that
// weren't declared.
fn discard_extras(
  steps: [Step],
  endings: [Ending],
  outputs: [Output],
  blockers: Map<Text, Size>,
  staging: Staging,
) -> List<Entry> {
  proved require every output in outputs {
    plan.is_first_to_declare(steps, output.step, output.path)
  }

  proved require every step in steps {
    every path in step.outputs {
      any output in outputs { output.path == path }
    }
  }

  claim every position, step in steps {
    every path in step.outputs {
      entries_for(result, position, path)
        == if plan.is_first_to_declare(steps, position, path) { 0 } else { 1 }
    }
  }

  claim every entry in result { is_extra(entry, steps, endings, blockers) }

  owners = Map.of(outputs, output => (output.path, output.step))
  prove every path, owner in owners { plan.is_first_to_declare(steps, owner, path) }
  var entries = List<Entry>()
  for position, step in steps {
    invariant every entry in entries {
      entry.step < position and is_extra(entry, steps, endings, blockers)
    }

    invariant every earlier in 0..position {
      every path in steps[earlier].outputs {
        entries_for(entries, earlier, path)
          == if plan.is_first_to_declare(steps, earlier, path) { 0 } else { 1 }
      }
    }

    duplicates = discard_duplicates(position, step, endings[position], owners, blockers)
    undeclared = discard_undeclared(position, step, endings[position], staging)
    prove every path in step.outputs {
      (owners.get(path) == position) == plan.is_first_to_declare(steps, position, path)
    }

    prove every path in step.outputs {
      entries_for(entries, position, path) == 0 and entries_for(undeclared, position, path) == 0
    }

    prove every earlier in 0..position {
      every path in steps[earlier].outputs {
        entries_for(duplicates, earlier, path) == 0 and entries_for(undeclared, earlier, path) == 0
      }
    }

    entries += duplicates + undeclared
  }

  entries
}

fn discard_duplicates(
  position: Size,
  step: Step,
  ending: Ending,
  owners: Map<Text, Size>,
  blockers: Map<Text, Size>,
) -> List<Entry> {
  proved require every path in step.outputs { owners.has(path) }

  claim every entry in result {
    entry.step == position and match entry.fate {
      :discarded(:owned_by(owner)) => owner != position
        and owners.get(entry.path) == owner
        and (ending is :succeeded(_) or not is_folder(entry.path))
      :discarded(:blocked_by(other)) => blockers.get(entry.path) == other
      :discarded(reason) => reason_to_discard(ending) == reason
      else => false
    }
  }

  claim every path in step.outputs {
    entries_for(result, position, path) == if owners.get(path) == position { 0 } else { 1 }
  }

  var entries = List<Entry>()
  declared = Set.of(step.outputs)
  folders = step.folders()
  for path in declared {
    invariant every other in step.outputs {
      entries_for(entries, position, other)
        == if _rest.has(other) or owners.get(other) == position { 0 } else { 1 }
    }

    owner = owners[path]
    if owner != position {
      reason = ruled_out(path, ending, folders, blockers) else :owned_by(owner)
      entries.push(Staged.new(path, position).discard(reason))
    }
  }

  entries
}

fn discard_undeclared(position: Size, step: Step, ending: Ending, staging: Staging) -> List<Entry> {
  claim every entry in result {
    entry.step == position
      and not step.outputs.has(entry.path)
      and entry.fate is :discarded(reason)
      and (reason is :not_declared or reason_to_discard(ending) == reason)
  }

  // The listing is only for the report. Closing the staging folder removes these files anyway.
  folders = step.folders()
  found = step_files.collect(staging, position, folders) catch e {
    Log.line("emit: can't list the undeclared files of step {step.name}: {e}")
    return []
  }

  declared = Set.of(step.outputs)
  var entries = List<Entry>()
  for path, _ in found {
    if declared.has(path) { continue }

    reason = if is_within(path, folders) { reason_to_discard(ending) } else { none }
    entries.push(Staged.new(path, position).discard(reason else :not_declared))
  }

  entries
}

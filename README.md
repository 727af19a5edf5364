# emit

Runs build steps at the same time, and then publishes their outputs in byte-wise sorted order, with
their times clamped to the release's source epoch. If the steps write the same files, the output
tree is the same on every run, however they were timed.

## Running it
`stet build` writes the program to tmp/main. It needs Linux and `sh`.

List the steps in a JSON file. Each `run` is a shell line, which starts in the current folder and
writes its `outputs` below `$STAGE`. The folders that they need are already there.

```sh
cat > steps.json <<'END'
[
  {"name": "docs", "run": "sleep 1; gzip -n < SPEC.md > \"$STAGE/doc/spec.gz\"", "outputs": ["doc/spec.gz"]},
  {"name": "version", "run": "echo 1.0 > \"$STAGE/version\"", "outputs": ["version"]},
  {"name": "broken", "run": "echo half > \"$STAGE/notes\"; exit 3", "outputs": ["notes"]}
]
END
tmp/main steps.json --out dist --epoch 1700000000
```
```text
emit: step broken failed: exit code 3
published doc/spec.gz from docs
discarded notes from broken: the step failed
published version from version
```

An output may be a symbolic link, which is published as it is and never followed. One that ends in
`/` declares a folder, and every file, link and folder that the step leaves in it is published.
Folders keep their modes, and several steps may install into the same one:

```json
[
  {"name": "lib", "run": "make -C lib install DESTDIR=\"$STAGE\"", "outputs": ["usr/"]},
  {"name": "cli", "run": "make -C cli install DESTDIR=\"$STAGE\"", "outputs": ["usr/"]}
]
```
```text
published usr/ from lib
merged usr/ from cli
published usr/bin/ from cli
published usr/bin/f from cli
published usr/lib/ from lib
published usr/lib/libf.so from lib
published usr/lib/libf.so.1 from lib
```

With `--prune`, whatever else is in the output folder is then removed, so that the tree doesn't
depend on what was built there before. If an output isn't published, its destination keeps what it
had. The option is refused if the output folder is or holds the current folder, or holds the list.

```text
published usr/lib/libf.so from lib
removed usr/lib/libf.so.1.1
published usr/lib/libf.so.1.2 from lib
```

The report goes to standard output. Errors, and all that the steps print, go to standard error.

| Option | Meaning |
|-|-|
| `-o`, `--out FOLDER` | Where to publish. It's created if it's missing. |
| `--epoch SECONDS` | The source epoch, which steps get as `$SOURCE_DATE_EPOCH`. That variable is also its default. |
| `-j`, `--jobs N` | The most steps to run at once. The default is one for each CPU. |
| `--prune` | After publishing, remove all that's in the output folder and that this run didn't publish. |

It exits with 0 if every step succeeded, every output's path was published and any pruning was
finished, with 2 if it couldn't start, and otherwise with 1. On SIGINT, SIGTERM or SIGHUP it stops the
steps, discards what it hasn't published, prunes no more, prints the report and ends by that signal.
NOTES.md has the finer rules.

## How it's checked
The proofs are about the calls that the program makes, and the answers that it gets. They take it
that the system and Stet's libraries do what those calls say. They don't cover the steps, which can
write anywhere that their user can. Reading the options, and noticing an interrupt, are only tested.
What the proofs say must happen is for runs that aren't killed and don't panic. A step's outputs
are the paths that it declares and, if it succeeds, all that's listed in its declared folders.

**Proved**
- Outputs are published in byte-wise order of their paths, and no path twice in a run.
- A path is only published from the first step that has it as an output, and only if that step
  succeeded: the shell that was given its line and its own `$STAGE` exited with 0 and left no process
  behind, each path that it declares was listed there, and none of its outputs was a pipe, a socket
  or a device, or had an invalid name. That the listing has every folder is only tested.
- A path isn't published if an earlier step is in its way: with a file or a link where it needs a
  folder, with a folder where it's a file or a link, or by failing with a declared folder above it.
- Before a step counts as succeeded, each output that's a hard link is replaced with a copy. That
  the copy is faithful, and is made before the next step starts, is only tested.
- A step only counts as failed if it couldn't be started, didn't exit in that way, left outputs that
  break those rules or couldn't be listed, read or copied, or left a link to or into its `$STAGE`. It
  only counts as cancelled after an interrupt.
- Each output is published, unless an earlier step has it or is in its way, its step failed, the run
  was interrupted, a file operation failed, the disk kept a later time, what's at its destination is
  something that this run published, or a folder above it was refused for one of the last three
  causes. A failed sync can be the cause for every output.
- The report has just one line for each output of each step. The line begins with "published" just
  when that output was renamed or made in its place, and with "merged" only for a successful step's
  folder whose path was published. Otherwise it's made from a cause that really happened. The rest of
  its wording is only tested.
- A run only gets exit code 0 if every output's path was published, the staging folder was removed
  and the report was written, and with `--prune`, all that was found to be stale was removed. That
  `main` passes this code on is only tested.
- A file or a link is published by a single rename. Apart from pruning, nothing else that the
  program does writes to, copies onto or removes a file outside the staging folder, or changes its
  mode or owner. There it only makes folders, sets the modes of those that are outputs, and sets the
  times of those, the output folder, the folders above outputs, and a file that it has open. That this
  is just a hard link's source getting its access time back is only tested. So is that reading a link
  with a second name leaves its times as they were.
- It only prunes if it was given `--prune`, and only once publishing is over. Pruning doesn't remove
  a path that this run published, a folder above one, or a path at or below the destination of an
  output that's missing, and doesn't set their modes or times. A file that lost its path to another
  step's folder has no destination. All this goes by how the paths are spelled, so sparing them under
  another name, on a disk that ignores case, is only tested.
- The report has a `removed` line for each removal that pruning made, and for nothing else.
- It doesn't prune unless a check before any step ran found no sources at risk. That the check finds
  them, however the paths are spelled, is only tested, and a folder that's mounted twice isn't tested.
- Before a file or a link is published, its modification and access times are each set to the earlier
  of the epoch and the time that it had when it was first looked at. For a hard link, that's before
  it's copied. That copying one link doesn't move another's times is only tested.
- Unless tidying up fails, each published folder is given the mode and the clamped times that were
  recorded for its own step. That those are recorded before anything moves them, and that nothing
  changes them once they're set, is only tested.
- Nothing is published below a folder that was refused. While a folder is filled, it gives others no
  right beyond the mode that it's opened with. That this is its step's mode is only tested.

**Checked by the compiler:** each staged output is either published or discarded, and the
staging folder is closed, on every path but a panic.

**Checked on every run:** an output's times are read back after they're set, and it isn't published
if the disk kept a later one.

**Only tested**
- The tree and the report don't depend on timing. Generated runs are compared with models, and real
  builds of 20,000 files with each other, both with named files and with shared folders.
- No link is followed, a link keeps its target, and one to or into `$STAGE` fails its step.
- Pruning finds all that's stale, so that exit code 0 means the same paths as in an empty folder, even
  after a power cut. Generated runs are compared with runs into an empty folder, and so is a real one
  of 20,000 files.
- Pruning goes on past what it can't remove, and stops at an interrupt. A stale folder that has to
  stay gets its mode back.
- A private folder's files aren't exposed by a power cut or a disk error.
- A step waits if there's no room to start it, and doesn't fail for lack of descriptors once it has
  ended. Running out of those is tried for real, and out of processes only on the simulated machine.
- While steps run, a standard error that nobody reads doesn't hold up a signal, or the steps until
  it's far behind.
- The report lists the files that weren't declared, and all that's in a failed step's folder.
- After a signal, a kill, a power cut or a disk error, each destination has its old file or the
  whole new one, and nothing stays staged past the next run.
- Outputs and folders that their owner can't read or write, on the simulated disk alone.
- Reading the list and refusing bad paths, stopping steps, files' modes and owners, the times of
  folders that aren't outputs, a disk that ignores case, and two runs on one folder.

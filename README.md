# emit

emit is for teams whose release files have to be the same, byte for byte, on every build. It runs
your build steps at the same time, each in a private staging folder. Once they have all ended, it
publishes their outputs into one folder, in sorted order and with no time later than the release's
source epoch. If the steps write the same files, you get the same tree however they were timed, and
a step that fails or is interrupted leaves no partial file.

## Building a release
`stet build` writes the program to tmp/main. It needs Linux and `sh`.

List the steps in a JSON file. Each step's `run` is a shell line, which starts in the current folder
and writes the step's `outputs` below `$STAGE`. The folders that those need are already there. An
output that ends in `/` is a folder, and all that the step leaves in it is published. Several steps
may share one, as these two share `usr/`. Run this at the top of the project:

```sh
cat > tmp/steps.json <<'END'
[
  {"name": "lib", "outputs": ["usr/"],
   "run": "cd \"$STAGE/usr\" && echo code > libf.so.$VERSION && ln -s libf.so.$VERSION libf.so"},
  {"name": "docs", "outputs": ["usr/", "version"],
   "run": "gzip -n < SPEC.md > \"$STAGE/usr/spec.gz\" && echo $VERSION > \"$STAGE/version\""}
]
END
VERSION=1 tmp/main tmp/steps.json --out tmp/dist --epoch 1700000000
```

The report says what became of each output:

```text
published usr/ from lib
merged usr/ from docs
published usr/libf.so from lib
published usr/libf.so.1 from lib
published usr/spec.gz from docs
published version from docs
```

Now build the next version into the same folder. `--prune` removes what this run didn't publish, so
the result doesn't depend on what was there before:

```sh
VERSION=2 tmp/main tmp/steps.json --out tmp/dist --epoch 1800000000 --prune
```
```text
published usr/ from lib
merged usr/ from docs
published usr/libf.so from lib
removed usr/libf.so.1
published usr/libf.so.2 from lib
published usr/spec.gz from docs
published version from docs
```

## Options
| Option | Meaning |
|-|-|
| `-o`, `--out FOLDER` | The folder to publish in. It's created if it's missing. |
| `--epoch SECONDS` | The source epoch, which steps get as `$SOURCE_DATE_EPOCH`. That variable is also its default. |
| `-j`, `--jobs N` | The most steps to run at once. The default is one for each CPU. |
| `--prune` | After publishing, remove all that's in the output folder and that this run didn't publish. |

The report goes to standard output. Errors, and all that the steps print, go to standard error.

emit exits with 0 if every step succeeded, every output's path was published and any pruning was
finished. It exits with 2 if it couldn't start, and otherwise with 1. On SIGINT, SIGTERM or SIGHUP it
stops the steps, discards what it hasn't published, prunes no more, prints the report and ends by
that signal.

## What to expect
A step can't use another's outputs, since nothing is published until they have all ended. A file
that a step didn't declare is discarded and reported. A symbolic link is published as it is, and is
never followed.

A step fails if it exits with an error, leaves out a declared output, or still has a process running
2 seconds after its shell ends. It also fails if an output is a pipe, a socket, a device or a link to
or into `$STAGE`. Its outputs are then discarded and their destinations keep what they had, while the
other steps finish and have theirs published.

Without `--prune`, whatever else is in the output folder is left alone. With it, emit also makes
room for an output that has changed its kind, by removing a folder where a file or a link now goes,
or the reverse. If a step fails, `--prune` is skipped, and once an output can't be published, nothing
more is removed. The option is refused if the output folder is or holds the current folder, or holds
the list, apart from the cases under Limits.

NOTES.md has the finer rules.

## Warnings
**A folder that a step made private can still be published open to others,** and emit won't say so:
- `mkdir -p -m 700` doesn't change a declared folder, which is already there. Use `chmod`.
- A folder that's only above a declared file doesn't get its step's mode. Declare the folder.
- With `--prune`, such a folder gets the mode of a new one, even if it was private before.
- A shared folder gets the mode of the first step that has it, even if a later one's is private.
- A folder's ACL is dropped, so its whole group gets the rights that the ACL's mask allowed.
- A folder's group isn't kept, so the group's rights go to this user's group.

**`--prune` doesn't stop at a disk that's mounted in the output folder.** It empties it, as `rm -r`
would.

**Ctrl-Z can make a good step fail.** It doesn't stop the steps or their 2 seconds, but nothing reads
what they print meanwhile. So a step that ends then can fail if its `tee`, say, has more than 64 KiB
left to write. The same goes if one call to the disk hangs for that long, or while a listing of over
two million outputs is sorted.

**Steps aren't sandboxed.** They can write anywhere that you can, and emit only tracks `$STAGE`.

## Limits
- Pruning a tree that's 1,500 levels deep takes many seconds.
- `--prune` isn't refused for a list that's piped in, is reached through a link in the output folder,
  or is such a link with a second name. It then removes the list or that link, if it's in the folder.
- `--prune` ignores the lock of an output folder inside its own, so it can spoil a run that's using
  that one.
- Each hard link among the outputs becomes a full copy, even if it's sparse.
- A published folder loses the extended attributes that its step gave it.
- If a step moves the output folder aside, the outputs are published in the moved one.

## How it's checked
The proofs are about the calls that the program makes, and the answers that it gets. They take it
that the system and Stet's libraries do what those calls say. They don't cover the steps, which can
write anywhere that their user can. What the proofs say must happen is for runs that aren't killed
and don't panic. A step's outputs are the paths that it declares and, if it succeeds, all that's
listed in its declared folders.

Several rules rely on these jobs, which are only tested:
- Reading the options and passing them on, noticing an interrupt, and passing the exit code out.
- Telling which names are valid, and which links point to or into `$STAGE`.
- Writing the right path, step and cause on a line of the report, and sorting the lines.

**Proved of the steps**
- A step only succeeds if its shell, given its line and its own `$STAGE`, exited with 0 and left no
  process behind. Each path that it declares has to be there, and no output may be a pipe, a socket
  or a device, or have an invalid name. Finding all of its folders is only tested.
- Before a step counts as succeeded, each output that's a hard link is replaced with a copy. That
  the copy is faithful, and is made before the next step starts, is only tested.
- A step only fails if it couldn't be started, broke the first rule, left outputs that couldn't be
  listed, read or copied, or left a link to or into its `$STAGE`. It's only cancelled by an interrupt.

**Proved of publishing**
- Outputs are published in byte-wise order of their paths, and no path twice in a run.
- A path is only published from the first step that has it as an output, and only if that step
  succeeded.
- A path isn't published if an earlier step is in its way: with a file or a link where it needs a
  folder, with a folder where it's a file or a link, or by failing with a declared folder above it.
- Every other output is published, unless the run was interrupted or the disk refused it or a folder
  above it. The disk refuses if a file operation fails, if it keeps a later time than it was given, or
  if the destination is something that this run has already published. One failed sync can stop every
  output.
- A file or a link is published by a single rename. Before that, its modification and access times
  are each set to the earlier of the epoch and the time that it had when it was first looked at. That
  copying one hard link doesn't move another's times is only tested.
- Nothing is published below a folder that couldn't be published. That a published folder ends up
  with its step's mode and clamped times, and is no more open to others while it's filled, is only
  tested.
- Apart from publishing and pruning, the program doesn't write to or remove any file outside the
  staging folder, or change its mode or owner. There it only makes folders, sets the modes of those
  that are outputs, and sets the times of those, the output folder, the folders above outputs, and a
  file that it has open. That this file is just a hard link's source, and that the source ends up
  with the times that it had, is only tested.

**Proved of pruning**
- It only prunes or makes room if it was given `--prune`, and if a check, made before any step ran,
  found no sources at risk. That the check finds them is only tested, and a folder that's mounted
  twice isn't tested.
- If a step failed, it removes nothing outside the staging folder.
- While it's publishing, it only removes what's at an output's path and is a folder where a file or a
  link goes, with what's in it, or what isn't a folder where one is needed. It stops doing so once
  the disk has refused to put an output in its place. That it makes no room if an output was already
  lost by then, or by removing what this run published, is only tested.
- Once publishing is over, it removes nothing if an output is missing. It doesn't remove a path that
  this run published or a folder above one, or change a published file or link. That goes by how
  paths are spelled, so sparing one under another name, on a disk that ignores case, is only tested.

**Proved of the report and the exit code**
- The report has just one line for each output of each step. The line begins with "published" just
  when that output was put in its place, and with "merged" only for a successful step's folder whose
  path was published. Any other output is discarded for a cause that really happened.
- The report has a `removed` line for each removal that pruning made, and for nothing else.
- A run only gets exit code 0 if every output's path was published, the staging folder was removed
  and the report was written, and with `--prune`, all that was found to be stale was removed.

**Checked by the compiler:** each staged output is either published or discarded, and the
staging folder is closed, on every path but a panic.

**Checked on every run:** an output's times are read back after they're set, and it isn't published
if the disk kept a later one.

**Only tested**
- The tree and the report don't depend on timing. Generated runs are compared with models, and real
  builds of 20,000 files with each other, both with named files and with shared folders.
- No link is followed, a link keeps its target, and one to or into `$STAGE` fails its step.
- Pruning finds all that's stale and makes room where it's needed, so that exit code 0 means the same
  paths, bytes, modes and modification times as in an empty folder, even after a power cut. Generated
  runs are compared with runs into an empty folder, and so is a real one of 20,000 files.
- A run that fails by itself goes on as without `--prune`, and says that it was skipped.
- A folder that's only above outputs keeps its mode while anything stale is in it.
- Pruning goes on past what it can't remove, and stops at an interrupt. A stale folder that has to
  stay gets its mode back.
- A private folder's files aren't exposed by a power cut or a disk error.
- A step waits if there's no room to start it, and doesn't fail for lack of descriptors once it has
  ended. Running out of those is tried for real, and out of processes only on the simulated machine.
- However busy the program is with one step's outputs, it reads what the others print, and copies an
  ended step's hard links before it starts another. slow/busy.sh tries the first at real size.
- While steps run, a standard error that nobody reads doesn't hold up a signal, or the steps until
  it's far behind.
- The report lists the files that weren't declared, and all that's in a failed step's folder.
- After a signal, a kill, a power cut or a disk error, each destination has its old file or the
  whole new one, and nothing stays staged past the next run.
- Outputs and folders that their owner can't read or write, on the simulated disk alone.
- Reading the list and refusing bad paths, stopping steps, files' modes and owners, the times of
  folders that aren't outputs, a disk that ignores case, and two runs on one folder.

# emit

emit is for teams whose release files have to be the same, byte for byte, on every build. It runs
your build steps at the same time, each in its own staging folder. Once they have all ended, it
publishes their outputs into one folder, in sorted order and with no time later than the release's
source epoch. If the steps write the same files, you get the same tree however they were timed, and
a step that fails or is interrupted leaves no partial file.

## Building a release
`stet build` writes the program to tmp/main. It needs Linux and `sh`.

List the steps in a JSON file. Each step's `run` is a shell line, which starts in the current folder
and writes the step's `outputs` below `$STAGE`. The folders that those need are already there. An
output that ends in `/` is a folder, and all that the step leaves in it is published. Several steps
may share one, as these two share `usr/`. Run this at the top of the project:

```sh
cat > tmp/steps.json <<'END'
[
  {"name": "lib", "outputs": ["usr/"],
   "run": "cd \"$STAGE/usr\" && echo code > libf.so.$VERSION && ln -s libf.so.$VERSION libf.so"},
  {"name": "docs", "outputs": ["usr/", "version"],
   "run": "gzip -n < SPEC.md > \"$STAGE/usr/spec.gz\" && echo $VERSION > \"$STAGE/version\""}
]
END
VERSION=1 tmp/main tmp/steps.json --out tmp/dist --epoch 1700000000
```

The report says what became of each output:

```text
published usr/ from lib
merged usr/ from docs
published usr/libf.so from lib
published usr/libf.so.1 from lib
published usr/spec.gz from docs
published version from docs
```

Now build the next version into the same folder. `--prune` removes what this run didn't publish, so
the result doesn't depend on what was there before:

```sh
VERSION=2 tmp/main tmp/steps.json --out tmp/dist --epoch 1800000000 --prune
```
```text
published usr/ from lib
merged usr/ from docs
published usr/libf.so from lib
removed usr/libf.so.1
published usr/libf.so.2 from lib
published usr/spec.gz from docs
published version from docs
```

## Options
| Option | Meaning |
|-|-|
| `-o`, `--out FOLDER` | The folder to publish in. It's created if it's missing. |
| `--epoch SECONDS` | The source epoch, which steps get as `$SOURCE_DATE_EPOCH`. That variable is also its default. |
| `-j`, `--jobs N` | The most steps to run at once. The default is one for each CPU. |
| `--prune` | After publishing, remove all that's in the output folder and that this run didn't publish. |

The report goes to standard output. Errors, and all that the steps print, go to standard error.

emit exits with 0 if every step succeeded, every output's path was published and any pruning was
finished. It exits with 2 if it couldn't start, and otherwise with 1. On SIGINT, SIGTERM or SIGHUP it
stops the steps, discards what it hasn't published, prunes no more, prints the report and ends by
that signal.

## What to expect
A step can't use another's outputs, since nothing is published until they have all ended. A file
that a step didn't declare is discarded and reported. A symbolic link is published as it is, and is
never followed.

A step fails if it exits with an error, leaves out a declared output, or still has a process running
2 seconds after its shell ends. It also fails if an output is a pipe, a socket, a device or a link to
or into `$STAGE`. Its outputs are then discarded and their destinations keep what they had, while the
other steps finish and have theirs published.

Without `--prune`, whatever else is in the output folder is left alone. With it, emit also makes
room for an output that has changed its kind, by removing a folder where a file or a link now goes,
or the reverse. If a step fails, `--prune` is skipped, and once an output can't be published, nothing
more is removed. The option is refused if the output folder is or holds the current folder, or holds
the list, apart from the cases under Limits.

NOTES.md has the finer rules.

## Warnings
**A folder that a step made private can still be published open to others,** and emit won't say so:
- `mkdir -p -m 700` doesn't change a declared folder, which is already there. Use `chmod`.
- A folder that's only above a declared file doesn't get its step's mode. Declare the folder.
- With `--prune`, such a folder gets the mode of a new one, even if it was private before.
- A shared folder gets the mode of the first step that has it, even if a later one's is private.
- A folder's ACL is dropped, so its whole group gets the rights that the ACL's mask allowed.
- A folder's group isn't kept, so the group's rights go to this user's group.

**`--prune` doesn't stop at a disk that's mounted in the output folder.** It empties it, as `rm -r`
would.

**Ctrl-Z can make a good step fail.** It doesn't stop the steps or their 2 seconds, but nothing reads
what they print meanwhile. So a step that ends then can fail if its `tee`, say, has more than 64 KiB
left to write. The same goes if one call to the disk hangs for that long, or while a listing of over
two million outputs is sorted.

**Steps aren't sandboxed.** They can write anywhere that you can, and emit only tracks `$STAGE`.

## Limits
- Pruning a tree that's 1,500 levels deep takes many seconds.
- `--prune` isn't refused for a list that's piped in, is reached through a link in the output folder,
  or is such a link with a second name. It then removes the list or that link, if it's in the folder.
- `--prune` ignores the lock of an output folder inside its own, so it can spoil a run that's using
  that one.
- Each hard link among the outputs becomes a full copy, even if it's sparse.
- A published folder loses the extended attributes that its step gave it.
- If a step moves the output folder aside, the outputs are published in the moved one.

## What's proved
The proofs are about the calls that emit makes, in runs that aren't killed and don't panic. They
trust the system and Stet's libraries, they tell paths apart by their spelling, and they don't cover
what the steps themselves do.

- **A step only succeeds if it finished its work.** Its shell exited with 0, it left no process
  behind, and all that it declared is there. It isn't failed or cancelled without a cause.
- **Outputs are published in sorted order, and no path twice.** A path only comes from the first step
  that has it, and only if that step succeeded and no earlier one is in its way. Such an output is
  published unless the run is interrupted or the disk refuses it, a folder above it or a sync.
- **A file or a link arrives whole,** by a single rename, and its times are clamped first. One that's
  a hard link is first replaced with a copy.
- **Without `--prune`, emit writes to and removes no other file** outside its staging folder. It only
  makes folders, sets the modes and times of those that are outputs, and sets the times of the
  output folder, the folders above outputs and a file that it has open.
- **`--prune` only removes what's stale, or is of the wrong kind for the next output.** It removes
  nothing if a step failed or its check found your sources at risk, and it leaves what's merely stale
  if an output is missing. It only changes the modes and times of such things, and of the folders
  above outputs.
- **The report has one line for each output, and for each thing that was pruned.** It says
  "published" just when the output was, and an output is only discarded for a cause that happened.
- **Exit code 0 means that the release is complete.** Every output's path was published, the staging
  folder was removed and the report was written. With `--prune`, all that was found to be stale is
  gone.

The compiler also checks that each staged output is either published or discarded. On every run, an
output's times are read back once they're set, and it isn't published if the disk kept a later one.

## What's only tested
The proofs rely on these jobs, which are only tested:
- Reading the options and the list, noticing an interrupt, and passing the exit code out.
- Finding a step's folders, and telling which names are valid and which links point into `$STAGE`.
- Making a hard link's copy faithfully and before the next step starts. The open file whose times are
  set should only be that link's source, and it should end up with the times that it had.
- Finding all that's stale, and finding out whether `--prune` would remove your sources.
- Sorting the report, and writing the right path, step and cause on each line.

These rules are only tested too:
- The tree and the report don't depend on timing, or on how busy emit is. Generated runs are compared
  with models, and real builds of 20,000 files with each other.
- With `--prune`, exit code 0 means the same tree as in an empty folder. No room is made once an
  output is known to be lost, or by removing what this run published.
- A folder ends with the right mode and times, and a private one's files aren't exposed meanwhile.
- No link is followed, and a file keeps its mode and owner.
- Steps are stopped on a signal and wait if the machine is short of room, and two runs on one folder
  don't mix.
- After a signal, a kill, a power cut or a disk error, each destination has its old file or the whole
  new one, unless `--prune` was making room there. Nothing stays staged past the next run.

Power cuts, disk errors, running out of processes, a disk that ignores case and files that their
owner can't use are only tried on a simulated machine. Mounted disks, ACLs and the cases under
Limits aren't tested.

`stet prove` checks the proofs, and `stet test --scripts` runs the tests. Those in src/tests/ run
emit on the simulated machine, with a file for each subject, and the scripts in test/ run the built
program. slow/busy.sh is run by hand, since it takes minutes.

# Notes

## Rules that must always hold
An output is a file, a link or a folder. The output folder is the one that the run opened, even if a
step then moves it.
1. Outputs are published in byte-wise order of their paths, whatever order the steps finish in. A
   folder's path ends in `/`.
2. No path is published twice in a run, even if two steps declare it.
3. No published output has a time later than the source epoch, and an earlier time is kept.
4. A destination has its old file or link, or the whole new one. Only where `--prune` makes room may
   a run that's cut short leave neither. Nothing that a failed or cancelled step wrote is ever
   published.
5. Every staged file is published or removed, and the report says which. All that a successful step
   leaves in a declared folder is published, or the report says why not.
6. If the steps write the same outputs, the tree and the report are the same, however they're timed,
   within the limits of rule 13.
7. No link, whether it's staged or already in the output folder, leads the program to change anything
   outside that folder.
8. What's published into a private folder is never exposed meanwhile.
9. With `--prune`, a run that exits with 0 leaves the same paths, bytes, modes and modification times
   below the output folder as it would in an empty one.
10. Pruning never removes what this run published, and the report names all that it does remove.
11. `--prune` is refused before any step runs if the output folder is or holds the current folder, or
    holds the list of steps, however the paths are spelled. The exceptions are a list that's piped
    in, one that's reached through a link in the output folder, and such a link with a second name.
12. A run in which a step failed prunes nothing.
13. However busy the program is with one step's outputs, another's result is the same. This has two
    limits:
    - A process that outlasts its shell, such as `tee`, can be held past its 2 seconds while one call
      to the disk hangs, a listing of over two million outputs is sorted, or the program is
      suspended.
    - A step that starts within milliseconds of another's end counts as overlapping it, and can still
      change the source of that one's hard link.

## Other rules

### The list and the steps
- An output path is relative, with no empty, `.` or `..` part, and isn't in `.emit-staging`. A list
  that has any other path, that declares `a` and also `a/` or `a/b`, or that has an unknown field, is
  refused before any step runs.
- A step has no standard input and no time limit. It doesn't get the descriptors that this program
  inherited, such as those of make's jobserver.
- Besides the causes in README.md, a step fails if its `$STAGE` can't be listed, or if a folder that
  it declared is no longer a real folder or holds a name that couldn't be declared, such as one that
  isn't UTF-8. A process that it leaves running is killed.
- A link only counts as pointing into `$STAGE` if its target is that path or starts with `$STAGE/`.
  One that spells it in any other way is published, and dangles.
- If the machine has no descriptors or processes left to start a step's shell, the step waits until
  another has ended, so fewer than `--jobs` may run. It only fails if no other is running, and never
  for lack of descriptors once it has ended. What a step can't start itself is its own failure.
- If standard error isn't being read, up to 64 MiB of what the steps print is kept for it. Past that
  the steps wait, and their 2 seconds still run. Publishing waits until it has all been written, and
  an interrupt drops what's left.
- Files are staged in `.emit-staging` in the output folder. A killed run leaves that behind, and the
  next run removes it.
- A run locks its own output folder, and no folder inside or above it. Another run on that folder
  waits for 5 seconds, and then exits with 2. Steps hold the lock as descriptor 63.

### Publishing
- A file or a link replaces the file or link at its destination. Unless `--prune` makes room, it's
  discarded if a folder is there, as is an output that needs a folder where a file or a link is. The
  other outputs are still published.
- If a folder can't be published, every output below it is discarded with the same cause. If the
  outputs can't be synced, they're all discarded, since a second try can't be trusted.
- If a rename fails, the folders that were made for it stay, empty and with their times unclamped.
- On a disk that ignores case, only the first in order of two paths like `A` and `a` is published,
  and the run fails.
- A file that its step didn't declare isn't an error. If a disk error keeps such files from being
  listed, standard error says so, and they're removed unreported.
- The report is sorted by path, and then by the steps' order, with a `removed` line last. A path or a
  name that has a space, a quote or a control character is written as a JSON string, with U+FFFD for
  a byte that isn't UTF-8.

### Sharing a path
Here `a` is the earlier step in the list. If several stand in an output's way, the report names the
first of them.
- A path belongs to the first step that declares it by name or leaves it in a declared folder. A
  later step's file or link there is discarded with "a declared it first", which isn't an error. It
  isn't used even if `a` fails, since the path would then have different bytes on different runs.
- A later step's folder is merged with the owner's, whose times stand. If the owner's wasn't
  published, the later one is discarded with "a declared it first".
- Where one step has a file or a link and another has or needs a folder, the earlier one keeps the
  path. The later one's outputs at and below it are discarded with "a declared it first", and the run
  exits with 1. A file that lost its path in that way doesn't keep a third step out of the folder.
- A failed step owns every path in its declared folders that no earlier step owns. Later steps'
  outputs there, folders too, are discarded with "a declared it first".
- A failed step's declared folder, and all that's in it, are discarded with "the step failed", even
  where an earlier step owns the path. A file that it names elsewhere gets "a declared it first".
- A step that also names a file inside its own folder has to write it, and gets one line for it.

### Times and modes
- Modification and access times are clamped, on the outputs, the folders above them and the output
  folder itself. A folder that isn't an output gets the times of a new one, whatever it had. Linux
  doesn't let a program set change or birth times, and reading a file later may move its access time.
- An output keeps the mode that its step gave it, even one that its owner can't read. A folder gets
  its step's mode and clamped times even if it was there already, but not its step's owner.
- A folder is filled an output at a time. Meanwhile its owner has every right to it, and nobody else
  has more than its step's mode gives them.
- A folder that's only above outputs follows the umask if it's new. Without `--prune`, an old one
  keeps its mode, even if that's read-only.
- With `--prune`, that old folder is opened to its owner before the outputs are published, and gets a
  new one's mode after the pruning. It gets its old mode back if anything stale is left in it at any
  depth, if it or a folder above it can't be listed, or if the pruning is skipped or interrupted. It
  keeps its owner, group and ACL.
- A stale folder that has to stay keeps its mode, and has its times clamped.
- If the staging folder can't be removed, or a folder's times or mode can't be set, the run exits
  with 1. The outputs stay published, but the remaining folders don't get their times and modes, and
  the new names aren't synced.
- A link, or a folder that its owner can't open, can only be synced with its whole disk. Where that
  isn't offered, as on FUSE, a power cut soon after the run may undo the link's clamped times, or
  leave the folder open to its owner.

### Hard links
- An output that's a hard link is copied once its step ends, with the bytes, times, mode, owner,
  group and extended attributes that it has then. Steps are dealt with one at a time, and none is
  started meanwhile, so only a step that overlaps its own can still change those. The source gets its
  access time back, if this user owns it. A symbolic link that has a second name is copied too,
  without any extended attributes.
- If this user can't give that copy the same owner or group, it gets this user's. But the step fails
  if the copy would then run as someone else or give another group its rights, or if the link or one
  of its attributes can't be copied.

### Pruning
- A link is removed and never followed.
- Pruning goes on past what it can't list or remove. Standard error names that, and the run fails.
- Room is made for each output just before it's published, and only while no step has failed and no
  output is known to be missing. A file or a link replaces all but a folder with no `removed` line.
- If part of what's in an output's way can't be removed, standard error says so and the rest of it
  still goes. The output is then discarded as it would be without `--prune`.
- If a step failed or an output is missing, standard error says after the report that `--prune` was
  skipped. It doesn't if an interrupt was the only cause.
- On a disk that ignores case, an old name that an output was published under stays as it's spelled,
  and no room is made by removing what this run has published.
- `--prune` is also refused if the list is given as a link that's in the output folder and has no
  second name, or if a disk error keeps it from finding out where the list or the current folder is.
  A copy of the list, or another link to it, is pruned like anything else.

### Being stopped
- An interrupt before every step has ended publishes nothing, and a later one publishes a first part
  of the order. If nobody is reading pruning's errors, they may hold it up for 5 seconds.
- A cancelled step gets SIGTERM, and SIGKILL 3 seconds later. What it prints meanwhile isn't shown.
- A second Ctrl-C, or 5 minutes of cleaning up, ends the program without a report.
- A killed run doesn't report what it had removed. It may leave the folders that it was filling or
  emptying open to their owner, and with their times unclamped.

# Notes

## Open questions about the spec
None.

## Rules that must always hold
An output is a file, a link or a folder.
1. Outputs are published in byte-wise order of their paths, whatever order the steps finish in. A
   folder's path ends in `/`.
2. No path is published twice in a run, even if two steps declare it.
3. No published output has a time later than the source epoch, and an earlier time is kept.
4. A destination has its old file or link, or the whole new one. Only where `--prune` makes room may
   a run that's cut short leave neither. Nothing that a failed or cancelled step wrote is ever
   published.
5. Every staged file is published or removed, and the report says which. All that a successful step
   leaves in a declared folder is published, or the report says why not.
6. If the steps write the same outputs, the tree and the report are the same, however they're timed.
7. No link, whether it's staged or already in the output folder, leads the program to change anything
   outside that folder.
8. What's published into a private folder is never exposed meanwhile.
9. With `--prune`, a run that exits with 0 leaves the same paths, bytes, modes and modification times
   below the output folder as it would in an empty one.
10. Pruning never removes what this run published, and the report names all that it does remove.
11. `--prune` is refused before any step runs if the output folder is or holds the current folder, or
    holds the list of steps, however the paths are spelled.
12. A run in which a step failed prunes nothing.
13. However busy the program is with one step's outputs, another's result is the same.

## Other rules
- A failed step doesn't stop the others. They finish, and their outputs are published.
- Nothing is published until every step has ended, so a step can't use another's outputs. An
  interrupt before then publishes nothing, and a later one publishes a first part of the order.
- An output path is relative, with no empty, `.` or `..` part, and isn't in `.emit-staging`. One
  `/` at its end declares a folder. A list that has any other path, that declares `a` and also `a/`
  or `a/b`, or that has an unknown field, is refused before any step runs.
- A step fails if it exits with an error, leaves out a declared output, or has a process still
  running 2 seconds after its shell ends. That process is killed. A step also fails if its folder
  can't be listed when it ends.
- A step fails if a folder that it declared is gone or is no longer a real folder, or holds a pipe, a
  socket, a device or a name that couldn't be declared, such as one that isn't UTF-8. It also fails
  if an output is a link whose target is its `$STAGE`, or starts with `$STAGE/`. A link that spells
  that folder in any other way is published, and dangles.
- If the machine has no descriptors or processes left to start a step's shell, the step waits until
  another has ended, so fewer than `--jobs` may run. It only fails if no other is running. What a
  step can't start itself, once it's running, is its own failure.
- A step has no standard input and no time limit, and isn't sandboxed. What it writes outside
  `$STAGE` isn't tracked. It doesn't get the descriptors that this program inherited, such as those
  of make's jobserver.
- If standard error isn't being read, up to 64 MiB of what the steps print is kept for it. Past that
  the steps wait, and those 2 seconds still run. Publishing waits until it has all been written, and
  an interrupt drops what's left.
- Those 2 seconds also run while this program is suspended, or is held up by one call to the disk.
- A cancelled step gets SIGTERM, and SIGKILL 3 seconds later. What it prints meanwhile isn't shown.
- A second Ctrl-C, or 5 minutes of cleaning up, ends the program without a report.
- A file that its step didn't declare is discarded and reported, and isn't an error. If a disk error
  keeps those files from being listed, standard error says so, and they're removed unreported.
- If a rename fails, the folders that were made for it stay, empty and with their times unclamped.
- A link, or a folder that its owner can't open, can only be synced with its whole disk. Where that
  isn't offered, as on FUSE, a power cut soon after the run may undo the link's clamped times, or
  leave the folder open to its owner.
- If the outputs can't be synced, they're all discarded, since a second try can't be trusted.
- If the staging folder can't be removed, or a folder's times or mode can't be set, the run exits
  with 1. The outputs stay published, but the remaining folders don't get their times and modes, and
  the new names aren't synced.
- A file or a link replaces the file or link at its destination, and is discarded if a folder is
  there. An output is also discarded if a file or a link is where it needs a folder. The other
  outputs are still published. `--prune` removes such a thing first.
- If a folder can't be published, every output below it is discarded with the same cause.
- Without `--prune`, other files in the output folder are left alone, as is the old file at a
  discarded output's path.
- On a disk that ignores case, only the first in order of two paths like `A` and `a` is published,
  and the run fails.
- Modification and access times are clamped, on the outputs, the folders above them and the output
  folder itself. A folder that isn't an output gets the times of a new one, whatever it had. Linux
  doesn't let a program set change or birth times, and reading a file later may move its access time.
- An output keeps the mode that its step gave it, even one that its owner can't read. A folder gets
  its step's mode and clamped times even if it was there already. One that's only above an output
  follows the umask if it's new, and otherwise keeps its mode without `--prune`, even if that's
  read-only. No folder gets the owner, group or ACL that its step gave it.
- A folder is filled an output at a time. Meanwhile its owner has every right to it, and nobody else
  has more than its step's mode gives them. A killed run leaves it that way, with its times unclamped.
- An output that's a hard link is copied once its step ends, with the bytes, times, mode, owner,
  group and extended attributes that it has then. Steps are dealt with one at a time, and none is
  started meanwhile. So only a step that overlaps its own, or starts within milliseconds of its end,
  can still change those. The source gets its access time back, if this user owns it.
  A symbolic link that has a second name is copied too, without any extended attributes.
- If this user can't give that copy the same owner or group, it gets this user's. But the step fails
  if the copy would then run as someone else or give another group its rights, or if the link or one
  of its attributes can't be copied.
- Files are staged in `.emit-staging` in the output folder. A killed run leaves that behind, and the
  next run removes it.
- One run uses an output folder at a time. Another waits for 5 seconds, and then exits with 2. Steps
  hold that lock as descriptor 63.
- The report is sorted by path, and then by the steps' order. A path or a name that has a space, a
  quote or a control character is written as a JSON string, with U+FFFD for a byte that isn't UTF-8.

## Rules for sharing a path
Here `a` is the earlier step in the list.
- A path belongs to the first step that declares it by name or leaves it in a declared folder. A
  later step's file or link there is discarded with "a declared it first", which isn't an error. It
  isn't used even if `a` fails, since the path would then have different bytes on different runs.
- A later step's folder there is reported as merged, and what's in it is published. The owner's mode
  and times stand, even if the later step made its own folder private. If the owner's folder wasn't
  published, the later one is discarded with "a declared it first".
- Where one step has a file or a link and another has or needs a folder, the earlier one keeps the
  path. The later one's outputs at and below it are discarded with "a declared it first", and the run
  exits with 1. A file that lost its path in that way doesn't keep a third step out of the folder.
- A failed step owns every path in its declared folders that no earlier step owns. Later steps'
  outputs there, folders too, are discarded with "a declared it first".
- A failed step's declared folder, and all that's in it, are discarded with "the step failed", even
  where an earlier step owns the path. A file that it names elsewhere gets "a declared it first".
- If several earlier steps stand in an output's way, the report names the first of them.
- A step that also names a file inside its own folder has to write it, and gets one line for it.

## Rules for `--prune`
- A link is removed and never followed. A `removed` line comes after the other lines for its path.
- Room is made for each output just before it's published, and only while no step has failed and no
  output is known to be missing. A file or a link replaces all but a folder with no `removed` line.
- If part of what's in an output's way can't be removed, standard error says so and the rest of it
  still goes. The output is then discarded as it would be without `--prune`.
- If a step failed or an output is missing, standard error says after the report that `--prune` was
  skipped. It doesn't if an interrupt was the only cause.
- An interrupt stops the pruning, and after an earlier one nothing is pruned. If nobody is reading
  pruning's errors, they may hold up the interrupt for 5 seconds.
- A folder that's only above outputs is opened to its owner before they're published, and gets a new
  one's mode after the pruning. It gets its old mode back if anything stale is left in it at any
  depth, if it or a folder above it can't be listed, or if the pruning is skipped or interrupted. A
  killed run may leave it open to its owner. It keeps its owner, group and ACL.
- A stale folder that has to stay keeps its mode, and has its times clamped. A killed run may leave
  it open to its owner, and doesn't report what it had removed.
- On a disk that ignores case, an old name that an output was published under stays as it's spelled,
  and no room is made by removing what this run has published.
- It's also refused if the list is given as a link that's in the output folder, or if a disk error
  keeps it from finding out where the list or the current folder is. A copy of the list, or another
  link to it, is pruned like anything else.

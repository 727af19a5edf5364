# Notes

## Open questions about the spec
- **Should a failed step stop the others?** Here it doesn't. The others finish, and their outputs
  are published, so that the tree never depends on which steps had ended by then.
- **If two steps declare a path, whose file is published?** Here it's the one that comes first in
  the list, and that isn't an error. If that step fails, the other's file isn't used in its place,
  since the same path would then have different bytes on different runs.
- **Can an output be a folder or a link?** Here it has to be a regular file.
- **Should a folder keep the mode that a step gave it?** Here it doesn't, so a folder that a step
  made private is published as the umask has it.
- **Should one folder that can't be tidied stop the rest?** Here, if the staging folder can't be
  removed or a folder's times can't be set, the run exits with 1. The files stay published, but the
  remaining folders aren't clamped, and the new names aren't synced.

## Rules that must always hold
1. Outputs are published in byte-wise order of their paths, whatever order the steps finish in.
2. No path is published twice in a run, even if two steps declare it.
3. No published file has a time later than the source epoch, and an earlier time is kept.
4. A destination has its old file or the whole new one. Nothing that a failed or cancelled step
   wrote is ever published.
5. Every staged file is published or removed, and the report says which.
6. If the steps write the same files, the tree and the report are the same, however they're timed.

## Other rules
- Nothing is published until every step has ended, so a step can't use another's outputs. An
  interrupt before then publishes nothing, and a later one publishes a first part of the order.
- An output path is relative, with no empty, `.` or `..` part, and isn't in `.emit-staging`. A list
  that has any other, that declares both `a` and `a/b`, or that has an unknown field, is refused
  before any step runs.
- A step fails if it exits with an error, leaves out a declared output, or has a process still
  running 2 seconds after its shell ends. That process is killed. A step also fails if its folder
  can't be listed when it ends.
- If the machine has no descriptors or processes left to start a step's shell, the step waits until
  another has ended, so fewer than `--jobs` may run. It only fails if no other is running. What a
  step can't start itself, once it's running, is its own failure.
- A step has no standard input and no time limit, and isn't sandboxed. What it writes outside
  `$STAGE` isn't tracked. It doesn't get the descriptors that this program inherited, such as those
  of make's jobserver.
- If standard error isn't being read, up to 64 MiB of what the steps print is kept for it. Past that
  the steps wait, and those 2 seconds still run. Publishing waits until it has all been written, and
  an interrupt drops what's left.
- A cancelled step gets SIGTERM, and SIGKILL 3 seconds later. What it prints meanwhile isn't shown.
- A second Ctrl-C, or 5 minutes of cleaning up, ends the program without a report.
- A file that its step didn't declare is discarded and reported, and isn't an error. If a disk error
  keeps those files from being listed, standard error says so, and they're removed unreported.
- If a rename fails, the folders that were made for it stay, empty and with their times unclamped.
- If the outputs can't be synced, they're all discarded, since a second try can't be trusted.
- An output replaces the file or link at its destination. It's discarded if a folder is there, or if
  a file or a link is where one of its folders should be. The other outputs are still published.
- Other files in the output folder are left alone, as is the old file at a discarded output's path.
  So start with an empty folder for a tree that holds just this run's files.
- On a disk that ignores case, only the first in order of two paths like `A` and `a` is published,
  and the run fails.
- Modification and access times are clamped, on the outputs, the folders above them and the output
  folder itself. Linux doesn't let a program set change or birth times, and reading a file later may
  move its access time.
- An output keeps the mode that its step gave it, even one that its owner can't read, and new
  folders follow the umask.
- An output that's a hard link is copied as soon as its step ends, with the bytes, times, mode,
  owner, group and extended attributes that it has then. So another step that uses the source at the
  same time can still change those. The source gets its access time back, if this user owns it.
- If this user can't give that copy the same owner or group, it gets this user's. But the step fails
  if the copy would then run as someone else or give another group its rights, or if the link or one
  of its attributes can't be copied.
- Files are staged in `.emit-staging` in the output folder. A killed run leaves that behind, and the
  next run removes it.
- One run uses an output folder at a time. Another waits for 5 seconds, and then exits with 2. Steps
  hold that lock as descriptor 63.
- The report is sorted by path, and then by the steps' order. A path or a name that has a space, a
  quote or a control character is written as a JSON string.

# Notes

## Open questions about the spec
- **Should a failed step stop the others?** Here it doesn't. The others finish, and their outputs
  are published, so that the tree never depends on which steps had ended by then.
- **If two steps declare a path, whose file is published?** Here it's the one that comes first in
  the list, and that isn't an error. If that step fails, the other's file isn't used in its place,
  since the same path would then have different bytes on different runs.
- **Can an output be a folder or a link?** Here it has to be a regular file.

## Rules that must always hold
1. Outputs are published in byte-wise order of their paths, whatever order the steps finish in.
2. No path is published twice in a run, even if two steps declare it.
3. No published file has a time later than the source epoch, and an earlier time is kept.
4. A destination has its old file or the whole new one. Nothing that a failed or cancelled step
   wrote is ever published.
5. Every staged file is published or removed, and the report says which.
6. If the steps write the same files, the tree and the report are the same, however they're timed.

# emit

Runs build steps at the same time, and then publishes their outputs in byte-wise sorted order, with
their times clamped to the release's source epoch. If the steps write the same files, the output
tree is the same on every run, however they were timed.

## Running it
`stet build` writes the program to tmp/main. It needs Linux and `sh`.

List the steps in a JSON file. Each `run` is a shell line, which starts in the current folder and
writes its `outputs` below `$STAGE`. The folders that they need are already there.

```sh
cat > steps.json <<'END'
[
  {"name": "docs", "run": "sleep 1; gzip -n < SPEC.md > \"$STAGE/doc/spec.gz\"", "outputs": ["doc/spec.gz"]},
  {"name": "version", "run": "echo 1.0 > \"$STAGE/version\"", "outputs": ["version"]},
  {"name": "broken", "run": "echo half > \"$STAGE/notes\"; exit 3", "outputs": ["notes"]}
]
END
tmp/main steps.json --out dist --epoch 1700000000
```
```text
emit: step broken failed: exit code 3
published doc/spec.gz from docs
discarded notes from broken: the step failed
published version from version
```

The report goes to standard output. Errors, and all that the steps print, go to standard error.

| Option | Meaning |
|-|-|
| `-o`, `--out FOLDER` | Where to publish. It's created if it's missing. |
| `--epoch SECONDS` | The source epoch, which steps get as `$SOURCE_DATE_EPOCH`. That variable is also its default. |
| `-j`, `--jobs N` | The most steps to run at once. The default is one for each CPU. |

It exits with 0 if every step succeeded and every declared path was published, with 2 if it couldn't
start, and otherwise with 1. On SIGINT, SIGTERM or SIGHUP it stops the steps, discards what it hasn't
published, prints the report and ends by that signal. NOTES.md has the finer rules.

## How it's checked
**Proved**
- Outputs are published in byte-wise order of their paths, and no path twice in a run.
- A path is only published from the first step that declares it.
- Nothing is published from a step that's recorded as failed or cancelled. That each step's exit is
  recorded against the right step is only tested.
- A file is published by a single rename, and only after its times have been clamped.
- Clamping gives the earlier of a time and the epoch.

**Checked by the compiler:** each staged output is either published or discarded, and the
staging folder is closed, on every path but a panic.

**Checked on every run:** a file's times are read back after they're set, and it isn't published if
the disk kept a later one.

**Only tested**
- Every output of a successful step does get published, and the report lists each staged file.
  Generated runs are compared with a model, and two real builds of 20,000 files with each other.
- After a signal, a kill, a power cut or a disk error, each destination has its old file or the whole
  new one, and nothing stays staged past the next run.
- Reading the list and refusing bad paths, running and stopping steps, the folders' times, and two
  runs on one folder.

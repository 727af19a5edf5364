# Reviews

## 2027-01-07, at d994fc7
Tried on the built program, mostly with `--prune`: about 50 spellings of the output folder and the
list, odd names, read-only and sticky folders, other users' files, failed steps, an interrupt while
pruning, two runs at once, one run inside another, 200,000 stale paths and 5,000 steps. Modes were
enforced for real, by giving up root's right to ignore them. In 1,050 generated runs, three to an
output folder, the `removed` lines named just what was gone, and exit code 0 gave the same paths as
an empty folder. Not tried: mounts, a disk that ignores case, and power cuts.

### Bugs, worst first
**1. A folder keeps the last release's epoch, so the release isn't reproducible.**
```sh
echo '[{"name":"a","run":"echo x > \"$STAGE/usr/bin/f\"","outputs":["usr/bin/f"]}]' > s.json
tmp/main s.json --out used  --epoch 1000000000 --prune
tmp/main s.json --out used  --epoch 1700000000 --prune
tmp/main s.json --out fresh --epoch 1700000000 --prune
for t in used fresh; do tar --sort=name -cf $t.tar -C $t .; done; cmp used.tar fresh.tar
```
- Right: the archives are the same. SPEC.md wants the tree identical on every run, and README.md says
  that with `--prune` it "doesn't depend on what was built there before". A new release normally has
  a later epoch.
- Seen: every run exits with 0, and the archives differ. `used/usr` has the modification time
  1000000000, and `fresh/usr` has 1700000000. It also happens without `--prune`.

**2. Pruning a very deep folder takes minutes.** Such a tree is rare, but a runaway copy leaves one.
```sh
echo '[]' > s.json; mkdir out
python3 -c "
import os
os.chdir('out')
for _ in range(3000): os.mkdir('dd'); os.chdir('dd')"
tmp/main s.json --out out --epoch 1000 --prune
```
- Right: a second or so. The ticket says "at any depth", and `rm -r` takes 0.15 s.
- Seen, with a list of one small step: 8 minutes, nearly all of it CPU. The result was right. 1,300
  levels took 0.5 s and 1,500 took 17 s. With the name `node_modules`, 500 levels took 4 s and 800
  took 21 s.

**3. A list that's given as a link in the output folder is pruned, if the link has a second name,**
as `cp -al` gives it.
```sh
echo '[]' > steps.json; mkdir out; ln -s ../steps.json out/s.json; ln out/s.json second
tmp/main out/s.json --out out --epoch 1000 --prune
```
- Right: exit code 2, as without `second`. NOTES.md says that it's refused "if the list is given as
  a link that's in the output folder".
- Seen: it runs, and prints `removed s.json`. The real list is unharmed.

### For the owner to decide
Each of these was seen, and the ticket or NOTES.md allows it.
- **A failed run still prunes the last good release.** One run publishes `l.1` and a link `l` to it.
  The next declares `l.2` and `l`, and fails. `l.1` is removed and `l` stays, dangling, so the folder
  has neither version. It exits with 1. Should a run that failed prune at all?
- **If an output changes its kind, every run exits with 1** until the old one is removed by hand, as
  when the link `u/lib64` becomes a folder. That's the sort of version bump that `--prune` is for.
- **A failed step's declared folder isn't pruned,** even if another step published it. The ticket
  has no such exception.
- **A folder that's only above an output keeps an earlier run's mode.** If `u/` was once published
  with mode 700, and now just `u/f` is declared, it's still 700 after `--prune` and exit code 0. In
  an empty folder it would be 755. If it's read-only, what's stale in it can't be removed.
- **`--prune` ignores the lock of an output folder inside its own.** Pruning `out` removed the
  staging folder of a run that was building `out/sub`, and that run failed.
- **The refusal doesn't see every way to the list.** `cat lists/s.json | tmp/main /dev/stdin --out
  lists --prune` removes the list. With `out/l -> ../lists`, the list `out/l/s.json` is accepted and
  that link is removed.
- **A link that spells `$STAGE` another way,** such as `/$STAGE/x`, is published and dangles.
- **A sparse file that's a hard link is filled in.** An empty 2 GiB image took 2 GiB once published.

## 2027-01-07, a second review, at f75b9af
The code is as it was, so the bugs above are still open. This one tried running steps and publishing,
on the built program: steps that end while it's busy or suspended, steps that leave processes or
replace `$STAGE`, odd lists, epochs and folder names, closed, full and slow output streams, 3 GiB of
log, 200,000 outputs and 20,000 steps. In 500 runs that were sent a signal or killed at a random
time, each destination was old or whole, and a first part of the order was published. 150 generated
trees kept their bytes, modes, earlier times and files' attributes, with modes enforced. Not tried:
mounts, another user, a full disk, a disk that ignores case, and power cuts.

### Bugs, worst first
Both inputs use a large step, which ends just before `b` does. They only wait for `a.done` to make
that happen each time, so remove it between runs.
```sh
mkdir tree; (cd tree; seq 100000 | xargs touch)
```

**1. What a failed step wrote is published, as the output of a step that had ended before it began.**
```sh
head -c 100M /dev/zero > big; echo good > v
cat > s.json <<'EOF'
[{"name":"a","run":"cp -al tree \"$STAGE\"; touch a.done","outputs":["tree/"]},
 {"name":"b","run":"until [ -e a.done ]; do sleep 0.1; done; sleep 0.5; ln big v \"$STAGE\"; date >&2","outputs":["big","v"]},
 {"name":"c","run":"date >&2; echo broken > v; exit 1","outputs":[]}]
EOF
tmp/main s.json --out out --epoch 1000 -j 2 | grep -v tree/; cat out/v
```
- Right: `good`, as with `-j 1`. The dates show that `c` starts 6 to 8 seconds after `b` has ended,
  so they never use `v` at the same time. NOTES.md says that a hard link is copied "as soon as its
  step ends, with the bytes … that it has then", and rule 4 that nothing a failed step wrote is ever
  published. README.md says that the copy is made before the next step starts.
- Seen, in 3 runs of 3: `published v from b`, and `out/v` holds `broken`. If `c` succeeds, the run
  exits with 0 and has the same wrong bytes. With an empty `big`, it held `good`.

**2. A good step that logs through `tee` fails, if it ends just after a large step or during Ctrl-Z.**
```sh
cat > b.sh <<'EOF'
exec > >(tee b.log) 2>&1
until [ -e a.done ]; do sleep 0.1; done; sleep 0.5
seq 20000; echo x > "$STAGE/g"
EOF
echo '[{"name":"a","run":"cp -al tree \"$STAGE\"; touch a.done","outputs":["tree/"]},
       {"name":"b","run":"bash b.sh","outputs":["g"]}]' > s.json
tmp/main s.json --out out --epoch 1000 -j 2 2> log | grep -v tree/; grep emit: log
```
- Right: `published g from b` and exit code 0, as with `-j 1`. By rule 6, the tree and the report
  don't depend on timing. NOTES.md only lets a step be held up by its printing once 64 MiB is unread,
  and here standard error is a file.
- Seen, in 3 runs of 3: `step b failed: it left a process running`, `g` is discarded, and it exits
  with 1. The step's log stops at about line 12,770.
- It also happens if `a` writes 400,000 plain files, with no links. With `b` alone, it happens if you
  press Ctrl-Z, touch `a.done`, and type `fg` 4 seconds later. It depends on how much `b` prints at
  its end: 73 KB and 133 KB failed, and 49 KB and 169 KB didn't.

### For the owner to decide
Each of these was seen, with exit code 0, and NOTES.md or README.md allows it or is silent.
- **A folder that its step made private can be published open to others,** with no warning. Should
  any of these fail the step, as a hard link's copy does if it would give another group its rights?
  - The step runs `mkdir -p -m 700 "$STAGE/p"` and declares `p/`. It's already there, so it's 755.
  - The step runs `chmod 700 "$STAGE/p"` and declares only `p/key`. `p` is 755.
  - A later step puts a key in its `etc/keys/` of mode 700, and an earlier one has that folder at 755.
  - A folder of mode 700 has an ACL that lets one more user write. It's published as 770 with no
    ACL, so its whole group may now read and write.
  - A folder of mode 2770 is given to a group. It's published as 2770, with this user's group.
- **A folder loses its extended attributes,** though a file keeps them. NOTES.md only names ACLs.
- **Hard links among a step's own outputs each become a copy.** A 2 MiB program with 300 more names,
  as BusyBox can be installed, took 603 MiB once published.
- **If a step moves the output folder aside,** as with `mv out old; mkdir out`, the outputs of steps
  that have ended are reported as published, but they're in `old` and `out` is empty.

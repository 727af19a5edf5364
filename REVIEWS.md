# Reviews

## 2027-01-07, at d994fc7
Tried on the built program, mostly with `--prune`: about 50 spellings of the output folder and the
list, odd names, read-only and sticky folders, other users' files, failed steps, an interrupt while
pruning, two runs at once, one run inside another, 200,000 stale paths and 5,000 steps. Modes were
enforced for real, by giving up root's right to ignore them. In 1,050 generated runs, three to an
output folder, the `removed` lines named just what was gone, and exit code 0 gave the same paths as
an empty folder. Not tried: mounts, a disk that ignores case, and power cuts.

### Bugs, worst first
**1. A folder keeps the last release's epoch, so the release isn't reproducible.**
```sh
echo '[{"name":"a","run":"echo x > \"$STAGE/usr/bin/f\"","outputs":["usr/bin/f"]}]' > s.json
tmp/main s.json --out used  --epoch 1000000000 --prune
tmp/main s.json --out used  --epoch 1700000000 --prune
tmp/main s.json --out fresh --epoch 1700000000 --prune
for t in used fresh; do tar --sort=name -cf $t.tar -C $t .; done; cmp used.tar fresh.tar
```
- Right: the archives are the same. SPEC.md wants the tree identical on every run, and README.md says
  that with `--prune` it "doesn't depend on what was built there before". A new release normally has
  a later epoch.
- Seen: every run exits with 0, and the archives differ. `used/usr` has the modification time
  1000000000, and `fresh/usr` has 1700000000. It also happens without `--prune`.

**2. Pruning a very deep folder takes minutes.** Such a tree is rare, but a runaway copy leaves one.
```sh
echo '[]' > s.json; mkdir out
python3 -c "
import os
os.chdir('out')
for _ in range(3000): os.mkdir('dd'); os.chdir('dd')"
tmp/main s.json --out out --epoch 1000 --prune
```
- Right: a second or so. The ticket says "at any depth", and `rm -r` takes 0.15 s.
- Seen, with a list of one small step: 8 minutes, nearly all of it CPU. The result was right. 1,300
  levels took 0.5 s and 1,500 took 17 s. With the name `node_modules`, 500 levels took 4 s and 800
  took 21 s.

**3. A list that's given as a link in the output folder is pruned, if the link has a second name,**
as `cp -al` gives it.
```sh
echo '[]' > steps.json; mkdir out; ln -s ../steps.json out/s.json; ln out/s.json second
tmp/main out/s.json --out out --epoch 1000 --prune
```
- Right: exit code 2, as without `second`. NOTES.md says that it's refused "if the list is given as
  a link that's in the output folder".
- Seen: it runs, and prints `removed s.json`. The real list is unharmed.

### For the owner to decide
Each of these was seen, and the ticket or NOTES.md allows it.
- **A failed run still prunes the last good release.** One run publishes `l.1` and a link `l` to it.
  The next declares `l.2` and `l`, and fails. `l.1` is removed and `l` stays, dangling, so the folder
  has neither version. It exits with 1. Should a run that failed prune at all?
- **If an output changes its kind, every run exits with 1** until the old one is removed by hand, as
  when the link `u/lib64` becomes a folder. That's the sort of version bump that `--prune` is for.
- **A failed step's declared folder isn't pruned,** even if another step published it. The ticket
  has no such exception.
- **A folder that's only above an output keeps an earlier run's mode.** If `u/` was once published
  with mode 700, and now just `u/f` is declared, it's still 700 after `--prune` and exit code 0. In
  an empty folder it would be 755. If it's read-only, what's stale in it can't be removed.
- **`--prune` ignores the lock of an output folder inside its own.** Pruning `out` removed the
  staging folder of a run that was building `out/sub`, and that run failed.
- **The refusal doesn't see every way to the list.** `cat lists/s.json | tmp/main /dev/stdin --out
  lists --prune` removes the list. With `out/l -> ../lists`, the list `out/l/s.json` is accepted and
  that link is removed.
- **A link that spells `$STAGE` another way,** such as `/$STAGE/x`, is published and dangles.
- **A sparse file that's a hard link is filled in.** An empty 2 GiB image took 2 GiB once published.

#!/bin/sh
# Prunes the output folder after real steps, on the real disk.
set -eu
. "$(dirname "$0")/helpers.sh"

paths_in() { (cd "$1" && find . -mindepth 1 -printf '%P\n' | LC_ALL=C sort | xargs); }

# A version bump leaves nothing of the last release, and doesn't follow its link.
mkdir keep
echo p > keep/precious
cat > v1.sh <<'END'
set -e
cd "$STAGE/usr"
mkdir lib ro
echo 1 > lib/libf.so.1.1
ln -s libf.so.1.1 lib/libf.so
echo r > ro/r
ln -s ../../keep far
chmod 555 lib ro
END
cat > v2.sh <<'END'
set -e
cd "$STAGE/usr"
mkdir empty lib
echo 2 > lib/libf.so.1.2
ln -s libf.so.1.2 lib/libf.so
chmod 555 lib
touch -d @500 lib
END
for v in v1 v2; do
  cat > "$v.json" <<END
[{"name": "install", "run": "sh $v.sh", "outputs": ["usr/"]},
 {"name": "notes", "run": "echo $v > \$STAGE/doc/$v/notes", "outputs": ["doc/$v/notes"]}]
END
done
emit_expecting 0 v1.json out --prune <<'END'
published doc/v1/notes from notes
published usr/ from install
published usr/far from install
published usr/lib/ from install
published usr/lib/libf.so from install
published usr/lib/libf.so.1.1 from install
published usr/ro/ from install
published usr/ro/r from install
END
emit_expecting 0 v2.json out --prune <<'END'
removed doc/v1/
removed doc/v1/notes
published doc/v2/notes from notes
published usr/ from install
published usr/empty/ from install
removed usr/far
published usr/lib/ from install
published usr/lib/libf.so from install
removed usr/lib/libf.so.1.1
published usr/lib/libf.so.1.2 from install
removed usr/ro/
removed usr/ro/r
END
[ -f keep/precious ] || fail "a link was followed"
(
  cd out
  [ "$(stat -c '%X %Y' . doc doc/v2 usr | uniq)" = "1000000000 1000000000" ] || fail "late time"
  [ "$(stat -c '%a %X %Y' usr/lib)" = "555 500 500" ] || fail "a folder lost its mode or times"
  chmod u+w usr/lib
)
[ "$(paths_in out)" = \
  "doc doc/v2 doc/v2/notes usr usr/empty usr/lib usr/lib/libf.so usr/lib/libf.so.1.2" ]

# Other things stay without the option, and with it they're sorted in with the other lines.
rm -r out
mkdir -p out/a out/d/e out/d/gone
for path in .hidden a.txt a/b a0 d/e/f d/e/g d/gone/z scratch "x y"; do echo old > "out/$path"; done
cat > steps.json <<'END'
[{"name": "a", "run": "echo new > \"$STAGE/d/e/f\"; echo junk > \"$STAGE/scratch\"",
  "outputs": ["d/e/f"]}]
END
emit_expecting 0 steps.json out <<'END'
published d/e/f from a
discarded scratch from a: the step didn't declare it
END
emit_expecting 0 steps.json out --prune <<'END'
removed .hidden
removed a.txt
removed a/
removed a/b
removed a0
published d/e/f from a
removed d/e/g
removed d/gone/
removed d/gone/z
discarded scratch from a: the step didn't declare it
removed scratch
removed "x y"
END

# It's refused where it would remove the sources or the list.
refused() {
  emit_expecting 2 "$@" --prune < /dev/null
  grep -q -e --prune log || fail "no reason in: $(cat log)"
}

mkdir out/lists
cp steps.json out/lists
ln -s ../steps.json out/link.json
ln -s out dist
refused steps.json keep/..
refused steps.json missing/..
refused out/lists/steps.json ./out/
refused out/lists/steps.json dist
refused dist/link.json out
(cd keep && refused ../steps.json ..)

# A list from a pipe is in no folder. Pipes, odd names and sticky folders are pruned like the rest.
mkdir -m 1777 out/tmp
mkfifo out/tmp/pipe
ln keep/precious "out/tmp/$(printf '\200')"
cat steps.json | "$PROGRAM" /dev/stdin --out out --epoch 0 --prune > report
[ "$(paths_in out)" = "d d/e d/e/f" ]
[ "$(grep -c '^removed ' report)" = 6 ]

# A link to $STAGE itself fails its step, and one that only begins like it doesn't.
cat > steps.json <<'END'
[{"name": "inward", "run": "ln -s \"$STAGE\" \"$STAGE/top\"", "outputs": ["top"]},
 {"name": "beside", "run": "ln -s \"$STAGE.old\" \"$STAGE/near\"", "outputs": ["near"]}]
END
emit_expecting 1 steps.json links <<'END'
published near from beside
discarded top from inward: the step failed
END
grep -q inward log || fail "no reason in: $(cat log)"

# Room is made for outputs that changed their kind, but not by a run in which a step failed.
cat > v1.json <<'END'
[{"name": "install", "outputs": ["usr/"], "run":
  "cd $STAGE/usr; mkdir lib; echo 1 > lib/libf.so.1; ln -s libf.so.1 lib/libf.so; ln -s ../../keep lib64"},
 {"name": "docs", "run": "cd $STAGE; echo 1 > doc/a/x; echo 1 > man", "outputs": ["doc/a/x", "man"]}]
END
cat > failing.json <<'END'
[{"name": "install", "run": "exit 3", "outputs": ["usr/lib/libf.so", "usr/lib/libf.so.2"]},
 {"name": "docs", "run": "cd $STAGE; echo 2 > doc/a; echo 2 > news", "outputs": ["doc/a", "news"]}]
END
cat > v2.json <<'END'
[{"name": "install", "outputs": ["usr/"],
  "run": "cd $STAGE/usr; mkdir lib64; echo 2 > lib64/libf.so.2; ln -s lib64 lib"},
 {"name": "docs", "run": "cd $STAGE; echo 2 > doc/a; echo 2 > man/f.1", "outputs": ["doc/a", "man/f.1"]}]
END
kept=$(paths_in keep)
"$PROGRAM" v1.json --out kinds --epoch 500 --prune > report
emit_expecting 1 failing.json kinds --prune <<'END'
discarded doc/a from docs: "kinds/doc/a": it's a folder
published news from docs
discarded usr/lib/libf.so from install: the step failed
discarded usr/lib/libf.so.2 from install: the step failed
END
grep -q -e '--prune was skipped' log || fail "no word of it in: $(cat log)"
emit_expecting 0 v2.json kinds --prune <<'END'
published doc/a from docs
removed doc/a/
removed doc/a/x
removed man
published man/f.1 from docs
removed news
published usr/ from install
published usr/lib from install
removed usr/lib/
removed usr/lib/libf.so
removed usr/lib/libf.so.1
removed usr/lib64
published usr/lib64/ from install
published usr/lib64/libf.so.2 from install
END
[ "$(paths_in keep)" = "$kept" ] || fail "a link was followed"
"$PROGRAM" v2.json --out new_kinds --epoch 1000000000 > report
for tree in kinds new_kinds; do tar --sort=name -cf "$tree.tar" -C "$tree" .; done
cmp kinds.tar new_kinds.tar

# A file in the way of a shared folder keeps every step out of it, until --prune removes it.
mkdir shared
for path in d z; do echo old > "shared/$path"; done
cat > steps.json <<'END'
[{"name": "a", "run": "echo a > \"$STAGE/d/same\"", "outputs": ["d/"]},
 {"name": "b", "run": "cd \"$STAGE\"; echo b > d/b; echo b > d/same; echo b > e",
  "outputs": ["d/", "e"]}]
END
emit_expecting 1 steps.json shared <<'END'
discarded d/ from a: "shared/d": it isn't a folder
discarded d/ from b: a declared it first
discarded d/b from b: "shared/d": it isn't a folder
discarded d/same from a: "shared/d": it isn't a folder
discarded d/same from b: a declared it first
published e from b
END
emit_expecting 0 steps.json shared --prune <<'END'
removed d
published d/ from a
merged d/ from b
published d/b from b
published d/same from a
discarded d/same from b: a declared it first
published e from b
removed z
END

# What a killed run left staged goes unreported, but a deeper folder of that name is just stale.
mkdir -p killed/.emit-staging/0 killed/d/.emit-staging
for path in .emit-staging/0/half d/.emit-staging/x z; do echo old > "killed/$path"; done
echo '[]' > steps.json
emit_expecting 0 steps.json killed --prune <<'END'
removed d/
removed d/.emit-staging/
removed d/.emit-staging/x
removed z
END

# Folders that are only above outputs end up like new ones, whatever the umask, and whether or not
# the folder that they're in hands down its set-group-ID bit.
cat > v1.json <<'END'
[{"name": "a", "outputs": ["usr/bin/f", "u/", "ro/", "g/"], "run":
  "cd $STAGE; mkdir g/d; touch usr/bin/f u/f u/old ro/f; chmod 700 u; chmod 555 ro"}]
END
cat > v2.json <<'END'
[{"name": "a", "outputs": ["g/"], "run": "chmod $SHARED $STAGE/g"},
 {"name": "b", "outputs": ["usr/bin/f", "u/f", "ro/f", "g/d/e/f"],
  "run": "cd $STAGE; touch usr/bin/f u/f ro/f g/d/e/f"}]
END
for setting in "022 755 00755" "027 2770 00750" "002 700 2775"; do (
  set -- $setting
  umask "$1"
  export SHARED="$3"
  mkdir -m "$2" "used$1" "fresh$1"
  "$PROGRAM" v1.json --out "used$1" --epoch 1000000000 --prune > report
  for tree in "used$1" "fresh$1"; do
    "$PROGRAM" v2.json --out "$tree" --epoch 1700000000 --prune > report
    tar --sort=name -cf "$tree.tar" -C "$tree" .
  done

  cmp "used$1.tar" "fresh$1.tar"
  [ "$(stat -c '%a %Y' "used$1")" = "$2 1700000000" ] || fail "the output folder is wrong"
) done

# Of 20,000 files in 200 folders, half are stale, and the result is as in an empty folder.
cat > many.sh <<'END'
set -e
cd "$STAGE/usr"
for folder in $(seq "$1" $(($1 + 199))); do
  mkdir "d$folder"
  (cd "d$folder" && touch $(seq 100))
done
END
for first in 1 101; do
  echo "[{\"name\": \"s\", \"run\": \"sh many.sh $first\", \"outputs\": [\"usr/\"]}]" > steps.json
  "$PROGRAM" steps.json --out used --epoch 1000000000 --prune > report
done

"$PROGRAM" steps.json --out fresh --epoch 1000000000 > /dev/null
for tree in used fresh; do tar --sort=name -cf "$tree.tar" -C "$tree" .; done
cmp used.tar fresh.tar
[ "$(cut -d ' ' -f 1 report | sort | uniq -c | xargs)" = "20201 published 10100 removed" ]
cut -d ' ' -f 2 report | LC_ALL=C sort --check --unique

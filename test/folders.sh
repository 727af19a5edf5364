#!/bin/sh
# Publishes folders and links with real steps, on the real disk.
set -eu
. "$(dirname "$0")/helpers.sh"

# An installed tree, whose times and modes survive its being listed, emptied and filled.
cat > install.sh <<'END'
set -e
cd "$STAGE"
mkdir -p usr/lib usr/empty usr/ro usr/tmp
echo so > usr/lib/libf.so.1
ln -s libf.so.1 usr/lib/libf.so
ln -s / usr/tmp/root
echo h > usr/.hidden
echo r > usr/ro/r
echo t > usr.txt
echo 0 > usr0
echo junk > scratch
chmod 700 usr/empty
chmod 555 usr/ro
chmod 1777 usr/tmp
touch -d @500 usr/lib
END
cat > steps.json <<'END'
[{"name": "install", "run": "sh install.sh",
  "outputs": ["usr0", "usr/", "usr.txt", "usr/lib/libf.so.1"]}]
END
emit_expecting 0 steps.json out <<'END'
discarded scratch from install: the step didn't declare it
published usr.txt from install
published usr/ from install
published usr/.hidden from install
published usr/empty/ from install
published usr/lib/ from install
published usr/lib/libf.so from install
published usr/lib/libf.so.1 from install
published usr/ro/ from install
published usr/ro/r from install
published usr/tmp/ from install
published usr/tmp/root from install
published usr0 from install
END

# A second run fills the read-only folder, replaces a link in the sticky one, and leaves the rest.
cat > again.sh <<'END'
set -e
cd "$STAGE/usr"
mkdir ro tmp
echo new > ro/r
ln -s /no/such/place tmp/root
chmod 555 ro
chmod 1777 tmp
chmod 750 .
END
echo '[{"name": "again", "run": "sh again.sh", "outputs": ["usr/"]}]' > steps.json
emit_expecting 0 steps.json out <<'END'
published usr/ from again
published usr/ro/ from again
published usr/ro/r from again
published usr/tmp/ from again
published usr/tmp/root from again
END
(
  cd out/usr
  [ "$(stat -c '%X %Y' . empty ro ro/r lib/libf.so lib/libf.so.1 | uniq)" = "1000000000 1000000000" ] ||
    fail "late time"
  [ "$(stat -c '%X %Y' lib)" = "500 500" ] || fail "a folder lost its early times"
  [ "$(stat -c %a . empty ro tmp | xargs)" = "750 700 555 1777" ] || fail "a folder lost its mode"
  [ "$(readlink lib/libf.so tmp/root | xargs)" = "libf.so.1 /no/such/place" ] || fail "wrong target"
  [ "$(cat ro/r .hidden | xargs)" = "new h" ] || fail "wrong contents"
  chmod u+w ro
)

# A link that an earlier run published doesn't lead this one out of the output folder.
mkdir elsewhere
ln -s "$PWD/elsewhere" out/via
before=$(stat -c '%a %x %y %z' elsewhere)
cat > steps.json <<'END'
[{"name": "s", "run": "cd \"$STAGE/via\"; echo a > a; chmod 700 .", "outputs": ["via/"]}]
END
emit_expecting 1 steps.json out <<'END'
discarded via/ from s: "out/via": it's a symbolic link, which isn't followed
discarded via/a from s: "out/via": it's a symbolic link, which isn't followed
END
[ "$(stat -c '%a %x %y %z' elsewhere)" = "$before" ] || fail "a link was followed"

# What fails a step, and what doesn't.
cat > steps.json <<'END'
[{"name": "empty", "run": "true", "outputs": ["e/"]},
 {"name": "gone", "run": "rmdir \"$STAGE/g\"", "outputs": ["g/"]},
 {"name": "inward", "run": "echo x > \"$STAGE/i/x\"; ln -s \"$STAGE/i/x\" \"$STAGE/i/y\"",
  "outputs": ["i/"]},
 {"name": "links", "run": "ln -s v1.2 \"$STAGE/latest\"; ln -s /no/such/place \"$STAGE/m/far\"",
  "outputs": ["latest", "m/far"]},
 {"name": "pipe", "run": "echo x > \"$STAGE/p/x\"; mkfifo \"$STAGE/p/y\"", "outputs": ["p/"]}]
END
emit_expecting 1 steps.json out <<'END'
published e/ from empty
discarded g/ from gone: the step failed
discarded i/ from inward: the step failed
discarded i/x from inward: the step failed
discarded i/y from inward: the step failed
published latest from links
published m/far from links
discarded p/ from pipe: the step failed
discarded p/x from pipe: the step failed
discarded p/y from pipe: the step failed
END
grep -q '^emit: step pipe failed' log || fail "no reason in: $(cat log)"

cat > steps.json <<'END'
[{"name": "a", "run": "echo x > \"$STAGE/doc\"", "outputs": ["doc"]},
 {"name": "b", "run": "true", "outputs": ["doc/"]}]
END
emit_expecting 2 steps.json out < /dev/null
grep -q doc log || fail "no reason in: $(cat log)"

# 100 steps install 20,000 files and 100 links into shared folders, twice and with different timing.
cat > component.sh <<'END'
set -e
cd "$STAGE/usr"
mkdir $(seq -f d%g 50)
for file in $(seq 200); do echo "$1 $file" > "d$((file % 50 + 1))/$1.$file"; done
ln -s "d2/$1.1" "link$1"
echo "$1" > NOTICE
END
seq 100 | awk '{
  printf "%s{\"name\": \"s%d\", \"run\": \"sh component.sh %d\", ", (NR > 1 ? "," : "["), $1, $1
  print "\"outputs\": [\"usr/\"]}"
} END { print "]" }' > steps.json

for jobs in 1 32; do
  "$PROGRAM" steps.json --out "out$jobs" --epoch 1000000000 --jobs "$jobs" > "report$jobs"
  tar --sort=name -cf "tree$jobs.tar" -C "out$jobs" .
done

cmp tree1.tar tree32.tar
cmp report1 report32
[ "$(cut -d ' ' -f 1 report1 | sort | uniq -c | xargs)" = "99 discarded 5049 merged 20152 published" ]
grep '^published ' report1 | cut -d ' ' -f 2 | LC_ALL=C sort --check --unique
[ -z "$(find out1 -newermt @1000000000)" ]

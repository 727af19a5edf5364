#!/bin/sh
# Runs the built program, $PROGRAM, with real steps. It starts in an empty folder.
set -eu
. "$(dirname "$0")/helpers.sh"

# Each of these steps waits for the other, so they only end if they run at the same time.
mkfifo pipe
cat > steps.json <<'END'
[{"name": "sender", "run": "timeout 60 sh -c 'echo hello > pipe'", "outputs": []},
 {"name": "receiver", "run": "timeout 60 cat pipe", "outputs": []}]
END
emit_expecting 0 steps.json out < /dev/null
echo hello | diff - log

# The step that ends last has the first output, and one changes its working folder.
cat > steps.json <<'END'
[{"name": "slow", "run": "sleep 1; echo A > \"$STAGE/a\"", "outputs": ["a"]},
 {"name": "tool", "run": "cd \"$STAGE/bin\"; echo : > t; chmod +x t", "outputs": ["bin/t"]}]
END
rm -r out
emit_expecting 0 steps.json out <<'END'
published a from slow
published bin/t from tool
END
echo A | diff - out/a
[ -x out/bin/t ] || fail "an output lost its mode"

# The report is in byte-wise order, quotes what has a space, and has none of what the steps print.
cat > steps.json <<'END'
[{"name": "one", "outputs": ["é", "x y", "a", "B", "a.b", "a"],
  "run": "echo noise; cd \"$STAGE\"; for f in é \"x y\" a B a.b; do echo 1 > \"$f\"; done"},
 {"name": "two words", "run": "cd \"$STAGE\"; echo 2 > a; echo 2 > a-b", "outputs": ["a", "a-b"]}]
END
rm -r out
emit_expecting 0 steps.json out <<'END'
published B from one
published a from one
discarded a from "two words": one declared it first
published a-b from "two words"
published a.b from one
published "x y" from one
published é from one
END
echo noise | diff - log

# One invalid path has the whole list refused.
cat > steps.json <<'END'
[{"name": "good", "run": "echo 1 > \"$STAGE/a\"", "outputs": ["a"]},
 {"name": "bad", "run": "true", "outputs": ["d/../../x"]}]
END
emit_expecting 2 steps.json refused < /dev/null
grep -q "isn't a valid output path" log || fail "no reason in: $(cat log)"
[ ! -e refused ] || fail "a refused list was run"

# Clamping a hard link leaves its source alone, and the steps are told the epoch.
echo source > source
chmod 555 source
touch -d @1500000000 source
cat > steps.json <<'END'
[{"name": "link", "run": "ln source \"$STAGE/a\"", "outputs": ["a"]},
 {"name": "date", "run": "echo $SOURCE_DATE_EPOCH > \"$STAGE/d/b\"", "outputs": ["d/b"]}]
END
rm -r out
emit_expecting 0 steps.json out <<'END'
published a from link
published d/b from date
END
[ "$(stat -c '%X %Y' out out/a out/d out/d/b | uniq)" = "1000000000 1000000000" ] || fail "late time"
[ "$(stat -c '%Y %h' source)" = "1500000000 1" ] || fail "the source was changed"
[ "$(stat -c %a out/a)" = 555 ] || fail "the copy lost its mode"
diff source out/a
echo 1000000000 | diff - out/d/b

# Hard links keep a time that's before the epoch, though copying one reads the file that they share.
echo early > early
touch -m -d @500.25 early
touch -a -d @400.5 early
cat > steps.json <<'END'
[{"name": "one", "run": "ln early \"$STAGE/a\"", "outputs": ["a"]},
 {"name": "two", "run": "ln early \"$STAGE/b\"", "outputs": ["b"]}]
END
rm -r out
emit_expecting 0 steps.json out <<'END'
published a from one
published b from two
END
[ "$(stat -c '%.2X %.2Y' out/a out/b early | uniq)" = "400.50 500.25" ] || fail "lost an early time"

# Each hard link is a copy of its own, which a later step can't spoil through the source.
cat > steps.json <<'END'
[{"name": "link", "outputs": ["a", "b", "c"], "run": "sh link.sh"},
 {"name": "spoil", "run": "echo broken > v", "outputs": []}]
END
cat > link.sh <<'END'
set -e
echo good > v
echo w > w
touch -d @500 v
touch -d @1500000000 w
ln v "$STAGE/a"
ln v "$STAGE/b"
ln w "$STAGE/c"
END
rm -r out
"$PROGRAM" steps.json --out out --epoch 1000000000 --jobs 1 > report
printf 'published %s from link\n' a b c | diff - report
[ "$(stat -c %Y:%h out/a out/b out/c w | xargs)" = "500:1 500:1 1000000000:1 1500000000:1" ] ||
  fail "a hard link wasn't copied with its time"
[ "$(cat out/a out/b v | xargs)" = "good good broken" ] || fail "a later step spoiled an output"

# A link is published as it is, and is never followed, even on the way to an output.
mkdir elsewhere
echo mine > elsewhere/b
touch -d @1500000000 elsewhere/b
cat > steps.json <<'END'
[{"name": "link", "outputs": ["a"],
  "run": "ln -s \"$PWD/elsewhere/b\" \"$STAGE/a\"; touch -h -a -d @400.5 \"$STAGE/a\""},
 {"name": "via", "run": "rmdir \"$STAGE/d\"; ln -s \"$PWD/elsewhere\" \"$STAGE/d\"",
  "outputs": ["d/b"]}]
END
rm -r out
emit_expecting 1 steps.json out <<'END'
published a from link
discarded d from via: the step didn't declare it
discarded d/b from via: the step failed
END
[ "$(ls -A out)" = a ] || fail "something was published through a link"
[ "$(stat -c '%.1X %Y' out/a)" = "400.5 1000000000" ] || fail "a link has the wrong times"
[ "$(readlink out/a)" = "$PWD/elsewhere/b" ] || fail "a link's target was changed"
[ "$(stat -c '%X %Y' elsewhere/b)" = "1500000000 1500000000" ] || fail "a link was followed"
echo mine | diff - elsewhere/b

# A link that has a second name is copied, so that clamping it changes nothing outside.
ln -s /no/./such/place theirs
chown -h 12:34 theirs 2> /dev/null || true
touch -h -m -d @1500000000 theirs
touch -h -a -d @400 theirs
cat > steps.json <<'END'
[{"name": "twin", "run": "ln -P theirs \"$STAGE/a\"", "outputs": ["a"]}]
END
rm -r out
emit_expecting 0 steps.json out <<'END'
published a from twin
END
[ "$(stat -c '%X %Y %h' theirs)" = "400 1500000000 1" ] || fail "a link outside was changed"
[ "$(stat -c '%X %Y' out/a)" = "400 1000000000" ] || fail "a link's copy has the wrong times"
[ "$(stat -c '%u %g' out/a)" = "$(stat -c '%u %g' theirs)" ] || fail "a link's copy lost its owner"
[ "$(readlink out/a)" = /no/./such/place ] || fail "a link's copy has another target"

# A process that's left running may not have finished its file.
cat > steps.json <<'END'
[{"name": "hasty", "run": "(echo half; sleep 60) > \"$STAGE/a\" &", "outputs": ["a"]}]
END
rm -r out
emit_expecting 1 steps.json out <<'END'
discarded a from hasty: the step failed
END
grep -qx 'emit: step hasty failed: it left a process running' log || fail "no reason in: $(cat log)"
[ ! -e out/a ] || fail "half a file was published"

# However a step fails, it keeps its paths from a later step, whose other outputs are published.
cat > steps.json <<'END'
[{"name": "lazy", "run": "echo 1 > \"$STAGE/a\"", "outputs": ["a", "b"]},
 {"name": "hasty", "run": "echo half > \"$STAGE/c\"; sleep 8 &", "outputs": ["c"]},
 {"name": "shot", "run": "echo half > \"$STAGE/d\"; kill -9 $$", "outputs": ["d"]},
 {"name": "late", "run": "cd \"$STAGE\"; echo 2 > a; echo 2 > e", "outputs": ["a", "e"]}]
END
rm -r out
emit_expecting 1 steps.json out <<'END'
discarded a from lazy: the step failed
discarded a from late: lazy declared it first
discarded b from lazy: the step failed
discarded c from hasty: the step failed
discarded d from shot: the step failed
published e from late
END
grep -q 'hasty failed: it left a process running' log || fail "no reason in: $(cat log)"

# A cancelled step is killed with all that it started, even if it ignores SIGTERM.
cat > steps.json <<'END'
[{"name": "stubborn", "outputs": ["a"],
  "run": "trap '' TERM; echo half > \"$STAGE/a\"; sleep 60 & echo $! > pipe; wait"}]
END
rm -rf out
"$PROGRAM" steps.json --out out --epoch 0 > report &
emit=$!
sleeper=$(timeout 60 cat pipe)
kill -TERM "$emit"
code=0
wait "$emit" || code=$?
[ "$code" = 143 ] || fail "expected to end by SIGTERM, but got exit code $code"
echo 'discarded a from stubborn: the run was interrupted' | diff - report
[ -z "$(ls -A out)" ] || fail "a cancelled step left a file"
! kill -0 "$sleeper" 2> /dev/null || fail "a cancelled step left a process"

# After SIGKILL, what the old step still writes doesn't get into the next run's file.
cat > steps.json <<'END'
[{"name": "old", "outputs": ["a"],
  "run": "(echo > pipe; for i in $(seq 600); do echo old >> \"$STAGE/a\"; sleep 0.01; done) & wait"}]
END
"$PROGRAM" steps.json --out out --epoch 0 &
emit=$!
timeout 60 cat pipe > /dev/null
echo '[{"name": "new", "run": "echo new >> \"$STAGE/a\"; sleep 1", "outputs": ["a"]}]' > next.json
kill -KILL "$emit"
"$PROGRAM" next.json --out out --epoch 0 > report
echo new | diff - out/a
[ "$(ls -A out)" = a ] || fail "the killed run's files are still there"

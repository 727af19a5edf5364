#!/bin/sh
# Has a step end while the program is busy copying another step's 100,000 hard links.
set -eu
. "$(dirname "$0")/helpers.sh"

mkdir tree
(cd tree; seq 100000 | xargs touch)
head -c 100M /dev/zero > big
echo good > v

# Step b's tee outlasts its shell, and can only end if what it prints is read in time. Step c only
# starts when the program is done with a. By then b has ended, so c mustn't be able to spoil it.
cat > b.sh <<'END'
exec > >(tee b.log) 2>&1
until [ -e a.done ]; do sleep 0.1; done
sleep 0.5
ln big v "$STAGE"
seq 20000
END
cat > steps.json <<'END'
[{"name": "a", "run": "cp -al tree \"$STAGE\"; touch a.done", "outputs": ["tree/"]},
 {"name": "b", "run": "bash b.sh", "outputs": ["big", "v"]},
 {"name": "c", "run": "echo broken > v; exit 1", "outputs": []}]
END
code=0
"$PROGRAM" steps.json --out out --epoch 1000 -j 2 > report 2> log || code=$?
[ "$code" = 1 ] || fail "expected exit code 1, but got $code: $(tail -n 1 log)"
(seq 20000; echo 'emit: step c failed: exit code 1') | cmp - log || fail "$(grep emit: log)"
seq 20000 | cmp - b.log
echo good | diff - out/v

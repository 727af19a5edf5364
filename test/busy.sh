#!/bin/sh
# Has steps end while the program is busy with another step's outputs.
set -eu

fail() { echo "$*"; exit 1; }

mkdir tree
(cd tree; seq 100000 | xargs touch)

# It returns once step a has ended, and the program has begun to copy its hard links.
echo 'until [ -e a.done ]; do sleep 0.1; done; sleep 0.5' > after_a.sh

# Step c only starts when the program is done with a. By then b has ended, so c can't spoil it.
head -c 100M /dev/zero > big
echo good > v
cat > steps.json <<'END'
[{"name": "a", "run": "cp -al tree \"$STAGE\"; touch a.done", "outputs": ["tree/"]},
 {"name": "b", "run": "sh after_a.sh; ln big v \"$STAGE\"", "outputs": ["big", "v"]},
 {"name": "c", "run": "echo broken > v; exit 1", "outputs": []}]
END
code=0
"$PROGRAM" steps.json --out out --epoch 1000 -j 2 > report 2> log || code=$?
[ "$code" = 1 ] || fail "expected exit code 1, but got $code: $(cat log)"
echo good | diff - out/v

# Step b's tee outlasts its shell, and can only end if what it prints is read in time.
cat > b.sh <<'END'
exec > >(tee b.log) 2>&1
sh after_a.sh
seq 20000
echo x > "$STAGE/g"
END
cat > steps.json <<'END'
[{"name": "a", "run": "cp -al tree \"$STAGE\"; touch a.done", "outputs": ["tree/"]},
 {"name": "b", "run": "bash b.sh", "outputs": ["g"]}]
END
rm -r a.done out
"$PROGRAM" steps.json --out out --epoch 1000 -j 2 > report 2> log || fail "$(tail -n 1 log)"
seq 20000 | cmp - log
seq 20000 | cmp - b.log

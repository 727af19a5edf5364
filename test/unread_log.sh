#!/bin/sh
# Runs steps while nobody reads standard error, as when it goes to a pager.
set -eu
. "$(dirname "$0")/helpers.sh"

wait_until() {
  for _ in $(seq 300); do
    if "$@"; then return; fi
    sleep 0.1
  done

  return 1
}

# Starts the program, with its standard error left unread on descriptor 3.
start() {
  rm -rf out pipe
  mkfifo pipe
  "$PROGRAM" steps.json --out out --epoch 0 --jobs 4 > report 2> pipe &
  emit=$!
  exec 3< pipe
}

# A signal still stops the steps, and discards what they staged, however much they've printed.
cat > steps.json <<'END'
[{"name": "loud", "outputs": ["a"],
  "run": "echo half > \"$STAGE/a\"; $PRINT & sleep 1; touch ready; sleep 60"}]
END
for PRINT in "seq 200000" yes; do
  export PRINT
  rm -f ready
  start
  wait_until test -e ready
  kill -TERM "$emit"
  wait_until test -s report || fail "the signal was ignored"
  code=0
  wait "$emit" || code=$?
  [ "$code" = 143 ] || fail "expected to end by SIGTERM, but got exit code $code"
  echo 'discarded a from loud: the run was interrupted' | diff - report
  [ -z "$(ls -A out)" ] || fail "a cancelled step left a file"
done

# A process that outlasts its shell, as tee does in `exec > >(tee log)`, isn't kept from ending. The
# log is still whole, and in order.
cat > steps.json <<'END'
[{"name": "tee", "outputs": ["a"], "run": "seq 200000 | tee \"$STAGE/a\" &"},
 {"name": "bad", "outputs": [], "run": "sleep 3; exit 7"}]
END
start
sleep 4
cat <&3 > log
wait "$emit" || true
echo 'published a from tee' | diff - report
seq 200000 | cmp - out/a
(seq 200000; echo 'emit: step bad failed: exit code 7') | cmp - log

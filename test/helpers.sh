# What the scripts in this folder share. It has no #! line, so it isn't run as a test itself.

fail() { echo "$*"; exit 1; }

# Usage: emit_expecting CODE LIST OUT [--prune] < REPORT
# Runs the built program, and checks its exit code and its report, and that nothing stays staged.
# What it printed is left in the files report and log.
emit_expecting() (
  expected=$1 list=$2 out=$3
  shift 3
  code=0
  "$PROGRAM" "$list" --out "$out" --epoch 1000000000 --jobs 4 "$@" > report 2> log < /dev/null ||
    code=$?
  [ "$code" = "$expected" ] || fail "expected exit code $expected, but got $code: $(cat log)"
  [ ! -e "$out/.emit-staging" ] || fail "the staging folder was left behind"
  diff - report
)

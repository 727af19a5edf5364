#!/bin/sh
# Builds 20,000 outputs in 200 steps, twice and with different timing, and compares the archives.
set -eu

cat > step.sh <<'END'
for file in $(seq 100); do echo "$1 $file" > "$STAGE/d$file/$1.txt"; done
END

awk 'BEGIN {
  printf "["
  for (step = 1; step <= 200; step++) {
    printf "%s{\"name\": \"s%d\", \"run\": \"sh step.sh %d\", \"outputs\": [", (step > 1 ? "," : ""), step, step
    for (file = 1; file <= 100; file++) printf "%s\"d%d/%d.txt\"", (file > 1 ? "," : ""), file, step
    print "]}"
  }
  print "]"
}' > steps.json

for jobs in 1 32; do
  "$PROGRAM" steps.json --out "out$jobs" --epoch 1000000000 --jobs "$jobs" > "report$jobs"
  tar --sort=name -cf "tree$jobs.tar" -C "out$jobs" .
done

cmp tree1.tar tree32.tar
cmp report1 report32
[ "$(grep -c '^published ' report1)" = 20000 ]
cut -d ' ' -f 2 report1 | LC_ALL=C sort --check --unique
[ -z "$(find out1 -newermt @1000000000)" ]

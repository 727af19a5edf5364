#!/bin/sh
# Asks for more jobs than there are descriptors for. Each step still runs once, and is published.
set -eu

# Listing this tree needs descriptors too, while the other steps hold nearly all of them.
deep=$(printf 'd/%.0s' $(seq 30))
cat > step.sh <<END
echo "\$1" >> ran
sleep 1
echo "\$1" > "\$STAGE/$deep\$1"
cd "\$STAGE"
mkdir -p $(path=; for _ in $(seq 30); do printf '%sa %sz ' "$path" "$path"; path="${path}d/"; done)
END

seq 100 | awk -v deep="$deep" '{
  printf "%s{\"name\": \"s%d\", \"run\": \"sh step.sh %d\", ", (NR > 1 ? "," : "["), $1, $1
  printf "\"outputs\": [\"%s%d\"]}\n", deep, $1
} END { print "]" }' > steps.json

seq 100 > expected

# A step takes four descriptors, so these limits run out at different points of starting one.
for limit in 128 129 130 131; do
  rm -rf ran out
  (ulimit -n "$limit"; "$PROGRAM" steps.json --out out --epoch 0 --jobs 100 > report 2> log) || {
    cat log
    exit 1
  }

  diff /dev/null log
  sort -n ran | diff expected -
  cat "out/$deep"* | sort -n | diff expected -
  [ "$(grep -c '^published ' report)" = 100 ]
done

# Whatever the limit, the tree and the report are those of a run with descriptors to spare. Every
# fourth step ends alone, while the others still hold all that they can, and half stage a hard link.
seq 70 | awk '{
  printf "%s{\"name\": \"s%d\", \"outputs\": [\"a/b/%d\"], ", (NR > 1 ? "," : "["), $1, $1
  printf "\"run\": \"sleep %.2f; echo %d > %d; ", ($1 % 4 ? 2 : 0.8 + $1 / 60), $1, $1
  printf "%s %d $STAGE/a/b\"}\n", ($1 % 8 < 4 ? "ln" : "cp"), $1
} END { print "]" }' > steps.json

run_within() (
  mkdir "within$1"
  cd "within$1"
  ulimit -n "$1"
  "$PROGRAM" ../steps.json --out out --epoch 0 --jobs 70 > report
  tar --sort=name -cf tree.tar out
)

limits="82 83 84 85 100 101 128 129"
for limit in 1000 $limits; do run_within "$limit" & done
wait

[ "$(grep -c '^published ' within1000/report)" = 70 ]
for limit in $limits; do
  diff within1000/report "within$limit/report"
  cmp within1000/tree.tar "within$limit/tree.tar"
done

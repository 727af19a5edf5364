#!/bin/sh
# Asks for more jobs than there are descriptors for. Each step still runs once, and is published.
set -eu

# Listing this tree needs descriptors too, while the other steps hold nearly all of them.
deep=$(printf 'd/%.0s' $(seq 30))
cat > step.sh <<END
echo "\$1" >> ran
sleep 1
echo "\$1" > "\$STAGE/$deep\$1"
cd "\$STAGE"
mkdir -p $(path=; for _ in $(seq 30); do printf '%sa %sz ' "$path" "$path"; path="${path}d/"; done)
END

seq 100 | awk -v deep="$deep" '{
  printf "%s{\"name\": \"s%d\", \"run\": \"sh step.sh %d\", ", (NR > 1 ? "," : "["), $1, $1
  printf "\"outputs\": [\"%s%d\"]}\n", deep, $1
} END { print "]" }' > steps.json

seq 100 > expected

# A step takes two descriptors, so these limits run out at different points of starting one.
for limit in 128 129; do
  rm -rf ran out
  (ulimit -n "$limit"; "$PROGRAM" steps.json --out out --epoch 0 --jobs 100 > report 2> log) || {
    cat log
    exit 1
  }

  diff /dev/null log
  sort -n ran | diff expected -
  cat "out/$deep"* | sort -n | diff expected -
  [ "$(grep -c '^published ' report)" = 100 ]
done

# One step ends alone, while the others still hold every descriptor that they can.
seq 70 | awk '{
  printf "%s{\"name\": \"s%d\", \"outputs\": [\"%d\"],", (NR > 1 ? "," : "["), $1, $1
  printf "\"run\": \"sleep %d; echo > $STAGE/%d\"}\n", ($1 == 4 ? 1 : 2), $1
} END { print "]" }' > steps.json

rm -rf out
(ulimit -n 128; "$PROGRAM" steps.json --out out --epoch 0 --jobs 70 > report)
[ "$(grep -c '^published ' report)" = 70 ]

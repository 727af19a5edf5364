#!/bin/sh
# Keeps the program busy with one step's outputs in each way, while another step prints. That one
# fails if it's ever kept waiting for 2 seconds, as a process that outlasts its shell would.
# Run it in an empty folder, with the built program's path in PROGRAM.
set -eu

cat > loud.sh <<'END'
until [ -e finished ]; do
  timeout 2 head -c 200000 /dev/zero || exit 1
  sleep 0.2
done
END

# Takes the large step's line and outputs. The last step starts once the program is done with those.
while_busy_with() {
  rm -rf finished out
  cat > steps.json <<END
[{"name": "loud", "run": "sh loud.sh", "outputs": []},
 {"name": "large", "run": "$1", "outputs": [$2]},
 {"name": "last", "run": "touch finished", "outputs": []}]
END
  "$PROGRAM" steps.json --out out --epoch 1000 -j 2 > report 2> /dev/null || {
    echo "a step was held up by: $1"
    exit 1
  }
}

mkdir files links
(cd files; seq 100000 | xargs touch)
(cd links; seq 100000 | xargs ln -s -t .)
head -c 6G /dev/zero > big

while_busy_with 'cd $STAGE/d; seq 600000 | xargs touch' '"d/"'
while_busy_with 'cp -al files $STAGE' '"files/"'
while_busy_with 'cp -al links $STAGE' '"links/"'
while_busy_with 'ln big $STAGE' '"big"'
while_busy_with 'true' "$(seq -s , -f '"d/%g/"' 150000)"

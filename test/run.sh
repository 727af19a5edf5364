#!/bin/sh
# Runs the built program, $PROGRAM, in an empty folder.
set -eu

echo '[{"name": "a", "run": "true", "outputs": ["a.txt"]}]' > steps.json
"$PROGRAM" steps.json

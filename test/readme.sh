#!/bin/sh
# Runs each command in README.md as it's shown there. It runs in an empty folder.
set -eu

project=$(dirname "$0")/..
cp -R "$project/examples" .
mkdir tmp
ln -s "$PROGRAM" tmp/main

grep '^    tmp/main ' "$project/README.md" > commands
sh -e commands > output

grep -qxF '14 entries, 2 to check.' output
grep -qxF '11 entries, 2 to check, 3 left out.' output
for change in new changed moved unchanged withdrawn; do
  tr -d '"' < tmp/checklist-2.csv | grep -qF ",$change,"
done

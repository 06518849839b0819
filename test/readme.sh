#!/bin/sh
# Runs each `sh` block in README.md, and looks in its output for the lines of the `text` block after
# it. $PROGRAM stands in for what `stet build` would write.
set -eu

project=$(dirname "$0")/..
mkdir examples tmp
cp "$project/examples/retreat.json" examples/
cp "$PROGRAM" tmp/main

awk '/^```sh$/ { file = "commands." ++count; next }
  /^```text$/ { file = "shown." count; next }
  /^```/ { file = "" }
  file && $0 != "stet build" && $0 != "…" { print > file }' "$project/README.md"

for commands in commands.*; do
  sh -eu "$commands" > printed
  while IFS= read -r line; do
    grep -qxF -- "$line" printed || { echo "README.md shows a line that isn't printed: $line"; exit 1; }
  done < "shown.${commands#commands.}"
done

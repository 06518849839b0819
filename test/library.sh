#!/bin/sh
# Adds the library to a new project, and runs README.md's example there on the example retreat.
set -eu

library=$(cd "$(dirname "$0")/.." && pwd)
folder=$(mktemp -d)
trap 'rm -rf "$folder"' EXIT
cd "$folder"

stet new caller tool empty
cd caller
stet add "$library" church/retreat
awk '/^```/ { is_inside = /^```stet/; next } is_inside' "$library/README.md" > src/main.stet
stet run < "$library/examples/retreat.json" > refunds

total=$(awk '/^Refund / { total += $2 } END { printf "%.2f", total }' refunds)
[ "$total" = 420.00 ] || { echo "expected refunds of 420.00, but got: $(cat refunds)"; exit 1; }

#!/bin/sh
# Adds the package to a new program, and proves and runs README.md's example there. An importer
# searches for the proofs afresh, so one that passes in this project can still fail for them.
set -eu

package=$(cd "$(dirname "$0")/.." && pwd)
folder=$(mktemp -d)
trap 'rm -rf "$folder"' EXIT

stet new "$folder/importer" tool empty > /dev/null
cd "$folder/importer"

report=$(stet add "$package" civic/common_ground 2>&1) || { echo "$report"; exit 1; }
if echo "$report" | grep -E 'panic|terminate'; then exit 1; fi

sed -n '/^```stet/,/^```$/p' "$package/README.md" | grep -v '^```' > src/main.stet
stet prove
stet prove deps
test "$(stet run src/main.stet)" = "shared: 0, 83.33%
divided: 1, 83.33%
show next: 1"
echo "importer: passed"

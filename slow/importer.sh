#!/bin/sh
# An importer proves the package again, for its own registers and without proofs/found/. So a proof
# that needs a long search would break its build, though `stet prove` passes here.
set -eu

package=$PWD
work=$(mktemp -d)
trap 'rm -rf "$work"' EXIT

cd "$work"
stet new host tool empty
cd host
stet add "$package" scope/debugstops
sed 's|^import debugstops|import scope/debugstops|' "$package/demo/main.stet" > src/main.stet
stet prove
stet build src/main.stet -o tmp/main
tmp/main > tmp/output
grep -Fx 'debugger: 7 stepped, pc = 6, result = 21' tmp/output
grep -Fx 'shell: the app exited(code(7))' tmp/output

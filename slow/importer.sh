#!/bin/sh
# An importer proves the package again, for its own registers and without proofs/found/. So a proof
# that needs a long search would break its build, though `stet prove` passes here.
set -eu

package=$PWD
work=$(mktemp -d)
trap 'rm -rf "$work"' EXIT

cd "$work"
stet new host tool empty
cd host
stet add "$package" scope/debugstops
sed 's|^import debugstops|import scope/debugstops|' "$package/demo/main.stet" > src/main.stet
stet prove
stet run src/main.stet | grep -Fx 'shell: the app exited(code(7))'

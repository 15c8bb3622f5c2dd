#!/bin/sh
# Runs README.md's commands and program just as they're shown, and compares what the last command
# prints with the output that's shown. It's slow because `stet add` proves the package again.
set -eu

readme=$PWD/README.md
work=$(mktemp -d)
trap 'rm -rf "$work"' EXIT

# block LANGUAGE N: prints the Nth block in that language.
block() {
  awk -v fence='```'"$1" -v wanted="$2" '
    /^```/ { is_inside = $0 == fence && ++count == wanted; next }
    is_inside' "$readme"
}

# The commands make a folder beside the package, so they run in a copy.
cp -R . "$work/package"
cd "$work/package"
eval "$(block sh 1)"
block stet 1 > src/main.stet
eval "$(block sh 2)" > "$work/output"
block text 1 | diff - "$work/output"
echo "ok: README.md's example"

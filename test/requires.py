#!/usr/bin/env python3
# A `proved require` may call only spec functions, directly or not, or no host can be released.
# kernel/thread.stet says why. slow/importer.sh tries real hosts, which takes too long for the gate.
import re
import sys
from pathlib import Path

BUILT_IN = {"Int", "u32", "of", "some", "get", "count"}


def calls_in(text):
    return set(re.findall(r"(?<![\w:])(\w+)\(", text)) - BUILT_IN


paths = [Path("debugstops.stet"), *Path("kernel").rglob("*.stet"), *Path("tables").glob("*.stet")]
sources = {path: re.sub(r"//.*", "", path.read_text()) for path in sorted(paths)}

# This goes by names alone, so it takes methods of the same name for one.
spec_calls = {}
for source in sources.values():
    for name, rest in re.findall(r"spec fn (?:\w+\.)?(\w+)(.*(?:\n+[ )].*)*)", source):
        spec_calls.setdefault(name, set()).update(calls_in(rest))

problems = []
for path, source in sources.items():
    for require in re.finditer(r"proved require .*(?:\n   .*)*", source):
        reached, found = set(), calls_in(require[0])
        while found:
            reached |= found
            found = {callee for name in found for callee in spec_calls.get(name, ())} - reached

        if code := sorted(reached - spec_calls.keys()):
            line = source.count("\n", 0, require.start()) + 1
            problems.append(f"{path}:{line}: this `proved require` reaches {', '.join(code)}")

sys.exit("\n".join(problems) or None)

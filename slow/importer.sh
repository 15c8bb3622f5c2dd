#!/bin/sh
# Proves, releases and runs hosts of the package, as its users would. A host proves parts of the
# package again, for its own registers and calls and without proofs/found/. So it can fail though
# `stet prove` and `stet release` pass here. Its argument, if any, is a seed for drawing hosts.
set -eu

seed=${1:-1}
package=$PWD
calls=$package/slow/calls.txt
work=$(mktemp -d)
failures=0
trap 'rm -rf "$work"' EXIT

# Starts an empty host, and adds the package from the given place.
new_host() {
  cd "$work"
  rm -rf host
  stet new host tool empty > /dev/null
  cd host
  stet add "$1" scope/debugstops
}

# check NAME LAST_LINE PROGRAM: the program proves, is released, and ends by printing that pattern.
check() {
  printf '%s\n' "$3" > src/main.stet
  : > output
  if (stet prove && stet release && out/main > output && tail -n 1 output | grep -Ex "$2") \
      > log 2>&1; then
    echo "ok: $1"
  else
    echo "FAILED: $1"
    tail -n 8 log | sed 's/^/  /'
    failures=$((failures + 1))
  fi
}

small_host() {
  cat <<END
import scope/debugstops { Kernel }

fn main() {
  var kernel = Kernel<Int>.new(0, 8, 8)
  $1
}
END
}

check_examples() {
  spawner=$(small_host 'Console.print("{kernel.spawn(0)}")')
  check "a spawn" '[1-9][0-9]*' "$spawner"
  check "a spawn that must not panic" '[1-9][0-9]*' "must not panic
$spawner"

  check "a return to user mode" proceed \
    "$(small_host 'Console.print("{kernel.return_to_user(kernel.spawn(0))}")')"
  check "a thread's whole life" proceed "$(small_host 'thread = kernel.spawn(0)
  Console.print("{kernel.return_to_user(thread)}")
  if edit kernel.registers(thread) is some(register) { register = 1 }
  kernel.exit_thread(thread, 0)')"

  check "README.md's example" "the call's result: -13" \
    "$(sed -n '/^```stet$/,/^```$/{/^```/!p;}' "$package/README.md")"
  check "the demo" 'shell: the app exited\(code\(7\)\)' \
    "$(sed 's|^import debugstops|import scope/debugstops|' "$package/demo/main.stet")"
  grep -Fx 'debugger: 7 stepped, pc = 6, result = 21' output || failures=$((failures + 1))
}

# calling_host REGISTERS BLANK CALLS [CLAIM]. It doesn't matter whether the calls are refused.
calling_host() {
  cat <<END
import scope/debugstops { Kernel, ProcessId, ThreadId }

pub data Frame { pc: Size = 0, is_zero: Bool = false }

pub const blank: $1 = $2
pub const caller = ThreadId(1)
pub const thread = ThreadId(2)
pub const process = ProcessId(3)

fn make_calls() fails debugstops.Refusal {
  ${4:-}
  var kernel = Kernel<$1>.new(blank, 8, 8)
$(echo "$3" | sed 's/^/  /')
}

fn main() {
  make_calls() catch _ {}
  Console.print("done")
}
END
}

check_calls() {
  name="$(echo "$3" | sed 's/.*kernel\.\([a-z_]*\).*/\1/' | tr '\n' ' ')on $1"
  check "$name" done "$(calling_host "$@")"
  check "$name, which must not panic" done "must not panic
$(calling_host "$@")"
  check "$name, with a claim of its own" done "$(calling_host "$@" 'claim never panics')"
}

# What a host has to prove depends on its calls. So this makes them all, then each alone, and then
# some that are drawn at random.
check_choices_of_calls() {
  check_calls Int 0 "$(cat "$calls")"
  while read -r call; do check_calls Int 0 "$call" < /dev/null; done < "$calls"
  for count in 2 3 4 6 9 14 20; do
    drawn=$(awk "BEGIN { srand($seed * 100 + $count) } { print rand(), \$0 }" "$calls" \
      | sort -n | head -n "$count" | cut -d ' ' -f 2-)
    check_calls Frame 'Frame {}' "$drawn"
  done
}

for name in $(sed -n 's/^pub .*fn Kernel\.\([a-z_]*\).*/\1/p' debugstops.stet kernel/*.stet); do
  [ "$name" = new ] || grep -qF "kernel.$name(" "$calls" || {
    echo "Add $name to slow/calls.txt."
    exit 1
  }
done

echo "== The package's folder"
new_host "$package"
check_examples
check_choices_of_calls

# Publishing writes to the package's folder, so this publishes a copy.
cp -R "$package" "$work/debugstops"
(cd "$work/debugstops" && stet publish "$work/site" 1.0)

echo "== The published tar"
new_host "$work"/site/*.tar
check_examples

echo "== The published tar, trusted"
new_host "$work"/site/*.tar
sed -i '/^package scope\/debugstops/s/$/ trusted/' package.stet
check_examples
check_choices_of_calls

echo "$failures failed"
[ "$failures" = 0 ]

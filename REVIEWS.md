# Reviews
Bugs 1 to 4 below have since been fixed, and threads and processes no longer share numbers.

## 2027-01-08, at 49d36f6, with stet 20270105-b000e3838
I found two bugs, both in importing the package, and no wrong answer from the kernel.

### Bugs
For each, start with `stet new host tool empty`, and in host/ run `stet add DIR scope/debugstops`. Both also happen with an empty cache.

**1. A program that imports the package can't be released.** Put this in src/main.stet, and run `stet release`:

    import scope/debugstops { Kernel }

    fn main() {
      var kernel = Kernel<Int>.new(0, 8, 8)
      Console.print("{kernel.spawn(0)}")
    }

- Right answer: it's released. SPEC.md asks for a package that other programs import, and README.md said that their release proves again that the package can't panic.
- What happened: nothing was built. The error is "kernel/lifecycle.stet:13:3: error: unproved: This index may be out of range, and `must not panic` covers it. This is in package `scope/debugstops`. Its author needs to fix it."
- No importer that I tried could be released. README.md's example gets 6 such errors, demo/main.stet 13, and a program that makes every call 14. All four pass `stet prove`. Running that or `stet prove deps` first doesn't help. The empty starter is released.

**2. A small host fails `stet prove`.** In the program above, print `"{kernel.return_to_user(kernel.spawn(0))}"` instead, and run `stet prove`.

- Right answer: it passes, by NOTES.md's rule 13, "A program that imports the package proves and builds."
- What happened: it exits with 3 and "NOT READY: it compiles, but 28 claims aren't proved". All are the package's, such as kernel/delivery.stet:63, and each says "the prover wasn't run on it, because it assumes a claim that isn't confirmed". `--thorough` and `stet release` say the same. The program builds, and prints `proceed`.
- A host that also calls `registers` and `exit_thread` fails too, but README.md's example and the demo pass. It failed before the `chld` ticket as well (4f977a4, with 25 claims).

### For the owner to decide
I saw each of these. They break no rule as README.md and NOTES.md explain it, but could hurt a user.
- **A debugger that dies at a breakpoint takes the program with it.** The thread still points at the breakpoint, so it runs that again untraced, and its parent hears `killed(trap)`. Likewise, if the debugger dies just after `skip_syscall`, the call is skipped and its result is whatever the registers held.
- **A parent with many threads pays for all of them at each child's exit,** even if `chld` is already pending. With 100,000 threads, 100,000 exits took 44 s if it caught `chld`, 42 s if one of its threads was traced, and 12 ms otherwise. With 1,000 threads and a handler, they took 0.4 s.
- **Sending `stop` to each thread in turn is quadratic too.** `signal_thread` on each of 100,000 took 21 s, against 2 ms for `usr1`.
- **A shell that catches `chld` has its `wait_child` interrupted by the very exit that it's waiting for.** By step 7 the host gives the call up and doesn't restart it, so the shell has to ask again.
- **An untraced thread can be interrupted by a `chld` that it doesn't catch.** That happens if its debugger detached after the child exited, though rule 15 says "never". It also happens if a sibling is traced, and the untraced thread can then take the `chld` without the debugger ever seeing it.
- **`stepped` can come before the instruction is done.** Step into a system call that waits, and send the thread an uncaught `winch`. The call is given up, and the debugger hears `stepped`.
- **A job can stay stopped with nobody told.** If one thread is at a breakpoint and another takes `tstp`, the parent hears nothing until the debugger resumes the first. If a stopped job's parent exits, the job isn't sent `hup` or `cont`. And `detach` on a thread leaves its unreported newborn held.

### What else I tried
- Every order of up to seven moves, out of 15 kinds, by a debugger, two threads and a sender of `tstp`, `cont` and `kill`: 1.1 million sequences. The shell got `chld` exactly when it had a report, its view stayed true, and the debugger's death and a `cont` always freed the job.
- Killing everything, in a random order, from 200,000 random states. Every slot came back clean, under a new id.
- A debugger that dies with a million uncollected exits (0.17 s in all, and none missed), a kernel with one slot, and registers that are a Bool or a record of arrays. A thread takes about the memory that README.md says.

### What's called proved
In a scratch copy, `stet prove` passed with each of these slips, so README.md now names the gaps. The tests catch the first six.
- `catch_signal` does the opposite of what it's asked.
- `fork` gives the child no parent.
- A followed newborn doesn't inherit its options, so its own births aren't followed.
- `return_to_user` refuses every traced thread.
- A `wait_child` that finds nothing drops its process's pending signals, `chld` included.
- A child's exit wakes a parent that ignores `chld`.
- `exit_process` loops forever for one exit code, despite `claim terminates` in proved.stet.

## 2027-01-08, a second review, at 768f799, with stet 20270105-b000e3838
I found two more kinds of importer that fail `stet prove`, and no bug in the kernel's answers. I don't know whether they share a cause with bugs 1 and 2, or whether the toolchain is at fault, so try them after any fix.

### Bugs
**3. A host that says `must not panic` fails `stet prove`.** Put that line at the top of bug 1's program, and run `stet prove`.

- Right answer: it passes, by NOTES.md's rule 13, and since README.md says that no call panics.
- What happened: it exits with 3, and says "`new` may panic" and "`spawn` may panic" of the host's own lines, for guards such as tables/queues.stet:47 and debugstops.stet:260. `--fresh` and `--thorough` say the same, and running `stet prove deps` first doesn't help.
- The program builds and runs. It proves without that line, or with `must only panic explicitly`.

**4. The demo fails `stet prove` if its host trusts the published package.** In a copy of this project, run `stet publish SITE 1.0`. In an empty tool, run `stet add SITE/*.tar scope/debugstops`, and put `trusted` at the end of the package's line in package.stet. Copy the demo in as slow/importer.sh does, and run `stet prove`.

- Right answer: it passes, by rule 13. `stet publish` had said "Programs that trust debugstops will assume its claims."
- What happened: it exits with 3 and "the claim at deps/scope.debugstops/kernel/hooks.stet:109 isn't proved", having got stuck at the `wait_child` on main.stet:202. `--fresh --thorough` and `stet release` say the same.
- The demo builds and runs. It proves if the tar isn't trusted, or if the package is trusted but was added from its folder.

**More on bug 1.** It also happens with the published tar, trusted or not, and to a library that's released with `--lib python`. The package's own `stet release` and `stet publish` both pass, so neither would catch it.

### For the owner to decide
I saw each of these.
- **The demo's shell hears nothing if it's made to catch `chld`,** as the ticket's shell does. Add `kernel.catch_signal(shell, :chld)` at the end of `Machine.new`. The app stays stopped, no `shell:` line is printed, and the demo exits with 0. It follows README.md's step 2 only for the app, though it's offered as "a whole host to start from". Likewise, a second `clone` in the app ends the whole host, when only that call was refused.
- **Threads that each wait for their own child take quadratic time,** even with `chld` ignored, since each exit wakes them all. With 10,000 such threads, the exits made 50 million wakeups and took 1.8 s. With 50,000 they took 48 s. README.md's costs leave this out.
- **A debugger that traces its own shell hangs both if it's sent `tstp`.** The shell stops at `signal(chld)`, even if it ignores that, for a debugger that's now stopped. So it can't hear of the stop or send `cont`. Two debuggers that trace each other hang too if each takes a `winch`, and `cont` and `term` don't free them, though `kill` does.
- **A debugger that takes over from another misses what was under way.** One leaves at `signal(term)`, and the next attaches and interrupts before the thread runs. The thread is killed with no stop, though README.md says that a traced thread stops at each signal. Likewise, a system call at whose entry the first debugger died is carried out unseen by the second.
- **Threads and processes use the same numbers,** for unrelated things. In a kernel of six threads, 12 was both a shell's second thread and its grandchild's process. A host that passed that process's number from a register to `signal_thread` killed the shell, and wasn't refused.
- **A debugger can bring back a `stop` that it chose itself.** At `signal(int)`, substitute `stop`, and send `cont`, which discards it. Substitute it again, and the process stops. That seems fair, but NOTES.md says "A debugger can't bring a discarded signal back by substituting it".
- **Two ways of ending a job can go unanswered.** A thread that's sent `term` may still enter `exit_thread`, and its process then lives on. And while a debugger is stopped, a parent doesn't hear that its traced child was killed.

### What else I tried
- A host of my own, written from README.md's seven steps, ran a program with a known answer 500,000 times. The program clones, forks, waits, faults and handles signals. Two debuggers attached, stepped, interrupted, changed options, left and died at random, among stops and continues, for 15 million reported stops. Every run finished with the right sums, handler counts and exit, no step ran two instructions, and no held thread's registers moved.
- Registers that are an empty record, a variant, an optional or floats with a NaN, all in one program, which proves. With registers of 16 bytes and of 64 KB, the hooks, `registers` and a stop took the same time.
- Ids made from odd numbers: 0, negative ones, the padding of a five-slot kernel, a live id plus 2^32, and the largest Int. Each was refused. The compiler refuses a host that keeps `registers` across a hook.
- README.md's example as an importer's test, the same calls from Python, JavaScript and WebAssembly through a small library, slow/importer.sh, and the bench with 1, 2 and 2^20 + 1 threads. All work.

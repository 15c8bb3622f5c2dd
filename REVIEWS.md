# Reviews

## 2027-01-08, at 49d36f6, with stet 20270105-b000e3838
I found two bugs, both in importing the package, and no wrong answer from the kernel.

### Bugs
For each, start with `stet new host tool empty`, and in host/ run `stet add DIR scope/debugstops`. Both also happen with an empty cache.

**1. A program that imports the package can't be released.** Put this in src/main.stet, and run `stet release`:

    import scope/debugstops { Kernel }

    fn main() {
      var kernel = Kernel<Int>.new(0, 8, 8)
      Console.print("{kernel.spawn(0)}")
    }

- Right answer: it's released. SPEC.md asks for a package that other programs import, and README.md said that their release proves again that the package can't panic.
- What happened: nothing was built. The error is "kernel/lifecycle.stet:13:3: error: unproved: This index may be out of range, and `must not panic` covers it. This is in package `scope/debugstops`. Its author needs to fix it."
- No importer that I tried could be released. README.md's example gets 6 such errors, demo/main.stet 13, and a program that makes every call 14. All four pass `stet prove`. Running that or `stet prove deps` first doesn't help. The empty starter is released.

**2. A small host fails `stet prove`.** In the program above, print `"{kernel.return_to_user(kernel.spawn(0))}"` instead, and run `stet prove`.

- Right answer: it passes, by NOTES.md's rule 13, "A program that imports the package proves and builds."
- What happened: it exits with 3 and "NOT READY: it compiles, but 28 claims aren't proved". All are the package's, such as kernel/delivery.stet:63, and each says "the prover wasn't run on it, because it assumes a claim that isn't confirmed". `--thorough` and `stet release` say the same. The program builds, and prints `proceed`.
- A host that also calls `registers` and `exit_thread` fails too, but README.md's example and the demo pass. It failed before the `chld` ticket as well (4f977a4, with 25 claims).

### For the owner to decide
I saw each of these. They break no rule as README.md and NOTES.md explain it, but could hurt a user.
- **A debugger that dies at a breakpoint takes the program with it.** The thread still points at the breakpoint, so it runs that again untraced, and its parent hears `killed(trap)`. Likewise, if the debugger dies just after `skip_syscall`, the call is skipped and its result is whatever the registers held.
- **A parent with many threads pays for all of them at each child's exit,** even if `chld` is already pending. With 100,000 threads, 100,000 exits took 44 s if it caught `chld`, 42 s if one of its threads was traced, and 12 ms otherwise. With 1,000 threads and a handler, they took 0.4 s.
- **Sending `stop` to each thread in turn is quadratic too.** `signal_thread` on each of 100,000 took 21 s, against 2 ms for `usr1`.
- **A shell that catches `chld` has its `wait_child` interrupted by the very exit that it's waiting for.** By step 7 the host gives the call up and doesn't restart it, so the shell has to ask again.
- **An untraced thread can be interrupted by a `chld` that it doesn't catch.** That happens if its debugger detached after the child exited, though rule 15 says "never". It also happens if a sibling is traced, and the untraced thread can then take the `chld` without the debugger ever seeing it.
- **`stepped` can come before the instruction is done.** Step into a system call that waits, and send the thread an uncaught `winch`. The call is given up, and the debugger hears `stepped`.
- **A job can stay stopped with nobody told.** If one thread is at a breakpoint and another takes `tstp`, the parent hears nothing until the debugger resumes the first. If a stopped job's parent exits, the job isn't sent `hup` or `cont`. And `detach` on a thread leaves its unreported newborn held.

### What else I tried
- Every order of up to seven moves, out of 15 kinds, by a debugger, two threads and a sender of `tstp`, `cont` and `kill`: 1.1 million sequences. The shell got `chld` exactly when it had a report, its view stayed true, and the debugger's death and a `cont` always freed the job.
- Killing everything, in a random order, from 200,000 random states. Every slot came back clean, under a new id.
- A debugger that dies with a million uncollected exits (0.17 s in all, and none missed), a kernel with one slot, and registers that are a Bool or a record of arrays. A thread takes about the memory that README.md says.

### What's called proved
In a scratch copy, `stet prove` passed with each of these slips, so README.md now names the gaps. The tests catch the first six.
- `catch_signal` does the opposite of what it's asked.
- `fork` gives the child no parent.
- A followed newborn doesn't inherit its options, so its own births aren't followed.
- `return_to_user` refuses every traced thread.
- A `wait_child` that finds nothing drops its process's pending signals, `chld` included.
- A child's exit wakes a parent that ignores `chld`.
- `exit_process` loops forever for one exit code, despite `claim terminates` in proved.stet.

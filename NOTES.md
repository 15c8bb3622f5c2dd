# Notes

## Rules that must always hold
Comments in the code and the tests name these by number.

1. Nobody changes a stopped thread's registers but the debugger that it's stopped for, and a debugger can't change those of a thread that's running.
2. A debugger hears of each stop exactly once.
3. A parent learns of an exit only after the debugger does.
4. No thread is left stopped for a debugger that has detached or died. Once `detach_all` has succeeded, that debugger traces no thread, and has missed no stop or exit.
5. A parent is told that its child has stopped only while none of the child's threads can run.
6. A thread whose birth a debugger is following runs nothing before the debugger has seen it.
7. An untraced thread pays one flag test to enter or leave the kernel, and tracing allocates nothing.
8. A host that follows README.md's steps never leaves a thread stopped or waiting once it could go on.
9. An ignored signal never interrupts a process that nobody traced when it was sent, and an ignored `chld` never wakes one.
10. A stepped thread runs at most one instruction before it stops or exits, unless its debugger has gone.
11. A step, or a breakpoint that stopped a thread, never gives the program a signal that the debugger didn't choose, even if the debugger then leaves or dies.
12. A correct host that imports the package proves, builds and is released, whichever of its calls it makes.
13. An untraced parent that catches `chld`, and whose handler calls `wait_child` until there's nothing to collect, misses no child's exit.
14. In one kernel, a thread's number never names a process, and a process's never names a thread, even at different times.

## Other rules

### Threads and processes
- A kernel's first ids are small: its first thread's and process's are under four times its larger limit.
- A thread may be woken when it has nothing to do, as after a system call that started out interrupted and didn't wait.
- A process ends with the first status that it's given, or else with its last thread's code. Each of its threads dies in its next hook, and can't clone or fork meanwhile. A process with no parent is forgotten as it ends.
- "Exactly once" binds the debugger. A parent gets POSIX's rule: it hears of a process's stop at most once, and not at all if the process continues or is killed before it asks.

### Debuggers
- A debugger is one thread, and not its whole process. Who may trace or signal whom is for the host to decide.
- Attaching doesn't stop a thread. One that's already stopped with its process reports that stop.
- A birth is one event, from the newborn, which names its creator. The creator doesn't stop.
- A debugger sees a system call's exit only if it saw the entry. A skipped call has an exit too.
- Any stop answers an `interrupt`, and interrupting a thread that's already held does nothing.
- A thread that's held in another stop joins its process's stop only once it's resumed, and the parent hears nothing until then. Once it has joined, resuming or stepping it doesn't run it until the process is continued.
- `kill` can't be held up, and is reported only as an exit. A stop that it overtakes is still reported first.
- A debugger can't detach from a thread that has exited. It has to collect the exit.
- A skipped call, a substituted signal and written registers all stand after the debugger detaches or dies. A signal that it hadn't decided on is delivered.

### Signals
- Signals aren't counted or masked, and a thread takes its own before its process's.
- A signal is ignored if it's `chld`, `urg`, `winch` or `cont`, and the process doesn't catch it as it's sent. Whether it's dropped is settled then, so one that's kept stays pending even if the handler or the debugger goes, or a later copy is dropped. One that's kept for a process interrupts its untraced threads too, and one of them may take it unseen.
- `chld` is sent once the change that causes it is over. So when a debugger's death lets a parent hear of an exit, that thread already counts as dead, and its tracees as untraced, in deciding whether to drop the `chld`.
- Sending `cont`, even one that's dropped, discards the stop signals that haven't taken effect, including one that a debugger is looking at. Sending a stop signal discards `cont`. A stopped process takes other signals only after it's continued, apart from `kill`.
- If the signal that a thread stopped at is discarded, its debugger can't bring that back by substituting it, or one stop signal for another. A discarded signal that the debugger itself chose can be chosen again. Substituting isn't sending, so a substituted `cont` continues nothing.
- A thread whose exit hasn't been collected can still be sent a signal. It never takes it, but what happens on sending still does, so `kill` ends its process and `cont` continues it.

### Faults and steps
- `take_fault` is refused first as any call by that thread would be, then with `not_a_fault`, and then with `wrong_hook` if the thread is new or partway through a hook.
- A finished step, like a fault, comes before pending signals, an interrupt and joining the process's stop, but a thread whose process is ending just exits.
- A fault never merges with a pending copy of its signal, and a signal that was sent is always reported as `signal`.
- A system call that's under way isn't a hook, so a fault is accepted there. If the call's exit was due to be reported, that follows the fault.
- A thread that's stopped with its process keeps its step until that's continued. A newborn doesn't inherit a step.

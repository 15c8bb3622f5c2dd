# Notes

## Open questions
None.

## Rules that must always hold
1. Nobody changes a stopped thread's registers but the debugger that it's stopped for, and a debugger can't change those of a thread that's running.
2. A debugger hears of each stop exactly once.
3. A parent learns of an exit only after the debugger does.
4. No thread is left stopped for a debugger that has detached or died.
5. A parent is told that its child has stopped only while none of the child's threads can run.
6. A thread whose birth a debugger is following runs nothing before the debugger has seen it.
7. An untraced thread pays one flag test to enter or leave the kernel, and tracing allocates nothing.
8. A host that follows README.md's steps never leaves a thread stopped or waiting once it could go on.
9. Once `detach_all` has succeeded, no thread is traced by that debugger or held for it, and it has missed no stop or exit.
10. An ignored signal never interrupts a process that nobody traced when it was sent.
11. A stepped thread runs at most one instruction before it stops or exits, unless its debugger has gone.
12. A step, or a breakpoint that stopped a thread, never gives the program a signal that the debugger didn't choose, even if the debugger then leaves or dies.
13. A correct host that imports the package proves, builds and is released, whichever of its calls it makes.
14. An untraced parent that catches `chld`, and whose handler calls `wait_child` until there's nothing to collect, misses no child's exit.
15. A `chld` never wakes or interrupts a parent that didn't catch it, and none of whose threads was traced, when it was sent.
16. In one kernel, a thread's number never names a process, and a process's never names a thread, even at different times.

## Other rules
- A debugger is one thread, and not its whole process. It can't trace its own process, and a thread has at most one debugger. Who may trace or signal whom is for the host to decide.
- A kernel's first ids are small: its first thread's and process's are under four times its larger limit.
- Attaching doesn't stop a thread. One that's already stopped with its process reports that stop.
- A debugger that takes over from another isn't shown a signal, or a call's entry, at which the thread had already stopped for the last one.
- `attach_process` takes all of a process's live threads, or none if another debugger has one of them.
- A birth is one event, from the newborn, which names its creator. The creator doesn't stop.
- A debugger sees a system call's exit only if it saw the entry. A skipped call has an exit too.
- A thread may be woken when it has nothing to do, as after a system call that started out interrupted and didn't wait.
- Any stop answers an `interrupt`, and interrupting a thread that's already held does nothing.
- A thread that's held in another stop joins its process's stop only once it's resumed, and the parent hears nothing until then.
- A debugger can't run one thread of a stopped process. A thread that's resumed stays stopped with its process until that's continued.
- `kill` can't be held up, and is reported only as an exit. A stop that it overtakes is still reported first, but the debugger can no longer act on that stop.
- A debugger can't detach from a thread that has exited. It has to collect the exit.
- A thread whose exit hasn't been collected can still be sent a signal. It never takes it, but what happens on sending still does, so `kill` ends its process and `cont` continues it.
- A skipped call, a substituted signal and written registers all stand after the debugger detaches or dies. A signal that it hadn't decided on is delivered. Its threads are never killed with it.
- A process ends with the first status that it's given, or else with its last thread's code. Each of its threads dies in its next hook, and can't clone or fork meanwhile.
- Signals aren't counted or masked, and a thread takes its own before its process's.
- `chld` is sent once the change that causes it is over. So when a debugger's death lets a parent hear of an exit, that thread already counts as dead, and its tracees as untraced, in deciding whether to drop the `chld`.
- A signal is ignored if it's `chld`, `urg`, `winch` or `cont`, and the process doesn't catch it as it's sent. It's then dropped, if it's sent to a thread that has no debugger, or to a process none of whose live threads has one. Otherwise it's kept, so that a debugger can see it.
- A dropped signal is never pending, wakes nobody and interrupts nothing. But a dropped `cont` still discards stop signals and continues its process, waking the threads that had stopped and telling the parent.
- A signal that was kept stays pending, even if the handler or the debugger goes, or a later copy is dropped. One that was kept for a process interrupts its untraced threads too, and one of them may take it unseen.
- Sending `cont` discards the stop signals that haven't taken effect, even one that a debugger is looking at, and sending a stop signal discards `cont`. A stopped process takes other signals only after it's continued, apart from `kill`.
- If the signal that a thread stopped at is discarded, its debugger can't bring that back by substituting it, or one stop signal for another. A discarded signal that the debugger itself chose can be chosen again. Substituting isn't sending, so a substituted `cont` continues nothing.
- "Exactly once" binds the debugger. A parent gets POSIX's rule: it hears of a process's stop at most once, and not at all if the process continues or is killed before it asks.
- A child's report wakes each of the parent's running threads that has waited in `wait_child` since the last report, whichever child it asked about.
- A parent hears of a continue only if the stop was complete. A process with no parent is forgotten as it ends.
- `take_fault` is refused first as any call by that thread would be, then with `not_a_fault`, and then with `wrong_hook` if the thread is new or partway through a hook.
- A fault, and likewise a finished step, comes before pending signals, an interrupt and joining the process's stop, but a thread whose process is ending just exits. A fault never merges with a pending copy of its signal, and a signal that was sent is always reported as `signal`.
- A system call that's under way isn't a hook, so a fault is accepted there. If the call's exit was due to be reported, that follows the fault.
- Any stop ends a step, whether or not its instruction has run, and so does the debugger's detaching or dying. A thread that's stopped with its process keeps its step until that's continued.
- A step never makes a waiting system call give up, and a newborn doesn't inherit it.

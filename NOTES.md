# Notes

## Open questions
- **Does "each stop is reported exactly once" bind parents too?** It's taken to be about the debugger's stops. A parent gets POSIX's rule: it hears of a process's stop at most once, and not at all if the process continues or is killed before it asks, since the report would then be false.
- **May a debugger run one thread of a stopped process?** Linux lets it, and the parent then believes in a stop that isn't so. Here it may not: a thread that's resumed stays stopped with its process until that's continued.

## Rules that must always hold
1. Nobody changes a stopped thread's registers but the debugger that it's stopped for, and a debugger can't change those of a thread that's running.
2. A debugger hears of each stop exactly once.
3. A parent learns of an exit only after the debugger does.
4. No thread is left stopped for a debugger that has detached or died.
5. A parent is told that its child has stopped only while none of the child's threads can run.
6. A thread whose birth a debugger is following runs nothing before the debugger has seen it.
7. An untraced thread pays one flag test to enter or leave the kernel, and tracing allocates nothing.

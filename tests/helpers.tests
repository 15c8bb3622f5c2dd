import debugstops { ChildChange, Event, Kernel, Options, Report, Signal, Stop, ThreadId }

pub const at_syscalls = Options { stops_at_syscalls: true }

// Returns a kernel whose threads each have one register, then a shell, and then the shell's child.
pub fn shell_and_app() -> (Kernel<Int>, ThreadId, ThreadId) {
  var kernel = Kernel<Int>.new(0, max_threads: 8, max_processes: 8)
  shell = kernel.spawn(0)
  app = kernel.fork(shell, 0)
  for thread in woken(edit kernel) { expect kernel.return_to_user(thread) == :proceed }
  (kernel, shell, app)
}

pub fn woken(edit kernel: Kernel<Int>) -> List<ThreadId> {
  var threads = List<ThreadId>()
  while kernel.next_woken() is some(thread) { threads.push(thread) }
  threads
}

// Only a running thread can reach its own registers.
pub fn is_running(kernel: Kernel<Int>, thread: ThreadId) -> Bool {
  kernel.registers(thread) is not none
}

pub fn child_change(edit kernel: Kernel<Int>, parent: ThreadId) -> ChildChange? {
  kernel.wait_child(parent)?.change
}

// Returns a debugger too, which is no relation of the other two and is attached to the app.
pub fn traced_app(options: Options = Options {}) -> (Kernel<Int>, ThreadId, ThreadId, ThreadId) {
  var (kernel, shell, app) = shell_and_app()
  debugger = kernel.spawn(0)
  kernel.attach(debugger, app, options)
  _ = woken(edit kernel)
  (kernel, shell, app, debugger)
}

// Returns a kernel, a shell, its child, that child's second thread, and a debugger that hasn't yet
// attached. All four threads are in user mode.
pub fn app_with_worker() -> (Kernel<Int>, ThreadId, ThreadId, ThreadId, ThreadId) {
  var (kernel, shell, app) = shell_and_app()
  debugger = kernel.spawn(0)
  worker = kernel.clone(app, 0)
  for thread in woken(edit kernel) { expect kernel.return_to_user(thread) == :proceed }
  (kernel, shell, app, worker, debugger)
}

// The debugger has every option off, and has collected the stop.
pub fn stopped_at_breakpoint(caught: [Signal] = []) -> (Kernel<Int>, ThreadId, ThreadId, ThreadId) {
  var (kernel, shell, app, debugger) = traced_app(Options { follows_threads: false })
  for signal in caught { kernel.catch_signal(app, signal) }
  expect kernel.take_fault(app, :trap) == :stopped and woken(edit kernel) == [debugger]
  expect event(edit kernel, debugger) == :stopped(:breakpoint)
  (kernel, shell, app, debugger)
}

pub fn event(edit kernel: Kernel<Int>, debugger: ThreadId) -> Event? {
  kernel.next_event(debugger)?.event
}

// Takes a thread to user mode, expecting it to stop on the way, and collects that stop.
pub fn expect_stop(edit kernel: Kernel<Int>, debugger: ThreadId, thread: ThreadId, stop: Stop) {
  expect kernel.return_to_user(thread) == :stopped
  expect kernel.next_event(debugger) == Report { thread, event: :stopped(stop) }
  expect kernel.next_event(debugger) is none
}

import debugstops { Options, Report }
import ./helpers { app_with_worker, at_syscalls, event, shell_and_app, traced_app, woken }

test "a new thread runs nothing until its debugger has seen it" {
  var (kernel, _, app, debugger) = traced_app(at_syscalls)
  worker = kernel.clone(app, 4)
  expect woken(edit kernel) == [debugger] and kernel.registers(worker) is none
  expect kernel.next_event(debugger) == Report { thread: worker, event: :stopped(:born(app)) }
  expect kernel.read_registers(debugger, worker) == 4

  kernel.resume(debugger, worker)
  expect woken(edit kernel) == [worker] and kernel.return_to_user(worker) == :proceed
  expect kernel.enter_syscall(worker) == :stopped
}

test "threads and forks are each followed only if the options say so" {
  options = Options { follows_threads: each(true, false), follows_forks: each(true, false) }
  var (kernel, _, app, _) = traced_app(options)
  (thread, child) = (kernel.clone(app, 0), kernel.fork(app, 0))
  expect (kernel.registers(thread) is none) == options.follows_threads
  expect (kernel.registers(child) is none) == options.follows_forks
}

test "attaching to a process misses no thread, however its birth falls" {
  var (kernel, shell, app) = shell_and_app()
  expect kernel.enter_syscall(app) == :proceed
  before = kernel.clone(app, 0)
  kernel.attach_process(shell, kernel.process_of(app))
  after = kernel.clone(app, 0)

  expect kernel.next_event(shell, before) is none
  expect kernel.next_event(shell, after)?.event == :stopped(:born(app))
  for thread in [app, before, after] { expect kernel.detach(shell, thread) is none }
}

test "attaching to a process takes all of its threads or none" {
  var (kernel, shell, app, debugger) = traced_app(Options { follows_threads: false })
  process = kernel.process_of(app)
  worker = kernel.clone(app, 0)
  expect kernel.attach_process(shell, process) fails :already_traced
  expect kernel.next_event(shell) fails :no_tracees

  kernel.attach_process(debugger, process)
  expect kernel.attach(shell, worker) fails :already_traced
}

test "a newborn is let go if its debugger dies before seeing it" {
  var (kernel, _, app, debugger) = traced_app()
  worker = kernel.clone(app, 0)
  kernel.exit_thread(debugger, 0)
  expect woken(edit kernel) == [worker] and kernel.return_to_user(worker) == :proceed
}

test "a thread that's born while its process is stopping reports its birth, and then the stop" {
  var (kernel, _, app, debugger) = traced_app(Options { follows_threads: false })
  other = kernel.clone(app, 0)
  kernel.signal_thread(other, :stop)
  expect kernel.return_to_user(other) == :stopped
  _ = kernel.detach(debugger, app)
  kernel.attach(debugger, app)

  newborn = kernel.clone(app, 0)
  expect event(edit kernel, debugger) == :stopped(:born(app))
  kernel.resume(debugger, newborn)
  expect kernel.return_to_user(newborn) == :stopped
  expect event(edit kernel, debugger) == :stopped(:group_stop(:stop))
}

test "a debugger that's leaving finds the newborns that it hadn't heard of, and lets them go" {
  var (kernel, _, app, debugger) = traced_app(Options { follows_forks: true })
  newborns = [kernel.clone(app, 0), kernel.fork(app, 0)]
  _ = kernel.detach(debugger, app)
  expect newborns.all(newborn => kernel.registers(newborn) is none)

  for _ in newborns {
    report = kernel.next_event(debugger) else panic("each newborn has its birth to report")
    _ = kernel.detach(debugger, report.thread)
  }

  expect kernel.next_event(debugger) fails :no_tracees
  for newborn in newborns { expect kernel.return_to_user(newborn) == :proceed }
}

test "attaching to a process leaves a thread that's already traced its options" {
  var (kernel, shell, app, worker, debugger) = app_with_worker()
  kernel.attach(debugger, app, at_syscalls)
  kernel.attach_process(debugger, kernel.process_of(app))
  expect kernel.enter_syscall(worker) == :proceed and kernel.enter_syscall(app) == :stopped
  expect kernel.attach(shell, worker) fails :already_traced
}

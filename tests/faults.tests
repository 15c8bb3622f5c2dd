import debugstops { Options, Signal }
import ./helpers {
  app_with_worker, at_syscalls, child_change, event, expect_stop, shell_and_app,
  stopped_at_breakpoint, traced_app,
}
import ./world { fault_signals }

test "a fault comes before signals and an interrupt, and doesn't merge with its pending copy" {
  var (kernel, _, app, debugger) = traced_app()
  for signal in [Signal.int, :segv] {
    kernel.catch_signal(app, signal)
    kernel.signal_thread(app, signal)
  }

  kernel.interrupt(debugger, app)
  expect kernel.take_fault(app, :segv) == :stopped
  expect event(edit kernel, debugger) == :stopped(:fault(:segv))
  kernel.resume(debugger, app)
  expect kernel.return_to_user(app) == :handle(:segv)

  for signal in [Signal.int, :segv] {
    expect_stop(edit kernel, debugger, app, :signal(signal))
    kernel.resume(debugger, app)
    expect kernel.return_to_user(app) == :handle(signal)
  }

  expect kernel.return_to_user(app) == :proceed and kernel.next_event(debugger) is none
}

test "an untraced thread takes its fault at once" {
  var (kernel, shell, app) = shell_and_app()
  kernel.catch_signal(app, :int)
  kernel.catch_signal(app, :fpe)
  kernel.signal_thread(app, :int)
  expect kernel.take_fault(app, :term) fails :not_a_fault
  expect kernel.take_fault(app, :fpe) == :handle(:fpe)
  expect kernel.take_fault(app, :fpe) fails :wrong_hook
  expect kernel.return_to_user(app) == :handle(:int) and kernel.return_to_user(app) == :proceed

  expect kernel.take_fault(app, :trap) == :exited
  expect child_change(edit kernel, shell) == :exited(:killed(:trap))
}

test "a thread with nothing else to do still has to return from a fault that it handles" {
  var (kernel, _, app) = shell_and_app()
  signal = each(fault_signals)
  kernel.catch_signal(app, signal)
  expect kernel.take_fault(app, signal) == :handle(signal)
  expect kernel.enter_syscall(app) fails :wrong_hook
  expect kernel.return_to_user(app) == :proceed and kernel.enter_syscall(app) == :proceed
}

test "a debugger that goes leaves a fault's signal behind, but none for a breakpoint" {
  var (kernel, shell, app, debugger) = traced_app()
  kernel.interrupt(debugger, app)
  expect kernel.take_fault(app, :trap) == :stopped
  expect kernel.detach_all(debugger) fails :has_events
  expect kernel.detach(debugger, app) == :breakpoint
  expect kernel.return_to_user(app) == :proceed

  kernel.attach(debugger, app)
  expect kernel.take_fault(app, :segv) == :stopped
  kernel.exit_thread(debugger, 0)
  expect kernel.return_to_user(app) == :exited
  expect child_change(edit kernel, shell) == :exited(:killed(:segv))
}

test "a debugger chooses another signal, or none, at a fault or a breakpoint" {
  var (kernel, _, app, debugger) = traced_app()
  kernel.catch_signal(app, :usr1)
  expect kernel.take_fault(app, each(fault_signals)) == :stopped
  _ = kernel.next_event(debugger)
  chosen: Signal? = each(none, :usr1)
  kernel.substitute_signal(debugger, app, chosen)
  kernel.resume(debugger, app)
  if chosen is some(signal) { expect kernel.return_to_user(app) == :handle(signal) }
  expect kernel.return_to_user(app) == :proceed
}

test "a trap that's sent isn't a breakpoint" {
  var (kernel, _, app, debugger) = stopped_at_breakpoint()
  kernel.signal_thread(app, :trap)
  kernel.resume(debugger, app)
  expect_stop(edit kernel, debugger, app, :signal(:trap))
}

test "a fault comes before joining its process's stop" {
  var (kernel, shell, app, debugger) = traced_app(Options { follows_threads: false })
  worker = kernel.clone(app, 0)
  kernel.signal_thread(worker, :tstp)
  expect kernel.return_to_user(worker) == :stopped
  expect kernel.take_fault(app, :trap) == :stopped
  expect event(edit kernel, debugger) == :stopped(:breakpoint) and kernel.wait_child(shell) is none

  kernel.resume(debugger, app)
  expect_stop(edit kernel, debugger, app, :group_stop(:tstp))
  expect child_change(edit kernel, shell) == :stopped(:tstp)
}

test "a fault is refused for its thread, then its signal and then its hook, even in an exit" {
  var (kernel, _, app, debugger) = traced_app(at_syscalls)
  newborn = kernel.clone(app, 0)
  expect kernel.enter_syscall(app) == :stopped
  thread = each(app, newborn)
  expect kernel.take_fault(thread, :term) fails :not_running

  _ = kernel.detach(debugger, thread)
  if each(false, true) { kernel.signal_thread(thread, :kill) }
  for signal in Signal.all {
    if fault_signals.has(signal) {
      expect kernel.take_fault(thread, signal) fails :wrong_hook
    } else {
      expect kernel.take_fault(thread, signal) fails :not_a_fault
    }
  }

  kernel.exit_thread(thread, 0)
  expect kernel.take_fault(thread, :term) fails :no_such_thread
}

test "a system call's exit follows a fault inside it" {
  var (kernel, _, app, _, debugger) = app_with_worker()
  kernel.attach(debugger, app, at_syscalls)
  expect kernel.enter_syscall(app) == :stopped
  expect event(edit kernel, debugger) == :stopped(:syscall_entry)
  kernel.resume(debugger, app)
  expect kernel.enter_syscall(app) == :proceed and kernel.take_fault(app, :segv) == :stopped

  expect event(edit kernel, debugger) == :stopped(:fault(:segv))
  kernel.substitute_signal(debugger, app, none)
  kernel.resume(debugger, app)
  expect_stop(edit kernel, debugger, app, :syscall_exit)
  kernel.resume(debugger, app)
  expect kernel.return_to_user(app) == :proceed
}

import debugstops { Kernel, Signal, ThreadId }
import ./helpers { app_with_worker, child_change, shell_and_app, woken }
import ./world { fatal_signals, stop_signals }

fn send(edit kernel: Kernel<Int>, thread: ThreadId, signal: Signal, to_process: Bool) {
  if to_process {
    kernel.signal_process(kernel.process_of(thread), signal)
  } else {
    kernel.signal_thread(thread, signal)
  }
}

test "each signal that isn't caught does what POSIX says" {
  var (kernel, shell, app) = shell_and_app()
  signal = each(Signal.all)
  send(edit kernel, app, signal, to_process: each(false, true))
  outcome = (kernel.return_to_user(app), child_change(edit kernel, shell))
  if fatal_signals.has(signal) {
    expect outcome == (:exited, :exited(:killed(signal)))
  } else if stop_signals.has(signal) {
    expect outcome == (:stopped, :stopped(signal))
  } else {
    expect outcome == (:proceed, none)
  }
}

test "a signal discards a pending one only if one of them stops and the other continues" {
  var (kernel, _, app) = shell_and_app()
  catchable = Signal.all.filter(signal => signal is not :kill | :stop)
  for signal in catchable { kernel.catch_signal(app, signal) }
  (first, second) = (each(catchable), each(catchable))
  send(edit kernel, app, first, to_process: each(false, true))
  send(edit kernel, app, second, to_process: false)

  var handled = Set<Signal>()
  while kernel.return_to_user(app) is :handle(signal) { handled.add(signal) }
  is_discarded =
    (first is :cont and stop_signals.has(second)) or (second is :cont and stop_signals.has(first))
  expect handled == if is_discarded { Set.of([second]) } else { Set.of([first, second]) }
}

test "caught signals are handled in order, each once, and ignored ones are dropped" {
  var (kernel, _, app) = shell_and_app()
  kernel.catch_signal(app, :usr1)
  kernel.catch_signal(app, :hup)
  kernel.signal_thread(app, :usr1)
  kernel.signal_thread(app, :winch)
  kernel.signal_thread(app, :hup)
  kernel.signal_thread(app, :usr1)
  expect woken(edit kernel) == [app] and kernel.is_interrupted(app)

  expect kernel.return_to_user(app) == :handle(:hup)
  expect kernel.enter_syscall(app) fails :wrong_hook
  expect kernel.return_to_user(app) == :handle(:usr1)
  expect kernel.return_to_user(app) == :proceed
  expect not kernel.is_interrupted(app)
}

test "one thread takes a signal that was sent to its process" {
  var (kernel, _, app) = shell_and_app()
  worker = kernel.clone(app, 0)
  kernel.catch_signal(app, :alrm)
  kernel.signal_process(kernel.process_of(app), :alrm)
  expect kernel.return_to_user(worker) == :handle(:alrm)
  expect kernel.return_to_user(app) == :proceed
}

test "a signal that isn't caught ends the whole process" {
  var (kernel, shell, app) = shell_and_app()
  worker = kernel.clone(app, 0)
  kernel.catch_signal(app, :segv)
  kernel.catch_signal(app, :segv, is_caught: false)
  kernel.signal_thread(worker, :segv)
  expect kernel.return_to_user(app) == :proceed

  expect kernel.return_to_user(worker) == :exited
  expect kernel.enter_syscall(app) == :exited
  expect child_change(edit kernel, shell) == :exited(:killed(:segv))
}

test "kill can't be caught, and takes effect as it's sent" {
  var (kernel, shell, app) = shell_and_app()
  expect kernel.catch_signal(app, :kill) fails :uncatchable
  kernel.signal_thread(app, :kill)
  kernel.exit_process(app, 0)
  expect child_change(edit kernel, shell) == :exited(:killed(:kill))
}

test "a forked child keeps its parent's handlers, but not its pending signals" {
  var (kernel, _, app) = shell_and_app()
  kernel.catch_signal(app, :term)
  kernel.signal_process(kernel.process_of(app), :term)
  child = kernel.fork(app, 0)
  expect kernel.return_to_user(child) == :proceed
  kernel.signal_thread(child, :term)
  expect kernel.return_to_user(child) == :handle(:term)
}

test "a thread takes its own signal before its process's" {
  var (kernel, _, app, worker, _) = app_with_worker()
  for signal in [Signal.hup, :term] { kernel.catch_signal(app, signal) }
  kernel.signal_process(kernel.process_of(app), :hup)
  kernel.signal_thread(app, :term)

  expect kernel.return_to_user(app) == :handle(:term)
  expect kernel.return_to_user(app) == :handle(:hup)
  for thread in [app, worker] { expect kernel.return_to_user(thread) == :proceed }
}

import debugstops { Kernel, Options, ThreadId }
import ./helpers { child_change, event, expect_stop, shell_and_app, traced_app, woken }

// Takes a thread to user mode, expecting it to handle `chld` just once on the way.
fn expect_chld(edit kernel: Kernel<Int>, thread: ThreadId) {
  expect kernel.return_to_user(thread) == :handle(:chld)
  expect kernel.return_to_user(thread) == :proceed
}

test "a child's exit interrupts a shell that catches chld" {
  var (kernel, shell, app) = shell_and_app()
  kernel.catch_signal(shell, :chld)
  expect kernel.enter_syscall(shell) == :proceed

  kernel.exit_process(app, 3)
  expect woken(edit kernel) == [shell] and kernel.is_interrupted(shell)
  expect_chld(edit kernel, shell)
  expect child_change(edit kernel, shell) == :exited(:code(3))
}

test "a child's exit doesn't disturb a shell that ignores chld" {
  var (kernel, shell, app) = shell_and_app()
  expect kernel.enter_syscall(shell) == :proceed

  kernel.exit_process(app, 3)
  expect woken(edit kernel) == [] and not kernel.is_interrupted(shell)
  expect kernel.return_to_user(shell) == :proceed
  expect child_change(edit kernel, shell) == :exited(:code(3))
}

test "chld is sent when the whole child stops or continues" {
  var (kernel, shell, app) = shell_and_app()
  kernel.catch_signal(shell, :chld)
  (process, worker) = (kernel.process_of(app), kernel.clone(app, 0))

  kernel.signal_thread(app, :tstp)
  expect kernel.return_to_user(app) == :stopped and not kernel.is_interrupted(shell)
  expect kernel.return_to_user(worker) == :stopped
  expect_chld(edit kernel, shell)
  expect child_change(edit kernel, shell) == :stopped(:tstp)

  kernel.signal_process(process, :cont)
  expect_chld(edit kernel, shell)
  expect child_change(edit kernel, shell) == :continued

  kernel.signal_process(process, :cont)
  expect kernel.return_to_user(shell) == :proceed
  kernel.exit_thread(worker, 0)
  expect kernel.return_to_user(shell) == :proceed
}

test "a stop that's called off sends no chld, and one that an exit completes does" {
  var (kernel, shell, app) = shell_and_app()
  kernel.catch_signal(shell, :chld)
  worker = kernel.clone(app, 0)

  kernel.signal_thread(app, :tstp)
  expect kernel.return_to_user(app) == :stopped
  kernel.signal_thread(app, :cont)
  expect not kernel.is_interrupted(shell)

  kernel.signal_thread(app, :tstp)
  expect kernel.return_to_user(app) == :stopped
  kernel.exit_thread(worker, 0)
  expect_chld(edit kernel, shell)
}

test "killing a stopped child sends chld only for its end" {
  var (kernel, shell, app) = shell_and_app()
  kernel.signal_thread(app, :stop)
  expect kernel.return_to_user(app) == :stopped
  kernel.catch_signal(shell, :chld)

  kernel.signal_thread(app, :kill)
  kernel.signal_thread(app, :cont)
  expect not kernel.is_interrupted(shell)
  expect kernel.return_to_user(app) == :exited
  expect_chld(edit kernel, shell)
}

test "copies of chld merge, and stay pending once the reports are collected" {
  var (kernel, shell, app) = shell_and_app()
  kernel.catch_signal(shell, :chld)
  second = kernel.fork(shell, 0)
  expect not kernel.is_interrupted(shell)

  kernel.exit_process(app, 1)
  kernel.exit_process(second, 2)
  expect child_change(edit kernel, shell) == :exited(:code(1))
  expect child_change(edit kernel, shell) == :exited(:code(2))
  expect_chld(edit kernel, shell)
}

test "a traced shell stops at a chld that it ignores" {
  var (kernel, shell, app) = shell_and_app()
  debugger = kernel.spawn(0)
  kernel.attach(debugger, shell)

  kernel.exit_process(app, 0)
  expect_stop(edit kernel, debugger, shell, :signal(:chld))
  kernel.resume(debugger, shell)
  expect kernel.return_to_user(shell) == :proceed
}

test "an ignored chld that was sent to a traced shell interrupts it once it's untraced" {
  var (kernel, shell, app) = shell_and_app()
  debugger = kernel.spawn(0)
  kernel.attach(debugger, shell)
  kernel.exit_thread(app, 0)
  kernel.detach_all(debugger)
  expect kernel.is_interrupted(shell)
}

test "a stop that's only a debugger's sends no chld" {
  var (kernel, shell, app, debugger) = traced_app()
  kernel.catch_signal(shell, :chld)
  expect kernel.take_fault(app, :trap) == :stopped and kernel.return_to_user(shell) == :proceed
  expect event(edit kernel, debugger) == :stopped(:breakpoint)

  kernel.signal_process(kernel.process_of(app), :stop)
  kernel.resume(debugger, app)
  expect_stop(edit kernel, debugger, app, :signal(:stop))
  expect kernel.return_to_user(shell) == :proceed

  kernel.resume(debugger, app)
  expect_stop(edit kernel, debugger, app, :group_stop(:stop))
  expect_chld(edit kernel, shell)
}

test "a stopped shell takes chld once it's continued" {
  var (kernel, shell, app) = shell_and_app()
  kernel.catch_signal(shell, :chld)
  kernel.signal_thread(shell, :stop)
  expect kernel.return_to_user(shell) == :stopped

  kernel.exit_process(app, 0)
  expect kernel.return_to_user(shell) fails :not_running
  kernel.signal_thread(shell, :cont)
  expect_chld(edit kernel, shell)
}

test "an orphan's exit sends chld to nobody" {
  var (kernel, shell, app) = shell_and_app()
  kernel.catch_signal(shell, :chld)
  grandchild = kernel.fork(app, 0)
  kernel.exit_process(app, 0)
  expect_chld(edit kernel, shell)

  kernel.exit_process(grandchild, 0)
  expect not kernel.is_interrupted(shell)
}

test "chld for a traced child's exit waits until the shell can collect it" {
  var (kernel, shell, app, debugger) = traced_app()
  kernel.catch_signal(shell, :chld)
  kernel.exit_process(app, 3)
  expect not kernel.is_interrupted(shell)

  if each(true, false) { _ = kernel.next_event(debugger) } else { kernel.exit_thread(debugger, 0) }
  expect_chld(edit kernel, shell)
  expect child_change(edit kernel, shell) == :exited(:code(3))
}

test "an ignored chld isn't kept for the debugger whose death sends it" {
  var (kernel, shell, app) = shell_and_app()
  debugger = kernel.spawn(0)
  for thread in each([app, shell], [shell, app]) { kernel.attach(debugger, thread) }
  kernel.exit_process(app, 3)

  kernel.exit_thread(debugger, 0)
  expect woken(edit kernel) == [] and not kernel.is_interrupted(shell)
  expect child_change(edit kernel, shell) == :exited(:code(3))
}

test "an ignored chld isn't kept for the shell's own traced thread, if its death sends it" {
  var (kernel, shell, app) = shell_and_app()
  (debugger, outer) = (kernel.clone(shell, 0), kernel.spawn(0))
  kernel.attach(debugger, app)
  kernel.attach(outer, debugger)
  kernel.exit_process(app, 3)

  kernel.exit_thread(debugger, 0)
  expect woken(edit kernel) == [outer] and not kernel.is_interrupted(shell)
  expect child_change(edit kernel, shell) == :exited(:code(3))
}

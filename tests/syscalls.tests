import debugstops { Options }
import ./helpers { at_syscalls, event, expect_stop, shell_and_app, traced_app }

test "a system call stops once at its entry and once at its exit" {
  var (kernel, _, app, debugger) = traced_app(at_syscalls)
  expect kernel.enter_syscall(app) == :stopped
  expect event(edit kernel, debugger) == :stopped(:syscall_entry)
  kernel.resume(debugger, app)
  expect kernel.return_to_user(app) fails :wrong_hook
  expect kernel.enter_syscall(app) == :proceed

  expect_stop(edit kernel, debugger, app, :syscall_exit)
  expect kernel.skip_syscall(debugger, app) fails :wrong_stop
  kernel.resume(debugger, app)
  expect kernel.return_to_user(app) == :proceed
  expect kernel.return_to_user(app) == :proceed and kernel.next_event(debugger) is none
}

test "a debugger skips one call, and makes up its result" {
  var (kernel, _, app, debugger) = traced_app(at_syscalls)
  expect kernel.enter_syscall(app) == :stopped
  expect kernel.skip_syscall(debugger, app) fails :not_stopped
  expect event(edit kernel, debugger) == :stopped(:syscall_entry)
  kernel.skip_syscall(debugger, app)
  kernel.resume(debugger, app)
  expect kernel.enter_syscall(app) == :skip

  expect_stop(edit kernel, debugger, app, :syscall_exit)
  kernel.write_registers(debugger, app, -13)
  kernel.set_options(debugger, app, Options {})
  kernel.resume(debugger, app)
  expect kernel.return_to_user(app) == :proceed and kernel.registers(app) == -13
  expect kernel.enter_syscall(app) == :proceed
}

test "a skipped call stays skipped when its debugger dies" {
  var (kernel, _, app, debugger) = traced_app(at_syscalls)
  expect kernel.enter_syscall(app) == :stopped
  expect event(edit kernel, debugger) == :stopped(:syscall_entry)
  kernel.skip_syscall(debugger, app)
  kernel.exit_thread(debugger, 0)
  expect kernel.enter_syscall(app) == :skip and kernel.return_to_user(app) == :proceed
}

test "a debugger that attaches during a call doesn't see its exit" {
  var (kernel, shell, app) = shell_and_app()
  expect kernel.enter_syscall(app) == :proceed
  kernel.attach(shell, app, at_syscalls)
  expect kernel.return_to_user(app) == :proceed
  expect kernel.enter_syscall(app) == :stopped
}

test "a stop at a call answers an interrupt" {
  var (kernel, _, app, debugger) = traced_app(at_syscalls)
  kernel.interrupt(debugger, app)
  expect kernel.enter_syscall(app) == :stopped
  expect event(edit kernel, debugger) == :stopped(:syscall_entry)
  kernel.set_options(debugger, app, Options {})
  kernel.resume(debugger, app)
  expect kernel.enter_syscall(app) == :proceed and kernel.return_to_user(app) == :proceed
}

test "a thread that's killed at a call's entry doesn't make the call" {
  var (kernel, _, app, _) = traced_app(at_syscalls)
  expect kernel.enter_syscall(app) == :stopped
  kernel.signal_thread(app, :kill)
  expect kernel.enter_syscall(app) == :exited
}

test "a debugger that takes over isn't shown the entry that the last one was" {
  var (kernel, shell, app, debugger) = traced_app(at_syscalls)
  expect kernel.enter_syscall(app) == :stopped
  kernel.exit_thread(debugger, 0)
  kernel.attach(shell, app, at_syscalls)
  expect kernel.enter_syscall(app) == :proceed and kernel.next_event(shell) is none
}

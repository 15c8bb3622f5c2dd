import debugstops { Kernel, Options, Report, ThreadId }
import ./helpers { at_syscalls, child_change, event, expect_stop, stopped_at_breakpoint, woken }

fn start_step(edit kernel: Kernel<Int>, debugger: ThreadId, thread: ThreadId) {
  kernel.step(debugger, thread)
  expect kernel.return_to_user(thread) == :step
}

test "a debugger steps one instruction from a breakpoint" {
  var (kernel, _, app, debugger) = stopped_at_breakpoint()
  kernel.step(debugger, app)
  expect kernel.enter_syscall(app) fails :wrong_hook
  expect woken(edit kernel) == [app] and kernel.return_to_user(app) == :step
  expect_stop(edit kernel, debugger, app, :stepped)
  expect kernel.substitute_signal(debugger, app, :trap) fails :wrong_stop

  kernel.resume(debugger, app)
  expect kernel.return_to_user(app) == :proceed
  expect kernel.step(debugger, app) fails :not_stopped
}

test "entering a handler is the instruction, and another stop ends a step" {
  var (kernel, _, app, debugger) = stopped_at_breakpoint(caught: [:trap])
  kernel.substitute_signal(debugger, app, :trap)
  kernel.step(debugger, app)
  expect kernel.return_to_user(app) == :handle(:trap)
  expect_stop(edit kernel, debugger, app, :stepped)

  kernel.step(debugger, app)
  kernel.signal_thread(app, :winch)
  expect_stop(edit kernel, debugger, app, :signal(:winch))
  kernel.resume(debugger, app)
  expect kernel.return_to_user(app) == :proceed and kernel.return_to_user(app) == :proceed
}

test "a system call is one instruction, and so is the rest of one from its entry" {
  var (kernel, _, app, debugger) = stopped_at_breakpoint()
  kernel.set_options(debugger, app, Options { follows_threads: true })
  start_step(edit kernel, debugger, app)
  expect kernel.enter_syscall(app) == :proceed and not kernel.is_interrupted(app)
  worker = kernel.clone(app, 0)
  expect kernel.next_event(debugger) == Report { thread: worker, event: :stopped(:born(app)) }
  expect_stop(edit kernel, debugger, app, :stepped)
  kernel.resume(debugger, worker)
  expect kernel.return_to_user(worker) == :proceed

  kernel.set_options(debugger, app, at_syscalls)
  start_step(edit kernel, debugger, app)
  expect kernel.enter_syscall(app) == :stopped
  expect event(edit kernel, debugger) == :stopped(:syscall_entry)

  (is_skipped, sees_exit) = (each(true, false), each(true, false))
  if is_skipped { kernel.skip_syscall(debugger, app) }
  kernel.set_options(debugger, app, Options { stops_at_syscalls: sees_exit })
  kernel.step(debugger, app)
  expect kernel.enter_syscall(app) == if is_skipped { :skip } else { :proceed }
  expect_stop(edit kernel, debugger, app, if sees_exit { :syscall_exit } else { :stepped })
  kernel.resume(debugger, app)
  expect kernel.return_to_user(app) == :proceed
}

test "a step ends before its process's stop, and one that's asked for in that stop waits" {
  var (kernel, shell, app, debugger) = stopped_at_breakpoint()
  kernel.resume(debugger, app)
  expect kernel.return_to_user(app) == :proceed
  worker = kernel.clone(app, 0)
  expect kernel.take_fault(app, :trap) == :stopped
  expect event(edit kernel, debugger) == :stopped(:breakpoint)

  start_step(edit kernel, debugger, app)
  kernel.signal_thread(worker, :tstp)
  expect kernel.return_to_user(worker) == :stopped
  expect_stop(edit kernel, debugger, app, :stepped)
  expect kernel.wait_child(shell) is none
  kernel.step(debugger, app)
  expect_stop(edit kernel, debugger, app, :group_stop(:tstp))
  expect child_change(edit kernel, shell) == :stopped(:tstp)

  kernel.step(debugger, app)
  expect kernel.return_to_user(app) fails :not_running
  expect not woken(edit kernel).has(app)
  kernel.signal_thread(worker, :cont)
  expect woken(edit kernel).has(app) and kernel.return_to_user(app) == :step
  expect kernel.detach(debugger, app) is none and kernel.return_to_user(app) == :proceed
}

test "a stepped instruction may fault, and a thread whose process is ending just exits" {
  var (kernel, shell, app, debugger) = stopped_at_breakpoint()
  start_step(edit kernel, debugger, app)
  expect kernel.take_fault(app, :bus) == :stopped
  expect event(edit kernel, debugger) == :stopped(:fault(:bus))
  kernel.substitute_signal(debugger, app, none)
  start_step(edit kernel, debugger, app)

  kernel.signal_process(kernel.process_of(app), :kill)
  answer = if each(true, false) { kernel.take_fault(app, :bus) } else { kernel.return_to_user(app) }
  expect answer == :exited and kernel.wait_child(shell) is none
  expect event(edit kernel, debugger) == :exited(:killed(:kill))
  expect kernel.next_event(debugger) fails :no_tracees
  expect child_change(edit kernel, shell) == :exited(:killed(:kill))
}

test "a finished step comes before a pending signal, and answers an interrupt" {
  var (kernel, _, app, debugger) = stopped_at_breakpoint()
  start_step(edit kernel, debugger, app)
  kernel.signal_thread(app, :winch)
  kernel.interrupt(debugger, app)
  expect_stop(edit kernel, debugger, app, :stepped)
  kernel.step(debugger, app)
  expect_stop(edit kernel, debugger, app, :signal(:winch))

  // A signal that enters no handler isn't the instruction.
  start_step(edit kernel, debugger, app)
}

test "a step is forgotten when its debugger goes, and the next debugger doesn't get it" {
  var (kernel, shell, app, debugger) = stopped_at_breakpoint()
  kernel.step(debugger, app)
  if each(false, true) { expect kernel.return_to_user(app) == :step }
  match each(0..3) {
    0 => expect kernel.detach(debugger, app) is none
    1 => kernel.detach_all(debugger)
    else => kernel.exit_thread(debugger, 0)
  }

  if each(false, true) { kernel.attach(shell, app) }
  expect kernel.return_to_user(app) == :proceed and kernel.return_to_user(app) == :proceed
}

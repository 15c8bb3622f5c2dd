// How a debugger lets go of all its threads at once.

import debugstops { Kernel, Report, ThreadId }
import ./helpers { at_syscalls, child_change, event, is_running, shell_and_app, traced_app, woken }
import ./world { World }

// This is README.md's way for a debugger to leave.
fn collect_and_detach_all(edit kernel: Kernel<Int>, debugger: ThreadId) {
  while (kernel.next_event(debugger) catch :no_tracees { none }) is not none {}
  kernel.detach_all(debugger)
}

test "a program can still be stopped after its debugger leaves during a birth" {
  var (kernel, shell, app, debugger) = traced_app()
  _ = kernel.clone(app, 0)
  collect_and_detach_all(edit kernel, debugger)

  kernel.signal_process(kernel.process_of(app), :tstp)
  for thread in woken(edit kernel) { _ = kernel.return_to_user(thread) }
  expect child_change(edit kernel, shell) == :stopped(:tstp)
}

test "a debugger that leaves at any moment frees the same threads as its death would" (seed: u64) {
  var world = World.new(seed)
  for _ in 0..1500 {
    _ = world.step()
    threads = world.threads()
    for debugger in threads.filter(thread => is_running(world.kernel, thread)) {
      var left = copy world.kernel, died = copy world.kernel
      collect_and_detach_all(edit left, debugger)
      died.exit_thread(debugger, 0)
      for thread in threads {
        expect thread == debugger or left.registers(thread) == died.registers(thread)
      }

      expect left.next_event(debugger) fails :no_tracees
    }
  }
}

test "a debugger has to collect a birth before it leaves, and then the newborn runs" {
  var (kernel, shell, app) = shell_and_app()
  (debugger, other_debugger) = (kernel.spawn(0), kernel.spawn(0))
  process = kernel.process_of(app)
  kernel.attach_process(debugger, process)
  worker = kernel.clone(app, 0)
  expect kernel.detach_all(debugger) fails :has_events
  expect kernel.attach(other_debugger, app) fails :already_traced

  expect kernel.next_event(debugger) == Report { thread: worker, event: :stopped(:born(app)) }
  _ = woken(edit kernel)
  kernel.detach_all(debugger)
  expect woken(edit kernel) == [worker] and kernel.return_to_user(worker) == :proceed
  expect kernel.next_event(debugger) fails :no_tracees

  kernel.signal_process(process, :tstp)
  for thread in [app, worker] { expect kernel.return_to_user(thread) == :stopped }
  expect child_change(edit kernel, shell) == :stopped(:tstp)
}

test "a debugger has to collect an exit before it leaves, and then the parent hears" {
  var (kernel, shell, app, debugger) = traced_app()
  kernel.exit_thread(app, 3)
  expect kernel.detach_all(debugger) fails :has_events
  expect kernel.wait_child(shell) is none

  expect event(edit kernel, debugger) == :exited(:code(3))
  kernel.detach_all(debugger)
  expect child_change(edit kernel, shell) == :exited(:code(3))
}

test "leaving keeps a skipped call, a process's stop and another debugger's event" {
  var (kernel, shell, app, debugger) = traced_app(at_syscalls)
  expect kernel.enter_syscall(app) == :stopped
  expect event(edit kernel, debugger) == :stopped(:syscall_entry)
  kernel.skip_syscall(debugger, app)
  kernel.write_registers(debugger, app, -13)

  stopped = kernel.fork(shell, 0)
  kernel.signal_thread(stopped, :stop)
  expect kernel.return_to_user(stopped) == :stopped
  kernel.attach(debugger, stopped)
  expect event(edit kernel, debugger) == :stopped(:group_stop(:stop))

  (other, other_debugger) = (kernel.fork(shell, 0), kernel.spawn(0))
  kernel.attach(other_debugger, other)
  kernel.interrupt(other_debugger, other)
  expect kernel.return_to_user(other) == :stopped

  kernel.detach_all(debugger)
  expect kernel.enter_syscall(app) == :skip and kernel.registers(app) == -13
  expect kernel.return_to_user(stopped) fails :not_running
  kernel.signal_process(kernel.process_of(stopped), :cont)
  expect kernel.return_to_user(stopped) == :proceed
  expect event(edit kernel, other_debugger) == :stopped(:interrupted)
}

test "only a running thread can leave" {
  var (kernel, _, app, debugger) = traced_app()
  kernel.interrupt(debugger, app)
  expect kernel.return_to_user(app) == :stopped
  kernel.signal_thread(debugger, :stop)
  expect kernel.return_to_user(debugger) == :stopped
  expect kernel.detach_all(debugger) fails :not_running

  kernel.signal_thread(debugger, :kill)
  expect kernel.return_to_user(debugger) == :exited
  expect kernel.detach_all(debugger) fails :no_such_thread
}

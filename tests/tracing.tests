import debugstops { Options }
import ./helpers { app_with_worker, child_change, event, expect_stop, traced_app, woken }

test "a debugger stops a thread, hears of it once, edits its registers and resumes it" {
  var (kernel, shell, app, debugger) = traced_app()
  expect kernel.return_to_user(app) == :proceed and kernel.next_event(debugger) is none
  kernel.interrupt(debugger, app)
  expect kernel.is_interrupted(app)
  expect_stop(edit kernel, debugger, app, :interrupted)
  expect woken(edit kernel) == [debugger] and kernel.wait_child(shell) is none

  kernel.interrupt(debugger, app)
  kernel.write_registers(debugger, app, kernel.read_registers(debugger, app) + 7)
  kernel.resume(debugger, app)
  expect woken(edit kernel) == [app]
  expect kernel.return_to_user(app) == :proceed and kernel.registers(app) == 7
}

test "registers change only while their thread is stopped for that debugger" {
  var (kernel, shell, app, debugger) = traced_app()
  kernel.interrupt(debugger, app)
  expect kernel.write_registers(debugger, app, 1) fails :not_stopped
  expect kernel.return_to_user(app) == :stopped and kernel.registers(app) is none
  expect kernel.write_registers(debugger, app, 2) fails :not_stopped
  expect event(edit kernel, debugger) == :stopped(:interrupted)
  expect kernel.write_registers(shell, app, 3) fails :not_traced

  kernel.signal_thread(app, :kill)
  expect kernel.write_registers(debugger, app, 4) fails :not_stopped
  expect kernel.registers(app) == 0
}

test "a thread has one debugger, from another process" {
  var (kernel, shell, app, debugger) = traced_app()
  expect kernel.attach(shell, app) fails :already_traced
  expect kernel.attach(debugger, kernel.clone(debugger, 0)) fails :own_process
  expect kernel.next_event(shell) fails :no_tracees
  expect kernel.detach(shell, app) fails :not_traced
}

test "a parent learns of an exit only after the debugger does" {
  var (kernel, shell, app, debugger) = traced_app()
  kernel.exit_process(app, 5)
  expect kernel.wait_child(shell) is none and woken(edit kernel) == [debugger]
  expect kernel.detach(debugger, app) fails :has_exited
  expect event(edit kernel, debugger) == :exited(:code(5))
  expect woken(edit kernel) == [shell] and child_change(edit kernel, shell) == :exited(:code(5))
}

test "a stop that's overtaken by a kill is still reported, before the exit" {
  var (kernel, _, app, debugger) = traced_app()
  kernel.interrupt(debugger, app)
  expect kernel.return_to_user(app) == :stopped
  kernel.signal_thread(app, :kill)
  expect kernel.return_to_user(app) == :exited
  expect event(edit kernel, debugger) == :stopped(:interrupted)
  expect kernel.resume(debugger, app) fails :not_stopped
  expect event(edit kernel, debugger) == :exited(:killed(:kill))
}

test "detaching lets a thread run, and reports the stop that wasn't collected" {
  var (kernel, _, app, debugger) = traced_app()
  kernel.interrupt(debugger, app)
  expect kernel.return_to_user(app) == :stopped
  expect kernel.detach(debugger, app) == :interrupted
  expect woken(edit kernel).has(app) and kernel.return_to_user(app) == :proceed

  kernel.attach(debugger, app)
  kernel.interrupt(debugger, app)
  expect kernel.detach(debugger, app) is none and kernel.return_to_user(app) == :proceed
}

test "a debugger that dies lets go of its threads, and of the exits that it hadn't collected" {
  var (kernel, shell, app, debugger) = traced_app()
  other = kernel.fork(shell, 0)
  kernel.attach(debugger, other)
  kernel.exit_thread(other, 9)
  kernel.interrupt(debugger, app)
  expect kernel.return_to_user(app) == :stopped

  kernel.signal_thread(debugger, :kill)
  expect kernel.return_to_user(debugger) == :exited
  expect woken(edit kernel) == [app] and kernel.return_to_user(app) == :proceed
  expect child_change(edit kernel, shell) == :exited(:code(9))
}

test "a stopped process stays stopped, whatever its debugger does" {
  var (kernel, shell, app, debugger) = traced_app()
  _ = kernel.detach(debugger, app)
  kernel.signal_thread(app, :stop)
  expect kernel.return_to_user(app) == :stopped

  kernel.attach(debugger, app)
  expect event(edit kernel, debugger) == :stopped(:group_stop(:stop))
  kernel.resume(debugger, app)
  expect kernel.write_registers(debugger, app, 1) fails :not_stopped
  kernel.interrupt(debugger, app)
  expect event(edit kernel, debugger) == :stopped(:interrupted)
  _ = kernel.detach(debugger, app)
  expect kernel.registers(app) is none and child_change(edit kernel, shell) == :stopped(:stop)
}

test "continuing a process doesn't take a thread from its debugger" {
  var (kernel, shell, app, debugger) = traced_app(Options { follows_threads: false })
  worker = kernel.clone(app, 0)
  kernel.signal_thread(worker, :stop)
  expect kernel.return_to_user(worker) == :stopped
  expect_stop(edit kernel, debugger, app, :group_stop(:stop))
  expect child_change(edit kernel, shell) == :stopped(:stop)

  kernel.signal_thread(worker, :cont)
  expect woken(edit kernel) == [debugger, worker]
  kernel.resume(debugger, app)
  expect kernel.return_to_user(app) == :proceed
}

test "a thread that keeps stopping doesn't starve the others" {
  var (kernel, _, app, debugger) = traced_app()
  worker = kernel.clone(app, 0)
  kernel.interrupt(debugger, app)
  expect kernel.return_to_user(app) == :stopped
  for thread in [worker, app, worker, app] {
    expect kernel.next_event(debugger)?.thread == thread
    kernel.resume(debugger, thread)
    kernel.interrupt(debugger, thread)
    expect kernel.return_to_user(thread) == :stopped
  }
}

test "a thread's exit follows its uncollected stop, even ahead of another thread's older stop" {
  var (kernel, shell, app, debugger) = traced_app()
  other = kernel.fork(shell, 0)
  kernel.attach(debugger, other)
  for thread in [app, other] {
    kernel.interrupt(debugger, thread)
    expect kernel.return_to_user(thread) == :stopped
  }

  kernel.signal_thread(app, :kill)
  expect kernel.return_to_user(app) == :exited
  for thread in [app, app, other] { expect kernel.next_event(debugger)?.thread == thread }
}

test "kill works through a thread whose exit hasn't been collected" {
  var (kernel, shell, app, worker, debugger) = app_with_worker()
  kernel.attach(debugger, app)
  kernel.exit_thread(app, 4)
  kernel.signal_thread(app, :kill)
  expect kernel.return_to_user(worker) == :exited and kernel.wait_child(shell) is none

  expect event(edit kernel, debugger) == :exited(:code(4))
  expect child_change(edit kernel, shell) == :exited(:killed(:kill))
}

test "a debugger is one thread, and not its whole process" {
  var (kernel, _, app, _, debugger) = app_with_worker()
  sibling = kernel.clone(debugger, 0)
  expect kernel.return_to_user(sibling) == :proceed
  kernel.attach(debugger, app)
  kernel.interrupt(debugger, app)
  expect kernel.return_to_user(app) == :stopped
  expect kernel.next_event(sibling) fails :no_tracees

  expect event(edit kernel, debugger) == :stopped(:interrupted)
  expect kernel.write_registers(sibling, app, 1) fails :not_traced
  expect kernel.resume(sibling, app) fails :not_traced

  kernel.exit_thread(debugger, 0)
  for thread in [app, sibling] { expect kernel.return_to_user(thread) == :proceed }
  expect kernel.registers(app) == 0
}

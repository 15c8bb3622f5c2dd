import debugstops { Kernel, Signal, ThreadId, UserReturn }
import ./helpers { app_with_worker, child_change, expect_stop, traced_app }
import ./world { stop_signals }

test "a debugger passes a signal on, drops it or substitutes another" {
  var (kernel, _, app, debugger) = traced_app()
  kernel.catch_signal(app, :usr1)
  kernel.catch_signal(app, :usr2)
  kernel.signal_thread(app, :usr1)
  expect_stop(edit kernel, debugger, app, :signal(:usr1))
  kernel.resume(debugger, app)
  expect kernel.return_to_user(app) == :handle(:usr1)

  kernel.signal_thread(app, :term)
  expect_stop(edit kernel, debugger, app, :signal(:term))
  kernel.substitute_signal(debugger, app, none)
  kernel.resume(debugger, app)
  expect kernel.return_to_user(app) == :proceed

  kernel.signal_thread(app, :winch)
  expect_stop(edit kernel, debugger, app, :signal(:winch))
  kernel.substitute_signal(debugger, app, :usr2)
  kernel.resume(debugger, app)
  expect kernel.return_to_user(app) == :handle(:usr2) and kernel.return_to_user(app) == :proceed
}

test "a signal can only be substituted at a signal's stop" {
  var (kernel, _, app, debugger) = traced_app()
  kernel.interrupt(debugger, app)
  expect_stop(edit kernel, debugger, app, :interrupted)
  expect kernel.substitute_signal(debugger, app, :term) fails :wrong_stop
}

test "a signal isn't lost when the debugger detaches or dies" {
  var (kernel, shell, app, debugger) = traced_app()
  kernel.signal_thread(app, :term)
  expect kernel.return_to_user(app) == :stopped
  if each(true, false) {
    expect kernel.detach(debugger, app) == :signal(:term)
  } else {
    kernel.exit_thread(debugger, 0)
  }

  expect kernel.return_to_user(app) == :exited
  expect child_change(edit kernel, shell) == :exited(:killed(:term))
}

test "a stop signal is one stop, and the stop of the process is another" {
  var (kernel, shell, app, debugger) = traced_app()
  kernel.signal_thread(app, :stop)
  expect_stop(edit kernel, debugger, app, :signal(:stop))
  expect kernel.wait_child(shell) is none
  kernel.resume(debugger, app)
  expect_stop(edit kernel, debugger, app, :group_stop(:stop))
  expect child_change(edit kernel, shell) == :stopped(:stop)
}

test "a stop signal that was continued while the debugger had it doesn't stop the process" {
  var (kernel, shell, app, debugger) = traced_app()
  kernel.signal_thread(app, :stop)
  expect_stop(edit kernel, debugger, app, :signal(:stop))
  kernel.signal_thread(app, :cont)
  _ = kernel.detach(debugger, app)
  expect kernel.return_to_user(app) == :proceed and kernel.wait_child(shell) is none
}

test "a debugger that hands a stop signal back doesn't undo the continue that came meanwhile" {
  var (kernel, shell, app, debugger) = traced_app()
  kernel.signal_thread(app, :tstp)
  expect_stop(edit kernel, debugger, app, :signal(:tstp))
  kernel.signal_thread(app, :cont)
  kernel.substitute_signal(debugger, app, :tstp)
  _ = kernel.detach(debugger, app)
  expect kernel.return_to_user(app) == :proceed and kernel.wait_child(shell) is none
}

test "after a continue, a debugger can still choose to stop or to end a process" {
  var (kernel, shell, app, debugger) = traced_app()
  kernel.signal_thread(app, :tstp)
  expect_stop(edit kernel, debugger, app, :signal(:tstp))
  kernel.signal_thread(app, :cont)
  chosen = each(Signal.term, :stop)
  if chosen is :stop {
    kernel.resume(debugger, app)
    expect_stop(edit kernel, debugger, app, :signal(:cont))
  }

  kernel.substitute_signal(debugger, app, chosen)
  _ = kernel.detach(debugger, app)
  outcome = (kernel.return_to_user(app), child_change(edit kernel, shell))
  if chosen is :stop {
    expect outcome == (:stopped, :stopped(:stop))
  } else {
    expect outcome == (:exited, :exited(:killed(:term)))
  }
}

test "a signal that's swapped for its like acts as if that had been sent, whatever follows it" {
  var (traced, _, app, debugger) = traced_app()
  for signal in [Signal.cont, :ttou, :usr1] { traced.catch_signal(app, signal) }
  var untraced = copy traced
  _ = untraced.detach(debugger, app)

  signals: List<Signal> = stop_signals + [:cont, :usr1, :winch]
  reported = each(signals)
  chosen = if stop_signals.has(reported) { each(stop_signals) } else { reported }
  untraced.signal_thread(app, chosen)
  traced.signal_thread(app, reported)
  expect_stop(edit traced, debugger, app, :signal(reported))

  // The debugger may change its mind.
  if each(false, true) { traced.substitute_signal(debugger, app, none) }
  for _ in 0..each(0..=2) {
    later = each(Signal.cont, :ttou, :winch)
    untraced.signal_thread(app, later)
    traced.signal_thread(app, later)
  }

  traced.substitute_signal(debugger, app, chosen)
  _ = traced.detach(debugger, app)
  expect way_out(edit traced, app) == way_out(edit untraced, app)
}

// Returns all that a thread is told on its way to user mode.
fn way_out(edit kernel: Kernel<Int>, thread: ThreadId) -> Set<UserReturn> {
  var answers = Set<UserReturn>()
  loop {
    answer = kernel.return_to_user(thread)
    answers.add(answer)
    if answer is not :handle(_) { return answers }
  }
}

test "a debugger can choose its own signal again, once that has been discarded" {
  var (kernel, _, app, debugger) = traced_app()
  kernel.signal_thread(app, :int)
  expect_stop(edit kernel, debugger, app, :signal(:int))
  kernel.substitute_signal(debugger, app, :stop)
  kernel.signal_thread(app, :cont)
  kernel.substitute_signal(debugger, app, :stop)
  kernel.resume(debugger, app)
  expect_stop(edit kernel, debugger, app, :group_stop(:stop))
}

test "a debugger that takes over isn't shown the signal that the last one was" {
  var (kernel, shell, app, debugger) = traced_app()
  kernel.signal_thread(app, :term)
  expect_stop(edit kernel, debugger, app, :signal(:term))
  kernel.detach_all(debugger)
  kernel.attach(shell, app)
  expect kernel.return_to_user(app) == :exited
  expect kernel.next_event(shell)?.event == :exited(:killed(:term))
}

test "a substituted cont continues nothing" {
  var (kernel, shell, app, worker, debugger) = app_with_worker()
  kernel.attach(debugger, app)
  kernel.signal_thread(app, :usr1)
  expect_stop(edit kernel, debugger, app, :signal(:usr1))
  kernel.signal_thread(worker, :tstp)
  expect kernel.return_to_user(worker) == :stopped

  kernel.substitute_signal(debugger, app, :cont)
  kernel.resume(debugger, app)
  expect_stop(edit kernel, debugger, app, :group_stop(:tstp))
  expect kernel.return_to_user(worker) fails :not_running
  expect child_change(edit kernel, shell) == :stopped(:tstp)
}

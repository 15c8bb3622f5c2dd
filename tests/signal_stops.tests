import ./helpers { child_change, expect_stop, traced_app }

test "a debugger passes a signal on, drops it or substitutes another" {
  var (kernel, _, app, debugger) = traced_app()
  kernel.catch_signal(app, :usr1)
  kernel.catch_signal(app, :usr2)
  kernel.signal_thread(app, :usr1)
  expect_stop(edit kernel, debugger, app, :signal(:usr1))
  kernel.resume(debugger, app)
  expect kernel.return_to_user(app) == :handle(:usr1)

  kernel.signal_thread(app, :term)
  expect_stop(edit kernel, debugger, app, :signal(:term))
  kernel.substitute_signal(debugger, app, none)
  kernel.resume(debugger, app)
  expect kernel.return_to_user(app) == :proceed

  kernel.signal_thread(app, :winch)
  expect_stop(edit kernel, debugger, app, :signal(:winch))
  kernel.substitute_signal(debugger, app, :usr2)
  kernel.resume(debugger, app)
  expect kernel.return_to_user(app) == :handle(:usr2) and kernel.return_to_user(app) == :proceed
}

test "a signal can only be substituted at a signal's stop" {
  var (kernel, _, app, debugger) = traced_app()
  kernel.interrupt(debugger, app)
  expect_stop(edit kernel, debugger, app, :interrupted)
  expect kernel.substitute_signal(debugger, app, :term) fails :wrong_stop
}

test "a signal isn't lost when the debugger detaches or dies" {
  var (kernel, shell, app, debugger) = traced_app()
  kernel.signal_thread(app, :term)
  expect kernel.return_to_user(app) == :stopped
  if each(true, false) {
    expect kernel.detach(debugger, app) == :signal(:term)
  } else {
    kernel.exit_thread(debugger, 0)
  }

  expect kernel.return_to_user(app) == :exited
  expect child_change(edit kernel, shell) == :exited(:killed(:term))
}

test "a stop signal is one stop, and the stop of the process is another" {
  var (kernel, shell, app, debugger) = traced_app()
  kernel.signal_thread(app, :stop)
  expect_stop(edit kernel, debugger, app, :signal(:stop))
  expect kernel.wait_child(shell) is none
  kernel.resume(debugger, app)
  expect_stop(edit kernel, debugger, app, :group_stop(:stop))
  expect child_change(edit kernel, shell) == :stopped(:stop)
}

test "a stop signal that was continued while the debugger had it doesn't stop the process" {
  var (kernel, shell, app, debugger) = traced_app()
  kernel.signal_thread(app, :stop)
  expect_stop(edit kernel, debugger, app, :signal(:stop))
  kernel.signal_thread(app, :cont)
  _ = kernel.detach(debugger, app)
  expect kernel.return_to_user(app) == :proceed and kernel.wait_child(shell) is none
}

test "a debugger that hands a stop signal back doesn't undo the continue that came meanwhile" {
  var (kernel, shell, app, debugger) = traced_app()
  kernel.signal_thread(app, :tstp)
  expect_stop(edit kernel, debugger, app, :signal(:tstp))
  kernel.signal_thread(app, :cont)
  kernel.substitute_signal(debugger, app, :tstp)
  _ = kernel.detach(debugger, app)
  expect kernel.return_to_user(app) == :proceed and kernel.wait_child(shell) is none
}

import ./helpers { child_change, shell_and_app, woken }

test "a parent hears of a stop once, when the last thread has joined it" {
  var (kernel, shell, app) = shell_and_app()
  worker = kernel.clone(app, 0)
  kernel.signal_thread(app, :tstp)
  expect kernel.return_to_user(app) == :stopped and kernel.registers(app) is none
  expect kernel.wait_child(shell) is none and kernel.is_interrupted(worker)
  expect kernel.return_to_user(worker) == :stopped
  expect woken(edit kernel) == [shell]
  expect child_change(edit kernel, shell) == :stopped(:tstp)
  expect kernel.wait_child(shell) is none

  kernel.signal_thread(worker, :cont)
  expect woken(edit kernel) == [shell, app, worker]
  expect child_change(edit kernel, shell) == :continued
  expect kernel.return_to_user(app) == :proceed and kernel.return_to_user(worker) == :proceed
}

test "a stop waits for a thread that's born during it, and not for one that exits" {
  var (kernel, shell, app) = shell_and_app()
  worker = kernel.clone(app, 0)
  kernel.signal_thread(app, :stop)
  expect kernel.return_to_user(app) == :stopped
  (newborn, quitter) = (kernel.clone(worker, 0), kernel.clone(worker, 0))
  expect kernel.return_to_user(worker) == :stopped and kernel.return_to_user(newborn) == :stopped
  expect kernel.wait_child(shell) is none
  kernel.exit_thread(quitter, 0)
  expect child_change(edit kernel, shell) == :stopped(:stop)
}

test "a stop that's called off before it's complete isn't reported" {
  var (kernel, shell, app) = shell_and_app()
  worker = kernel.clone(app, 0)
  kernel.signal_thread(app, :stop)
  expect kernel.return_to_user(app) == :stopped
  kernel.signal_thread(app, :cont)
  expect kernel.return_to_user(worker) == :proceed and kernel.return_to_user(app) == :proceed
  expect kernel.wait_child(shell) is none
}

test "of a stop and a continue that are both pending, the later one wins" {
  var (kernel, _, app) = shell_and_app()
  kernel.catch_signal(app, :cont)
  kernel.signal_thread(app, :stop)
  kernel.signal_process(kernel.process_of(app), :cont)
  expect kernel.return_to_user(app) == :handle(:cont) and kernel.return_to_user(app) == :proceed

  kernel.signal_process(kernel.process_of(app), :cont)
  kernel.signal_thread(app, :stop)
  expect kernel.return_to_user(app) == :stopped
}

test "only kill ends a stopped process, and its parent isn't then told of the stop" {
  var (kernel, shell, app) = shell_and_app()
  kernel.signal_thread(app, :stop)
  expect kernel.return_to_user(app) == :stopped
  kernel.signal_thread(app, :term)
  expect woken(edit kernel).is_empty()
  expect kernel.return_to_user(app) fails :not_running

  kernel.signal_thread(app, :kill)
  expect woken(edit kernel) == [app] and kernel.wait_child(shell) is none
  expect kernel.return_to_user(app) == :exited
  expect child_change(edit kernel, shell) == :exited(:killed(:kill))
}

test "tstp can be caught, but stop can't" {
  var (kernel, _, app) = shell_and_app()
  expect kernel.catch_signal(app, :stop) fails :uncatchable
  kernel.catch_signal(app, :tstp)
  kernel.signal_thread(app, :tstp)
  expect kernel.return_to_user(app) == :handle(:tstp) and kernel.return_to_user(app) == :proceed
}

test "a parent hears its children's changes oldest first" {
  var (kernel, shell, app) = shell_and_app()
  other = kernel.fork(shell, 0)
  kernel.signal_thread(app, :stop)
  expect kernel.return_to_user(app) == :stopped
  kernel.exit_thread(other, 1)
  kernel.signal_thread(app, :cont)
  expect child_change(edit kernel, shell) == :exited(:code(1))
  expect child_change(edit kernel, shell) == :continued
}

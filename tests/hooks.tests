import ./helpers { child_change, shell_and_app, woken }

test "a new thread starts by returning to user mode" {
  var (kernel, _, app) = shell_and_app()
  worker = kernel.clone(app, 0)
  expect kernel.enter_syscall(worker) fails :wrong_hook
  expect kernel.return_to_user(worker) == :proceed
  expect kernel.enter_syscall(worker) == :proceed
  expect not kernel.is_interrupted(worker)
}

test "an ending process takes each of its threads in its next hook" {
  var (kernel, shell, app) = shell_and_app()
  computing = kernel.clone(app, 0)
  sleeping = kernel.clone(app, 0)
  for thread in woken(edit kernel) { expect kernel.return_to_user(thread) == :proceed }

  kernel.exit_process(app, 3)
  expect woken(edit kernel) == [computing, sleeping]
  expect kernel.enter_syscall(computing) == :exited
  expect kernel.wait_child(shell) is none
  expect kernel.is_interrupted(sleeping)
  expect kernel.return_to_user(sleeping) == :exited
  expect child_change(edit kernel, shell) == :exited(:code(3))
}

test "an ending process keeps its first status, and has no more births" {
  var (kernel, shell, app) = shell_and_app()
  (second, third) = (kernel.clone(app, 0), kernel.clone(app, 0))
  kernel.exit_process(app, 1)
  expect kernel.clone(second, 0) fails :exiting
  expect kernel.fork(second, 0) fails :exiting

  kernel.exit_process(second, 2)
  kernel.exit_thread(third, 3)
  expect child_change(edit kernel, shell) == :exited(:code(1))
}

test "a thread that has gone doesn't pass the hooks" {
  var (kernel, _, app) = shell_and_app()
  kernel.exit_thread(app, 0)
  expect kernel.enter_syscall(app) fails :no_such_thread
  expect kernel.return_to_user(app) fails :no_such_thread
}

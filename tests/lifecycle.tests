import debugstops { ChildReport, Kernel }
import ./helpers { child_change, shell_and_app, woken }

test "a parent hears of a process's end once, when its last thread exits" {
  var (kernel, shell, app) = shell_and_app()
  process = kernel.process_of(app)
  worker = kernel.clone(app, 7)
  expect woken(edit kernel) == [worker] and kernel.threads_of(process) == [app, worker]

  kernel.exit_thread(app, 1)
  expect kernel.wait_child(shell) is none
  kernel.exit_thread(worker, 2)
  expect woken(edit kernel) == [shell]
  expect kernel.wait_child(shell) == ChildReport { process, change: :exited(:code(2)) }
  expect kernel.wait_child(shell) fails :no_child
}

test "a parent can wait for one child" {
  var (kernel, shell, app) = shell_and_app()
  process = kernel.process_of(app)
  other = kernel.fork(shell, 0)
  expect kernel.wait_child(other, process) fails :no_child
  kernel.exit_thread(other, 1)
  expect kernel.wait_child(shell, process) is none
  kernel.exit_thread(app, 2)
  expect kernel.wait_child(shell, process)?.change == :exited(:code(2))
  expect child_change(edit kernel, shell) == :exited(:code(1))
}

test "a child's report wakes a thread that waited for another child" {
  var (kernel, shell, app) = shell_and_app()
  other = kernel.fork(shell, 0)
  expect kernel.wait_child(shell, kernel.process_of(app)) is none
  kernel.exit_thread(other, 0)
  expect woken(edit kernel) == [shell]
}

test "orphans are forgotten as they end" {
  var (kernel, shell, app) = shell_and_app()
  process = kernel.process_of(app)
  early = kernel.fork(shell, 0)
  early_process = kernel.process_of(early)
  kernel.exit_thread(early, 0)
  kernel.exit_thread(shell, 0)
  expect kernel.threads_of(early_process) fails :no_such_process
  kernel.exit_thread(app, 0)
  expect kernel.threads_of(process) fails :no_such_process
}

test "a full kernel refuses births, and old ids don't reach new threads" {
  var kernel = Kernel<Int>.new(0, max_threads: 2, max_processes: 1)
  first = kernel.spawn(1)
  expect kernel.fork(first, 0) fails :too_many_processes
  second = kernel.clone(first, 2)
  expect kernel.clone(first, 0) fails :too_many_threads

  kernel.exit_thread(second, 0)
  third = kernel.clone(first, 3)
  expect kernel.registers(second) is none and kernel.registers(third) == 3
  expect kernel.exit_thread(second, 0) fails :no_such_thread
}

test "a running thread changes its own registers" {
  var (kernel, _, app) = shell_and_app()
  if edit kernel.registers(app) is some(register) { register += 5 }
  expect kernel.registers(app) == 5
}

import debugstops { Signal }
import ./helpers { child_change, shell_and_app, woken }

test "an ignored signal wakes no waiting thread, and a later handler doesn't run for it" {
  var (kernel, _, app) = shell_and_app()
  process = kernel.process_of(app)
  threads = [app, kernel.clone(app, 0)]
  for thread in woken(edit kernel) { expect kernel.return_to_user(thread) == :proceed }
  for thread in threads { expect kernel.enter_syscall(thread) == :proceed }

  for signal in [Signal.chld, :urg, :winch, :cont] {
    kernel.signal_process(process, signal)
    for thread in threads { kernel.signal_thread(thread, signal) }
  }

  expect woken(edit kernel) == []
  for thread in threads { expect not kernel.is_interrupted(thread) }
  kernel.catch_signal(app, :winch)
  for thread in threads { expect kernel.return_to_user(thread) == :proceed }

  kernel.signal_process(process, :winch)
  for thread in threads { expect kernel.is_interrupted(thread) }
  expect kernel.return_to_user(each(threads)) == :handle(:winch)
}

test "an ignored cont continues a stopped process, and interrupts none of its threads" {
  var (kernel, shell, app) = shell_and_app()
  process = kernel.process_of(app)
  worker = kernel.clone(app, 0)
  kernel.signal_process(process, :tstp)
  for thread in [app, worker] { expect kernel.return_to_user(thread) == :stopped }
  expect child_change(edit kernel, shell) == :stopped(:tstp)

  kernel.signal_process(process, :cont)
  expect woken(edit kernel) == [app, worker]
  for thread in [app, worker] { expect not kernel.is_interrupted(thread) }
  expect child_change(edit kernel, shell) == :continued
}

test "an ignored cont that calls a stop off wakes only the threads that had stopped" {
  var (kernel, _, app) = shell_and_app()
  worker = kernel.clone(app, 0)
  kernel.signal_thread(app, :tstp)
  expect kernel.return_to_user(app) == :stopped and woken(edit kernel) == [worker]

  kernel.signal_thread(each(app, worker), :cont)
  expect woken(edit kernel) == [app] and not kernel.is_interrupted(worker)
}

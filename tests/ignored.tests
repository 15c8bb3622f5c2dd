import debugstops { Options, Signal }
import ./helpers { child_change, expect_stop, shell_and_app, traced_app, woken }

test "an ignored signal wakes no waiting thread, and a later handler doesn't run for it" {
  var (kernel, _, app) = shell_and_app()
  process = kernel.process_of(app)
  threads = [app, kernel.clone(app, 0)]
  for thread in woken(edit kernel) { expect kernel.return_to_user(thread) == :proceed }
  for thread in threads { expect kernel.enter_syscall(thread) == :proceed }

  for signal in [Signal.chld, :urg, :winch, :cont] {
    kernel.signal_process(process, signal)
    for thread in threads { kernel.signal_thread(thread, signal) }
  }

  expect woken(edit kernel) == []
  for thread in threads { expect not kernel.is_interrupted(thread) }
  kernel.catch_signal(app, :winch)
  for thread in threads { expect kernel.return_to_user(thread) == :proceed }

  kernel.signal_process(process, :winch)
  for thread in threads { expect kernel.is_interrupted(thread) }
  expect kernel.return_to_user(each(threads)) == :handle(:winch)
}

test "an ignored cont continues a stopped process, and interrupts none of its threads" {
  var (kernel, shell, app) = shell_and_app()
  process = kernel.process_of(app)
  worker = kernel.clone(app, 0)
  kernel.signal_process(process, :tstp)
  for thread in [app, worker] { expect kernel.return_to_user(thread) == :stopped }
  expect child_change(edit kernel, shell) == :stopped(:tstp)

  kernel.signal_process(process, :cont)
  expect woken(edit kernel) == [app, worker]
  for thread in [app, worker] { expect not kernel.is_interrupted(thread) }
  expect child_change(edit kernel, shell) == :continued
}

test "an ignored cont that calls a stop off wakes only the threads that had stopped" {
  var (kernel, _, app) = shell_and_app()
  worker = kernel.clone(app, 0)
  kernel.signal_thread(app, :tstp)
  expect kernel.return_to_user(app) == :stopped and woken(edit kernel) == [worker]

  kernel.signal_thread(each(app, worker), :cont)
  expect woken(edit kernel) == [app] and not kernel.is_interrupted(worker)
}

test "a debugger still sees an ignored signal that's sent to its thread or its thread's process" {
  var (kernel, _, app, debugger) = traced_app(Options { follows_threads: false })
  worker = kernel.clone(app, 0)
  kernel.signal_thread(worker, :winch)
  expect not kernel.is_interrupted(worker)

  kernel.signal_thread(app, :winch)
  expect_stop(edit kernel, debugger, app, :signal(:winch))
  kernel.resume(debugger, app)
  kernel.signal_process(kernel.process_of(app), :winch)
  expect_stop(edit kernel, debugger, app, :signal(:winch))
}

test "a traced thread that has exited doesn't keep an ignored signal for its process" {
  var (kernel, _, app, _) = traced_app(Options { follows_threads: false })
  worker = kernel.clone(app, 0)
  kernel.exit_thread(app, 0)
  _ = woken(edit kernel)

  kernel.signal_process(kernel.process_of(worker), :winch)
  kernel.signal_thread(app, :winch)
  expect woken(edit kernel) == [] and not kernel.is_interrupted(worker)
}

test "a signal that was kept for a debugger stays pending, though a later copy is dropped" {
  var (kernel, _, app, debugger) = traced_app()
  signal = each(Signal.chld, :urg, :winch, :cont)
  kernel.signal_thread(app, signal)
  _ = kernel.detach(debugger, app)
  kernel.signal_thread(app, signal)
  kernel.catch_signal(app, signal)
  expect kernel.return_to_user(app) == :handle(signal) and kernel.return_to_user(app) == :proceed
}

test "a signal that was kept for a handler stays pending, though a later copy is dropped" {
  var (kernel, _, app) = shell_and_app()
  (process, signal) = (kernel.process_of(app), each(Signal.chld, :urg, :winch, :cont))
  kernel.catch_signal(app, signal)
  kernel.signal_process(process, signal)
  expect woken(edit kernel) == [app]

  kernel.catch_signal(app, signal, is_caught: false)
  kernel.signal_process(process, signal)
  expect woken(edit kernel) == [] and kernel.is_interrupted(app)
  kernel.catch_signal(app, signal)
  expect kernel.return_to_user(app) == :handle(signal) and kernel.return_to_user(app) == :proceed
}

test "an ignored signal is kept for a process until its last traced thread is detached or exits" {
  var (kernel, _, app, debugger) = traced_app(Options { follows_threads: false })
  (process, worker, bystander) =
    (kernel.process_of(app), kernel.clone(app, 0), kernel.clone(app, 0))
  kernel.attach(debugger, worker)

  gone = each(0..=2)
  for thread in [app, worker].first_items(gone) {
    if each(true, false) {
      _ = kernel.detach(debugger, thread)
    } else {
      kernel.exit_thread(thread, 0)
    }
  }

  kernel.signal_process(process, :winch)
  expect kernel.is_interrupted(bystander) == (gone < 2)
}

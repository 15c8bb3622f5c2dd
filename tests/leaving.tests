import debugstops { Kernel, ThreadId }
import ./helpers { child_change, traced_app, woken }

fn leave(edit kernel: Kernel<Int>, debugger: ThreadId, known: [ThreadId]) {
  for thread in known { _ = kernel.detach(debugger, thread) }
}

test "a program can still be stopped after its debugger leaves during a birth" {
  var (kernel, shell, app, debugger) = traced_app()
  _ = kernel.clone(app, 0)
  leave(edit kernel, debugger, known: [app])

  kernel.signal_process(kernel.process_of(app), :tstp)
  for thread in woken(edit kernel) { _ = kernel.return_to_user(thread) }
  expect child_change(edit kernel, shell) == :stopped(:tstp)
}

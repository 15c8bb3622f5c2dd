import debugstops { Kernel, ThreadId }
import ./helpers { child_change, traced_app, woken }
import ./world { World }

fn leave(edit kernel: Kernel<Int>, debugger: ThreadId, known: [ThreadId]) {
  for thread in known {
    _ = kernel.detach(debugger, thread) catch :not_traced | :has_exited {}
  }
}

test "a program can still be stopped after its debugger leaves during a birth" {
  var (kernel, shell, app, debugger) = traced_app()
  _ = kernel.clone(app, 0)
  leave(edit kernel, debugger, known: [app])

  kernel.signal_process(kernel.process_of(app), :tstp)
  for thread in woken(edit kernel) { _ = kernel.return_to_user(thread) }
  expect child_change(edit kernel, shell) == :stopped(:tstp)
}

test "a debugger that leaves at any moment frees the same threads as its death would" (seed: u64) {
  var world = World.new(seed), threads = List<ThreadId>(), unheard = Set<ThreadId>()
  for _ in 0..1500 {
    (_, answer) = world.step()
    if answer is :born(thread, _) {
      threads.push(thread)
      if world.kernel.registers(thread) is none { unheard.add(thread) }
    }

    if answer is :event(some(report)) { unheard.swap_remove(report.thread) }
    threads.retain(thread => world.kernel.process_of(thread) succeeds)

    for debugger in threads.filter(thread => world.kernel.registers(thread) is not none) {
      var left = copy world.kernel, died = copy world.kernel
      leave(edit left, debugger, known: threads.filter(thread => not unheard.has(thread)))
      died.exit_thread(debugger, 0)
      for thread in threads {
        expect thread == debugger or left.registers(thread) == died.registers(thread)
      }

      expect left.next_event(debugger) fails :no_tracees
    }
  }
}

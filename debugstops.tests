// No answer shows whether a thread took the short way through a hook, so these look at its gate.

import ./tests/helpers { shell_and_app }
import ./tests/world { World }

fn Kernel.has_open_gate(self, id: ThreadId) -> Bool { @state.gates.is_open(Int(id)) }

test "a thread is back to one flag test once its signal or its debugger has gone" {
  var (kernel, shell, app) = shell_and_app()
  expect kernel.has_open_gate(app)

  kernel.signal_thread(app, :winch)
  expect kernel.has_open_gate(app)

  kernel.catch_signal(app, :winch)
  kernel.signal_thread(app, :winch)
  expect not kernel.has_open_gate(app) and kernel.has_open_gate(shell)
  expect kernel.return_to_user(app) == :handle(:winch)
  expect kernel.return_to_user(app) == :proceed and kernel.has_open_gate(app)

  kernel.attach(shell, app)
  expect kernel.return_to_user(app) == :proceed and not kernel.has_open_gate(app)
  _ = kernel.detach(shell, app)
  expect kernel.return_to_user(app) == :proceed and kernel.has_open_gate(app)
}

test "a gate is open from a return to user mode until its thread is traced or has work" (
  seed: u64,
) {
  var world = World.new(seed), open = Set<ThreadId>()
  for _ in 0..1500 {
    (call, answer) = world.step()
    if answer is :returned(:proceed) { open.add(call.caller) }
    if answer is :returned(:handle(_)) { open.swap_remove(call.caller) }
    open.retain(thread => world.kernel.is_left_alone(thread))
    for thread in world.ever_born {
      expect world.kernel.has_open_gate(thread) == open.has(thread)
    }
  }
}

fn Kernel.is_left_alone(self, id: ThreadId) -> Bool {
  slot = @state.find_running(id) else return false
  @state.threads[slot].debugger_now() is none and not @state.is_interrupted_now(slot)
}

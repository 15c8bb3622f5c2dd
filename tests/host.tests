// A host that follows README.md's seven steps to the letter, and whose system calls wait. It comes
// back to a stopped or waiting thread only when that's woken, so a missing wakeup is a hang.

import debugstops { Kernel, ThreadId }
import random { Rng }
import ./helpers { at_syscalls, event, is_running, traced_app, woken }
import ./world { Call, Kind, World, fault_signals, perform }

// Where the host has left a thread. Only one in user mode runs without being woken, and it
// calls a hook after each instruction.
type Place =
  | user_mode
  | stopped_entering
  | stopped_leaving
  | sleeping       // In a call that only an interruption ends.
  | waiting(Call)  // In `wait_child` or `next_event`.

type Host { world: World, rng: Rng, places: Map<ThreadId, Place> = Map<ThreadId, Place>() }

test "a call that starts with a signal already pending is woken to give up" {
  var (kernel, _, app, debugger) = traced_app(at_syscalls)
  expect kernel.enter_syscall(app) == :stopped
  expect event(edit kernel, debugger) == :stopped(:syscall_entry)
  kernel.signal_thread(app, :term)
  kernel.resume(debugger, app)
  expect woken(edit kernel) == [debugger, app]

  expect kernel.enter_syscall(app) == :proceed
  expect woken(edit kernel) == [app] and kernel.is_interrupted(app)
}

test "a host whose calls wait never strands a thread" (seed: u64) {
  var host = Host { world: World.new(seed), rng: random.new(~seed) }
  for _ in 0..1500 {
    host.step()
    var trial = copy host.world.kernel
    due = woken(edit trial)
    for thread, place in host.places {
      expect due.has(thread) or not is_stranded(trial, thread, place)
    }
  }
}

// Whether a thread could go on, though the host will leave it alone.
fn is_stranded(kernel: Kernel<Int>, thread: ThreadId, place: Place) -> Bool {
  match place {
    :user_mode => false
    :stopped_entering | :stopped_leaving => is_running(kernel, thread)
    :sleeping => kernel.is_interrupted(thread)
    :waiting(call) => {
      var trial = copy kernel
      kernel.is_interrupted(thread)
        or perform(edit trial, call) is not (:event(none) | :child(none))
    }
  }
}

// The outside world starts processes and sends signals, so that a run never goes quiet for good.
fn Host.step(edit self) {
  match @rng.below(40) {
    0 => _ = @world.make(@world.random_call(:spawn))
    1 => _ = @world.make(@world.random_call(:signal_process))
    2..=15 => if @world.next_woken() is some(thread) { @run(thread) }
    else => {
      computing = @places.filter((_, place) => place is :user_mode).keys()
      if @rng.choice(computing) is some(thread) { @run(thread) }
    }
  }
}

fn Host.run(edit self, thread: ThreadId) {
  match @places.get(thread) else :stopped_leaving {
    :user_mode => match @rng.below(40) {
      0 => @fault(thread)
      1..=10 => @leave(thread)
      else => @enter(thread)
    }
    :stopped_entering => @enter(thread)
    :stopped_leaving => @leave(thread)
    :sleeping => if @world.kernel.is_interrupted(thread) { @leave(thread) }
    :waiting(call) => if @world.kernel.is_interrupted(thread) {
      @leave(thread)
    } else {
      @carry_out(call)
    }
  }
}

fn Host.enter(edit self, thread: ThreadId) {
  :entered(entry) = @world.make(@hook(:enter_syscall, thread)) else panic("the hook was refused")
  match entry {
    :proceed => @carry_out(@world.choose_call(thread))
    :skip => @leave(thread)
    :stopped => @places[thread] = :stopped_entering
    :exited => @places.swap_remove(thread)
  }
}

fn Host.leave(edit self, thread: ThreadId) { @leave_by(@hook(:return_to_user, thread)) }

fn Host.fault(edit self, thread: ThreadId) {
  signal = fault_signals[@rng.below(fault_signals.size)]
  @leave_by(Call { ..@hook(:take_fault, thread), signal })
}

fn Host.leave_by(edit self, hook: Call) {
  thread = hook.caller
  :returned(way) = @world.make(hook) else panic("the hook was refused")
  match way {
    :proceed | :step => @places[thread] = :user_mode
    :handle(_) => @leave(thread)
    :stopped => @places[thread] = :stopped_leaving
    :exited => @places.swap_remove(thread)
  }
}

fn Host.hook(edit self, kind: Kind, caller: ThreadId) -> Call {
  Call { ..@world.random_call(kind), caller }
}

// The hooks aren't system calls, so here one stands for a sleep, and the others for a call that
// the kernel has no part in.
fn Host.carry_out(edit self, call: Call) {
  Call { kind, caller, .. } = call
  if kind is :enter_syscall {
    @places[caller] = :sleeping
  } else if kind is not (:return_to_user | :take_fault)
      and @world.make(call) is :event(none) | :child(none) {
    @places[caller] = :waiting(call)
  } else if kind is :exit_thread | :exit_process {
    @places.swap_remove(caller)
  } else {
    @leave(caller)
  }
}

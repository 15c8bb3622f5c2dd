// An untraced shell waits at its prompt, while its jobs and their debuggers make random calls.

import debugstops { ProcessId, ThreadId }
import ./world { Answer, Call, Kind, World, perform, stop_signals }

type Shell { world: World, process: ProcessId, threads: List<ThreadId> }

test "a shell that collects only in its chld handler misses nothing" (seed: u64) {
  var shell = Shell.new(seed, catches_chld: true)
  for _ in 0..1000 {
    shell.let_others_run(may_stop_shell: true)
    while shell.world.next_woken() is some(thread) {
      if shell.threads.has(thread) { shell.return_to_prompt(thread) }
    }

    expect not shell.threads.any(thread => shell.has_notice(thread))
  }
}

test "a shell that ignores chld is never woken or interrupted" (seed: u64) {
  var shell = Shell.new(seed, catches_chld: false)
  for _ in 0..1000 {
    shell.let_others_run(may_stop_shell: false)
    while shell.world.next_woken() is some(thread) { expect not shell.threads.has(thread) }
    for thread in shell.threads { expect not shell.world.kernel.is_interrupted(thread) }

    // This makes room for new jobs, without ever leaving the shell waiting for one.
    while shell.has_notice(shell.threads[0]) { _ = shell.call(:wait_child, shell.threads[0]) }
  }
}

fn Shell.new(seed: u64, catches_chld: Bool) -> Shell {
  var world = World.new(seed)
  :born(first, process) = world.make(world.random_call(:spawn)) else panic("there's room")
  catching = Call { ..world.random_call(:catch_signal), caller: first, signal: :chld }
  expect world.make(Call { ..catching, is_caught: catches_chld }) is :done

  var shell = Shell { world, process, threads: [first] }
  :born(second, _) = shell.call(:clone, first) else panic("there's room")
  shell.threads.push(second)
  while shell.world.next_woken() is some(thread) { shell.return_to_prompt(thread) }
  shell
}

fn Shell.call(edit self, kind: Kind, caller: ThreadId) -> Answer {
  @world.make(Call { ..@world.random_call(kind), caller, passes_optional: false })
}

// The shell itself only starts jobs. Nobody traces it, or signals it except to stop or continue it.
fn Shell.let_others_run(edit self, may_stop_shell: Bool) {
  call = @world.choose_call()
  may_signal = may_stop_shell and (call.signal is :cont or stop_signals.has(call.signal))
  is_allowed = match call.kind {
    :spawn | :fork => true
    :signal_thread | :signal_process => may_signal or call.process != @process
    else => not @threads.has(call.caller) and call.process != @process
  }

  if is_allowed { _ = @world.make(call) }
}

fn Shell.return_to_prompt(edit self, thread: ThreadId) {
  while @call(:return_to_user, thread) is :returned(:handle(:chld)) {
    while @call(:wait_child, thread) is :child(some(_)) {}
  }

  _ = @call(:enter_syscall, thread)  // This is refused if the thread has stopped.
}

fn Shell.has_notice(self, thread: ThreadId) -> Bool {
  var trial = copy self
  trial.call(:wait_child, thread) is :child(some(_))
}

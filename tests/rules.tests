// Watches random runs from outside for the harms that NOTES.md rules out. It knows only what the
// callers were told, and nothing of how the kernel decides.

import debugstops { ChildReport, Kernel, Options, ProcessId, Report, Signal, ThreadId }
import ./helpers { is_running }
import ./world { Answer, Call, World, perform, stop_signals }

type Seen {
  process: ProcessId,
  registers: Int,
  is_alive: Bool = true,
  debugger: ThreadId? = none,
  options: Options = Options {},
  owes_report: Bool = false,  // It has stopped, and its debugger hasn't heard.
  is_held: Bool = false,      // It has stopped for its debugger, which hasn't let it go.
  signal: Signal? = none,     // The last one that its debugger was told of.
  is_at_entry: Bool = false,  // It has stopped at a system call that it hasn't yet made.
  run_in_step: Int? = none,   // How many instructions it has run, if it's being stepped.
}

type Watcher {
  threads: Map<ThreadId, Seen> = Map<ThreadId, Seen>(),
  sent_stop: Set<ProcessId> = Set<ProcessId>(),  // These were sent a stop, and no `cont` since.
  believed_stopped: Set<ProcessId> = Set<ProcessId>(),
  chosen: Set<(ProcessId, Signal)> = Set<(ProcessId, Signal)>(),  // What each may be given.
  waits: List<Call> = [],  // These found nothing, and their callers haven't been woken since.
}

test "no run of calls breaks a rule" (seed: u64) {
  var world = World.new(seed), watcher = Watcher {}
  for _ in 0..1500 {
    before = world.kernel
    (call, answer) = world.step()
    if answer is not :refused(_) { watcher.watch(before, call, answer) }
    watcher.check_threads(world.kernel)
    watcher.check_wakeups(before, world.kernel, world.woken)
  }
}

fn Watcher.watch(edit self, before: Kernel<Int>, call: Call, answer: Answer) {
  // These go by what was known before the call, so they come first.
  @check_registers(before, call, answer)
  @check_nothing_is_missed(call, answer)

  @watch_instructions(call.caller, answer)
  @watch_signals(call, answer)
  @watch_answer(call, answer)
  @note_call(before, call)
}

// Rule 1: only the debugger that a thread is stopped for changes its registers.
fn Watcher.check_registers(self, before: Kernel<Int>, call: Call, answer: Answer) {
  if answer is :registers(registers) { expect registers == @threads[call.thread].registers }
  if call.kind is :write_registers {
    seen = @threads[call.thread]
    expect seen.debugger == call.caller and seen.is_held and not is_running(before, call.thread)
  }
}

// Rules 2 and 3: a debugger that finds no event, or that leaves, has missed no stop or exit.
fn Watcher.check_nothing_is_missed(self, call: Call, answer: Answer) {
  if answer is :detached(stop) {
    expect (stop is not none) == @threads[call.thread].owes_report
  }

  if call.kind is :detach_all or (answer is :event(none) and not call.passes_optional) {
    for tracee in @tracees_of(call.caller) {
      expect @threads[tracee].is_alive and not @threads[tracee].owes_report
    }
  }
}

fn Watcher.watch_answer(edit self, call: Call, answer: Answer) {
  Call { caller, thread, .. } = call
  match answer {
    :born(newborn, owner) => @watch_birth(call, newborn, owner)
    :entered(:stopped) | :returned(:stopped) => if @threads[caller].debugger is not none {
      @note_stop(caller)
    }
    :entered(:exited) | :returned(:exited) => @note_death(caller)
    :event(some(report)) => @watch_report(caller, report)
    :child(some(report)) => @watch_child(report)
    :event(none) | :child(none) => @waits.push_unique(call)
    :detached(_) => @note_untraced(thread)
    else => {}
  }
}

fn Watcher.note_call(edit self, before: Kernel<Int>, call: Call) {
  Call { kind, caller, thread, process, .. } = call
  match kind {
    :exit_thread | :exit_process => @note_death(caller)
    :compute => if is_running(before, caller) { @threads[caller].registers = call.number }
    :signal_thread => @note_signal(@threads[thread].process, call)
    :signal_process => @note_signal(process, call)
    :substitute_signal => if call.passes_optional and stop_signals.has(call.signal) {
      // One stop signal in place of another isn't a new request to stop.
      seen = @threads[thread]
      if not stop_signals.any(signal => signal == seen.signal) { @sent_stop.add(seen.process) }
    }
    :attach => @note_attach(before, call, thread)
    :attach_process => for member in before.threads_of(process) {
      if @threads[member].debugger != caller { @note_attach(before, call, member) }
    }
    :detach_all => for tracee in @tracees_of(caller) { @note_untraced(tracee) }
    :interrupt => if not is_running(before, thread) and not @threads[thread].is_held {
      @note_stop(thread)
    }
    :set_options => @threads[thread].options = call.options
    :resume | :step => {
      @threads[thread].is_held = false
      if kind is :step { @threads[thread].run_in_step = 0 }
    }
    :write_registers => @threads[thread].registers = call.number
    else => {}
  }
}

// Rule 10: a stepped thread is never set running freely, or given a second instruction.
fn Watcher.watch_instructions(edit self, thread: ThreadId, answer: Answer) {
  if answer is not (:entered(_) | :returned(_)) { return }
  edit seen = @threads[thread]
  is_instruction = answer is :returned(:step | :handle(_))
    or (seen.is_at_entry and answer is :entered(:proceed | :skip))
  seen.is_at_entry = answer is :entered(:stopped)
  if edit seen.run_in_step is some(count) {
    if is_instruction { count += 1 }
    expect count <= 1 and answer is not :returned(:proceed)
  } else {
    expect answer is not :returned(:step)
  }
}

// Rule 11: a program gets only signals that were sent or substituted, its own faults, and `chld`
// if it has had a child.
fn Watcher.watch_signals(edit self, call: Call, answer: Answer) {
  Call { kind, caller, thread, process, signal, .. } = call
  match kind {
    :signal_process => @chosen.add((process, signal))
    :signal_thread => @chosen.add((@threads[thread].process, signal))
    :fork => @chosen.add((@threads[caller].process, :chld))
    :substitute_signal if call.passes_optional => @chosen.add((@threads[thread].process, signal))
    :take_fault if signal is not :trap or @threads[caller].debugger is none =>
      @chosen.add((@threads[caller].process, signal))
    else => {}
  }

  match answer {
    :returned(:handle(given)) => expect @chosen.has((@threads[caller].process, given))
    :event(some(report)) => if report.event is :stopped(:signal(given)) | :exited(:killed(given)) {
      expect @chosen.has((@threads[report.thread].process, given))
    }
    :child(some(report)) => if report.change is :exited(:killed(given)) {
      expect @chosen.has((report.process, given))
    }
    else => {}
  }
}

fn Watcher.watch_birth(edit self, call: Call, newborn: ThreadId, process: ProcessId) {
  expect not @threads.has(newborn)
  var seen = Seen { process, registers: call.number }
  if call.kind is not :spawn {
    Seen { debugger, options, .. } = @threads[call.caller]
    is_followed = if call.kind is :fork { options.follows_forks } else { options.follows_threads }
    if debugger is not none and is_followed {
      seen = Seen { ..seen, debugger, options, owes_report: true, is_held: true }
    }
  }

  @threads[newborn] = seen
}

fn Watcher.watch_report(edit self, debugger: ThreadId, report: Report) {
  edit seen = @threads[report.thread]
  expect seen.debugger == debugger

  // Rule 2: each report of a stop answers one stop, and an exit comes after them all.
  expect seen.owes_report == (report.event is :stopped(_))
  seen.owes_report = false
  if report.event is :stopped(:signal(signal)) { seen.signal = signal }
  if report.event is :exited(_) {
    expect not seen.is_alive
    @note_untraced(report.thread)
  }
}

fn Watcher.watch_child(edit self, report: ChildReport) {
  if report.change is :stopped(_) { @believed_stopped.add(report.process) }

  // Rule 3: by the time that a parent hears of an exit, no debugger has it still to hear.
  if report.change is :exited(_) {
    expect not @threads.any((_, seen) => seen.process == report.process)
  }
}

fn Watcher.note_stop(edit self, thread: ThreadId) {
  edit seen = @threads[thread]
  expect not seen.owes_report
  seen.owes_report = true
  seen.is_held = true
  seen.run_in_step = none
}

fn Watcher.note_attach(edit self, before: Kernel<Int>, call: Call, thread: ThreadId) {
  expect @threads[thread].debugger is none
  @threads[thread].debugger = call.caller
  @threads[thread].options = call.options
  if not is_running(before, thread) { @note_stop(thread) }
}

fn Watcher.note_untraced(edit self, thread: ThreadId) {
  seen = @threads[thread]
  @threads[thread] = Seen { process: seen.process, registers: seen.registers }
  if not seen.is_alive { @threads.swap_remove(thread) }
}

fn Watcher.tracees_of(self, debugger: ThreadId) -> List<ThreadId> {
  @threads.filter((_, seen) => seen.debugger == debugger).keys()
}

fn Watcher.note_death(edit self, thread: ThreadId) {
  for tracee in @tracees_of(thread) { @note_untraced(tracee) }
  @threads[thread].is_alive = false
  if @threads[thread].debugger is none { @threads.swap_remove(thread) }
}

fn Watcher.note_signal(edit self, process: ProcessId, call: Call) {
  if stop_signals.has(call.signal) { @sent_stop.add(process) }
  if call.signal is :cont | :kill {
    @sent_stop.swap_remove(process)
    @believed_stopped.swap_remove(process)
  }
}

fn Watcher.check_threads(edit self, kernel: Kernel<Int>) {
  for thread, edit seen in @threads {
    if kernel.registers(thread) is some(registers) {
      // Rule 1: nobody else has changed its registers.
      expect seen.is_alive and registers == seen.registers

      // Rule 5: its parent doesn't think that it's stopped.
      expect not @believed_stopped.has(seen.process)

      // Rule 6: a newborn, like any held thread, gets away from its debugger only to die.
      if seen.is_held {
        var trial = copy kernel
        expect trial.clone(thread, 0) fails :exiting
        seen.is_held = false
      }
    } else if seen.is_alive and not seen.is_held {
      // Rule 4: if no debugger holds it, its process was told to stop, and can be continued.
      var trial = copy kernel
      trial.signal_thread(thread, :cont)
      expect @sent_stop.has(seen.process) and is_running(trial, thread)
    }
  }
}

// A host runs only the threads that it's told to, so a missed wakeup would be a hang.
fn Watcher.check_wakeups(edit self, before: Kernel<Int>, after: Kernel<Int>, woken: [ThreadId]) {
  expect woken.all(thread => is_running(after, thread))
  for thread, _ in @threads {
    if not is_running(after, thread) or woken.has(thread) { continue }
    expect is_running(before, thread)
    expect before.is_interrupted(thread) or not after.is_interrupted(thread)
  }

  @waits.retain(call => is_running(after, call.caller) and not woken.has(call.caller))
  for call in @waits {
    var trial = copy after
    expect perform(edit trial, call) is not (:event(some(_)) | :child(some(_)))
  }
}

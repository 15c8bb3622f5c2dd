// How signals are sent, and what they do when a thread takes them.

part of debugstops

// Sends a signal to one thread. If that signal is already pending there, the two become one.
pub fn Kernel.signal_thread(edit self, id: ThreadId, signal: Signal) fails Refusal {
  slot = @state.find_thread(id)
  @state.act_on_sending(@state.threads[slot].process, signal)
  @state.threads[slot].add_pending(signal)
  @state.alert(slot)
}

// Sends a signal to a process, for whichever of its threads next returns to user mode.
pub fn Kernel.signal_process(edit self, id: ProcessId, signal: Signal) fails Refusal {
  process = @state.find_process(id)
  @state.act_on_sending(process, signal)
  @state.processes[process].pending.add(signal)
  @state.alert_all(process)
}

// Says whether the caller's process has a handler for a signal. A forked child starts with the same
// handlers as its parent.
pub fn Kernel.catch_signal(edit self, caller: ThreadId, signal: Signal, is_caught: Bool = true)
    fails Refusal {
  process = @state.threads[@state.find_caller(caller)].process
  if signal is :kill | :stop { fail Refusal.uncatchable }
  edit caught = @state.processes[process].caught
  if is_caught { caught.add(signal) } else { caught.remove(signal) }
}

// Some effects can't wait for a thread to take the signal.
fn State.act_on_sending(edit self, process: u32, signal: Signal) {
  if signal is :kill { _ = @begin_exit(process, :killed(signal)) }
  if signal.action is :stop { @discard_signals(process, :resume) }
  if signal.action is :resume {
    @discard_signals(process, :stop)
    @continue_process(process)
  }
}

fn State.discard_signals(edit self, process: u32, action: Action) {
  @processes[process].pending.remove_all(action)
  var next = @members.first(process)
  while next is some(slot) {
    @threads[slot].discard_signals(action)
    next = @members.after(slot)
  }
}

fn State.has_signal(self, slot: u32) -> Bool {
  thread = @threads[slot]
  not thread.pending.is_empty() or not @processes[thread.process].pending.is_empty()
}

fn State.take_signal(edit self, slot: u32) -> Signal? {
  @threads[slot].take_pending() else @processes[@threads[slot].process].pending.take_first()
}

// Carries out a signal's own action, unless the process catches it. Returns whether it does.
fn State.deliver(edit self, process: u32, signal: Signal) -> Bool {
  if @processes[process].caught.has(signal) { return true }
  match signal.action {
    :terminate => _ = @begin_exit(process, :killed(signal))
    :stop => @begin_stop(process, signal)
    :ignore | :resume => {}
  }

  false
}

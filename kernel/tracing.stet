// How a debugger comes and goes, and what it's told.

part of debugstops

// A thread that's followed is traced from its birth, with the same options as its creator.
pub data Options {
  stops_at_syscalls: Bool = false,
  follows_threads: Bool = true,
  follows_forks: Bool = false,
}

// Why a thread has stopped for its debugger.
pub type Stop =
  | syscall_entry
  | syscall_exit
  | signal(Signal)  // It takes this signal when it's resumed, unless another is substituted.
  | born(ThreadId)  // It has run nothing yet. The id is that of the thread that created it.
  | interrupted
  | group_stop(Signal)  // Its whole process is stopping, and that lasts until it's sent `cont`.
  | breakpoint          // It takes no signal when it's resumed, unless one is substituted.
  | fault(Signal)       // Its own instruction raised this, which it takes as at a `signal` stop.
  | stepped             // It has run the one instruction that `step` allowed, or entered a handler.

pub type Event = stopped(Stop) | exited(Status)
pub data Report { thread: ThreadId, event: Event }

// Starts tracing a thread of another process. That doesn't stop it, but if it's already stopped
// with its process, it reports that stop.
pub fn Kernel.attach(edit self, debugger: ThreadId, id: ThreadId, options: Options = Options {})
    fails Refusal {
  claim @state.changes_only_traces(old @state)
  claim succeeds
    == ((old @state).thread(id) is some(thread)
      and thread.status is none
      and thread.debugger() is none
      and (old @state).runs_outside(debugger, thread.process))
  claim if succeeds {
    @state.is_tracing_live(debugger, id) and @state.thread(id)?.options() == options
  }

  tracer = @state.find_caller(debugger)
  slot = @state.find_thread(id)
  if @state.threads[slot].process == @state.threads[tracer].process { fail Refusal.own_process }
  if @state.threads[slot].status is not none { fail Refusal.has_exited }
  if @state.threads[slot].debugger_now() is not none { fail Refusal.already_traced }
  @state.trace(tracer, slot, options)
}

// Attaches to every live thread of a process that the debugger isn't already tracing, or else to
// none of them. No thread can be born in between, so none is missed. A thread that it was already
// tracing keeps its options.
pub fn Kernel.attach_process(
  edit self,
  debugger: ThreadId,
  id: ProcessId,
  options: Options = Options {},
) fails Refusal {
  claim @state.changes_only_traces(old @state)
  claim succeeds == (old @state).can_attach_process(debugger, id)

  // It takes every thread of the process that had no debugger, and touches no other.
  claim if succeeds {
    every slot, now in @state.threads {
      was = (old @state).threads[slot]
      if was.process == @state.process_ids.find(Int(id))
          and was.status is none
          and was.debugger() is none {
        now.debugger() == @state.thread_ids.find(Int(debugger)) and now.options() == options
      } else {
        now == was
      }
    }
  }

  tracer = @state.find_caller(debugger)
  process = @state.find_process(id)
  if process == @state.threads[tracer].process { fail Refusal.own_process }
  if @state.processes[process].live_threads == 0 { fail Refusal.has_exited }
  if @state.has_debugger(process, besides: tracer) { fail Refusal.already_traced }
  @state.trace_all(tracer, process, options)
}

spec fn State.runs_outside(self, id: ThreadId, process: u32) -> Bool {
  @thread(id) is some(thread) and thread.is_running() and thread.process != process
}

spec fn State.can_attach_process(self, debugger: ThreadId, id: ProcessId) -> Bool {
  tracer = @thread_ids.find(Int(debugger)) else return false
  process = @process_ids.find(Int(id)) else return false
  @runs_outside(debugger, process)
    and @processes[process].live_threads > 0
    and every thread in @threads {
      not (thread.lives_in(process) and thread.has_other_debugger(tracer))
    }
}

// Only a process's live threads count.
fn State.has_debugger(self, process: u32, besides: u32) -> Bool {
  proved require process < @processes.size
  claim result == any slot, thread in @threads {
    @members.owner_of(slot) == process
      and thread.status is none
      and thread.has_other_debugger(besides)
  }

  claim terminates

  var next = @members.first(process)
  while next is some(slot) {
    invariant every earlier, thread in @threads {
      not (@members.has_passed(process, earlier, next)
        and thread.status is none
        and thread.has_other_debugger(besides))
    }

    invariant @members.is_walking(process, next)
    decreases @members.distance_left(next)

    if @threads[slot].status is none
        and @threads[slot].debugger_now() is some(other)
        and other != besides {
      return true
    }

    next = @members.after(slot)
  }

  false
}

// A thread that has exited is only still here if it has a debugger.
fn State.trace_all(edit self, tracer: u32, process: u32, options: Options) {
  proved require @is_sound()
    and process < @processes.size
    and tracer < @threads.size
    and @threads[tracer].status is none
    and @threads[tracer].process != process
  claim @is_sound_after(old self) and @keeps_traces(old self) and @changes_only_traces(old self)
  claim @has_traced(old self, tracer, process, options, none)
  claim terminates

  var next = @members.first(process)
  while next is some(slot) {
    invariant @is_sound_after(old self) and @keeps_traces(old self)
    invariant @has_traced(old self, tracer, process, options, next)
    invariant @members.is_walking(process, next)
    decreases @members.distance_left(next)

    if @threads[slot].debugger_now() is none { @trace(tracer, slot, options) }
    next = @members.after(slot)
  }
}

// Stops tracing a thread, whether or not it's stopped. If it had made a stop that the debugger
// hadn't collected, that's reported here.
pub fn Kernel.detach(edit self, debugger: ThreadId, id: ThreadId) -> Stop? fails Refusal {
  claim succeeds == (old @state).is_tracing_live(debugger, id)
  claim if succeeds {
    (old @state).thread(id) is some(before)
      and @state.thread(id) is some(after)
      and result == before.unreported_stop()
      and after.debugger() is none
      and after.is_running() == (not before.is_job_stopped)
  }

  claim @state.keeps_other_traces(old @state, id)
  claim @state.changes_only_traces(old @state)

  slot = @state.find_live_tracee(debugger, id)
  stop = @state.threads[slot].unreported_stop_now()
  @state.untrace(slot)
  stop
}

// Detaches from all of the debugger's threads. It's refused until the debugger has collected their
// events, so that none is lost.
pub fn Kernel.detach_all(edit self, debugger: ThreadId) fails Refusal {
  spec caller = (old @state).thread_ids.find(Int(debugger))

  claim succeeds
    == ((old @state).find_running(debugger) is not none and every thread in (old @state).threads {
      not (thread.debugger() == caller and thread.has_event())
    })

  // Each of its threads loses its trace, and no other changes.
  claim @state.changes_only_traces(old @state)
  claim identical(@state.thread_ids, (old @state).thread_ids)
  claim if succeeds {
    every slot, now in @state.threads {
      was = (old @state).threads[slot]
      if was.debugger() == caller {
        now.debugger() is none and now.is_running() == (not was.is_job_stopped)
      } else {
        now == was
      }
    }
  }

  tracer = @state.find_caller(debugger)
  if @state.events.first(tracer) is not none { fail Refusal.has_events }
  @state.untrace_all(tracer)
}

// Collects an event from whichever of the debugger's threads has had one for longest, or from one
// `thread`. If there's none yet, the debugger is woken when there may be.
pub fn Kernel.next_event(edit self, debugger: ThreadId, thread: ThreadId? = none) -> Report?
    fails Refusal {
  // It's refused only if the caller can't run, or has nothing that it could be asking about.
  claim succeeds == any slot in 0..(old @state).threads.size {
    (old @state).is_asked_about(debugger, thread, slot)
  }

  // It finds an event whenever there is one.
  claim if succeeds and result is none {
    identical(self, old self) and every slot, tracee in @state.threads {
      not (@state.is_asked_about(debugger, thread, slot) and tracee.has_event())
    }
  }

  // What it reports was owed to this debugger, and no longer is. An exit comes after the last stop.
  claim if succeeds and result is some(report) {
    (thread is none or thread == report.thread)
      and @state.keeps_other_traces(old @state, report.thread)
      and (old @state).thread(report.thread) is some(was)
      and was.debugger() == (old @state).thread_ids.find(Int(debugger))
      and match report.event {
        :stopped(stop) => was.unreported_stop() == stop
          and @state.thread(report.thread) is some(now)
          and now.unreported_stop() is none
          and (now.debugger(), now.status, now.is_held())
            == (was.debugger(), was.status, was.is_held())
        :exited(status) => was.unreported_stop() is none
          and was.status == status
          and @state.thread(report.thread) is none
      }
  }

  claim if succeeds and result?.event is not some(:exited(_)) { @state.gives_no_signal(old @state) }

  slot = try @state.find_eventful(@state.find_caller(debugger), thread)
  event = @state.threads[slot].report() else panic("a thread is queued only with an event")
  report = Report { thread: @state.thread_id(slot), event }
  if event is :exited(_) {
    @state.untrace(slot)
    @state.send_chld(start: proof_only(old @state))
  } else if @state.threads[slot].status is none {
    @state.events.remove(slot)
  }

  report
}

spec fn State.is_asked_about(self, debugger: ThreadId, thread: ThreadId?, slot: Int) -> Bool {
  require 0 <= slot < @threads.size

  @thread(debugger) is some(caller)
    and caller.is_running()
    and @threads[slot].debugger() == @thread_ids.find(Int(debugger))
    and if thread is some(id) { @thread_ids.entry(slot) == Int(id) } else { true }
}

fn State.find_eventful(self, tracer: u32, thread: ThreadId?) -> u32? {
  proved require tracer < @threads.size

  if thread is some(id) {
    slot = @find_tracee(tracer, id)
    return if @events.is_queued(slot) { slot } else { none }
  }

  if @tracees.first(tracer) is none { fail Refusal.no_tracees }
  @events.first(tracer)
}

fn State.find_tracee(self, tracer: u32, id: ThreadId) -> u32 {
  slot = @find_thread(id)
  if @threads[slot].debugger_now() != tracer { fail Refusal.not_traced }
  slot
}

spec fn State.is_tracing_live(self, debugger: ThreadId, id: ThreadId) -> Bool {
  @thread(debugger) is some(caller)
    and caller.is_running()
    and @thread(id) is some(thread)
    and thread.debugger() == @thread_ids.find(Int(debugger))
    and thread.status is none
}

fn State.find_live_tracee(self, debugger: ThreadId, id: ThreadId) -> u32 {
  slot = @find_tracee(@find_caller(debugger), id)
  if @threads[slot].status is not none { fail Refusal.has_exited }
  slot
}

fn State.trace(edit self, tracer: u32, slot: u32, options: Options) {
  proved require @is_sound() and tracer < @threads.size and slot < @threads.size
  proved require @threads[tracer].status is none
    and @threads[slot].status is none
    and @threads[slot].debugger() is none
    and @threads[slot].process != @threads[tracer].process
  claim @is_sound_after(old self) and @changes_only(old self, slot)
  claim @changes_only_traces(old self)
  claim @threads[slot].debugger() == tracer and @threads[slot].options() == options
  claim @keeps_trace(old self, slot) and @threads[slot].step() is none

  @threads[slot].attach(tracer, options)
  @processes[@threads[slot].process].traced_threads += 1
  @tracees.push(tracer, slot)
  @gates.close(slot)
  if @threads[slot].is_job_stopped { @hold_for_group_stop(slot) }
}

// The newborn stops, and its creator goes on. So a birth is one event, which names them both.
fn State.follow_birth(edit self, creator: u32, slot: u32) {
  proved require @is_sound() and creator < @threads.size and slot < @threads.size
  proved require @threads[creator].is_running() and @threads[slot].is_new()
  proved require every tracer in 0..@threads.size {
    if @threads[creator].debugger() == u32.of(tracer) {
      @threads[tracer].process != @threads[slot].process
    }
  }

  claim @is_sound_after(old self) and @changes_only(old self, slot)
  claim @changes_only_traces(old self)

  tracer = @threads[creator].debugger_now() else return
  options = @threads[creator].options() else panic("a traced thread has options")
  is_fork = @threads[slot].process != @threads[creator].process
  is_followed = if is_fork { options.follows_forks } else { options.follows_threads }
  if not is_followed { return }

  @trace(tracer, slot, options)
  @hold(slot, :born(@thread_id(creator)))
}

// A thread that has exited was only being kept for its debugger, so its parent can now be told.
fn State.untrace(edit self, slot: u32) {
  proved require @is_sound() and slot < @threads.size and @threads[slot].debugger() is not none
  claim @is_sound_after(old self) and @threads.size == old @threads.size
  claim @tracees.is_without(old @tracees, slot)
  claim every other, thread in @threads {
    before = (old @threads)[other]
    if other == slot { thread.is_detached(before) } else { thread == before }
  }

  claim @owes_chld_without_sending(old self)
  claim @owes_only_for_notices(old self)

  claim every other in 0..@threads.size {
    other == slot or @thread_ids.entry(other) == (old @thread_ids).entry(other)
  }

  claim if @threads[slot].status is none {
    identical(@thread_ids, old @thread_ids)
      and @keeps_processes(old self)
      and identical(@owed_chld, old @owed_chld)
  }

  was_held = @threads[slot].is_held_now()
  @threads[slot].detach()
  @tracees.remove(slot)
  @events.remove(slot)
  if was_held { @wake(slot) }
  if @threads[slot].status is none {
    @processes[@threads[slot].process].traced_threads -= 1
  } else {
    @release_thread(slot)
    @notify_parent_if_gone(@threads[slot].process)
  }
}

fn State.untrace_all(edit self, tracer: u32) {
  proved require @is_sound() and tracer < @threads.size
  claim @is_sound_after(old self) and @has_detached_some(old self, tracer)
  claim @forgets_only_exits(old self, tracer)
  claim @owes_only_for_notices(old self)
  claim every thread in @threads { thread.debugger() != tracer }
  claim terminates

  while @tracees.first(tracer) is some(tracee) {
    invariant @is_sound_after(old self) and @has_detached_some(old self, tracer)
    decreases @tracees.distance_left(@tracees.first(tracer))

    @untrace(tracee)
  }
}

fn State.hold(edit self, slot: u32, stop: Stop) {
  proved require @is_sound() and slot < @threads.size and @threads[slot].can_be_held()
  proved require stop is not :syscall_entry or @threads[slot].is_entering()
  claim @is_sound_after(old self)
    and @changes_only(old self, slot)
    and identical(@processes, old @processes)
  claim @keeps_trace(old self, slot)
    and @threads[slot].is_held()
    and @threads[slot].unreported_stop() == stop
    and @threads[slot].differs_only_in_trace((old @threads)[slot])

  @threads[slot].hold(stop)
  @woken.remove(slot)
  @notify_debugger(slot)
}

fn State.hold_for_group_stop(edit self, slot: u32) {
  proved require @is_sound()
    and slot < @threads.size
    and @threads[slot].can_be_held()
    and @is_stopping(slot)

  signal = @processes[@threads[slot].process].stop_signal else panic("its process is stopping")
  @hold(slot, :group_stop(signal))
}

fn State.notify_debugger(edit self, slot: u32) {
  proved require slot < @threads.size
    and @threads[slot].debugger() is some(tracer)
    and tracer < @threads.size

  tracer = @threads[slot].debugger_now() else panic("only a traced thread has events")
  @events.push(tracer, slot)
  @wake(tracer)
}

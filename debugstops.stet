// The kernel side of a debugger, for simulated threads.
//
// The host runs the threads and carries out their system calls. This package decides when each one
// is stopped, and what its debugger and its parent are told. No call waits: one that would have to
// says so, and `next_woken` names its thread when it's worth trying again.

pub module

// A panic here would take down the whole host.
must not panic

import ./kernel/gates { Gates }
import ./kernel/signal as signals { SignalSet }
import ./kernel/thread { Step, Thread }
import ./tables/ids { Ids }
import ./tables/queues { Queues }

part kernel/lifecycle, kernel/parents, kernel/hooks, kernel/faults, kernel/delivery
part kernel/job_control, kernel/tracing, kernel/control
part kernel/invariant, kernel/promises
part kernel/terms/changes, kernel/terms/chld, kernel/terms/wakeups, kernel/terms/tracing
part kernel/terms/hooks

pub type Action = signals.Action

// Ids are plain numbers, so that a host can pass them through registers. None is used twice, even
// once for a thread and once for a process.
pub type ThreadId = distinct Int where it > 0
pub type ProcessId = distinct Int where it > 0

pub type Capacity = queues.Capacity
pub type Signal = signals.Signal

// How a thread or a process ended.
pub type Status = code(u8) | killed(Signal)

// Why a call was refused. A refused call changes nothing.
pub table Refusal    | message: Str {
  no_such_thread     | "there's no such thread"
  no_such_process    | "there's no such process"
  not_running        | "the calling thread isn't running"
  wrong_hook         | "the thread has to finish the other hook first"
  exiting            | "the caller's process is ending"
  too_many_threads   | "the kernel already has max_threads threads"
  too_many_processes | "the kernel already has max_processes processes"
  no_child           | "the caller has no such child"
  uncatchable        | "that signal can't be caught"
  own_process        | "a debugger can't trace its own process"
  has_exited         | "it has already exited"
  already_traced     | "that thread already has a debugger"
  not_traced         | "the caller isn't tracing that thread"
  no_tracees         | "the caller isn't tracing any thread"
  not_stopped        | "that thread isn't in a stop that the caller has collected"
  wrong_stop         | "that can't be done in this kind of stop"
  has_events         | "the caller has a stop or an exit to collect"
  not_a_fault        | "no instruction raises that signal"
}

Refusal is Shown {
  fn text(self) -> Text { @message }
}

// R is the host's own record of a thread's registers.
pub type Kernel<R: Plain> { state: State, frames: List<R> }
  // kernel/invariant.stet and kernel/promises.stet say what these mean.
  claim @state.is_sound() and @frames.size == @state.threads.size
  claim every process in 0..@state.processes.size { not @state.hides_exit(process) }
  claim @state.owes_no_chld()
  // Only a debugger itself takes an event, a hold or a trace from its thread, or else its death.
  claim every pub method except [registers, next_event, detach, detach_all, resume, step] {
    @state.keeps_traces(old @state)
  }
  claim every pub method except [registers, step, return_to_user] { @state.keeps_steps(old @state) }
  claim every pub method except [
    registers,
    signal_thread,
    signal_process,
    substitute_signal,
    take_fault,
  ] { @state.gives_only_chld(old @state) }
  // And `chld` only if the call can end or stop a child. The hooks and `next_event` say when they
  // do.
  claim every pub method except [
    registers,
    signal_thread,
    signal_process,
    substitute_signal,
    take_fault,
    enter_syscall,
    return_to_user,
    next_event,
    exit_thread,
    exit_process,
  ] { @state.gives_no_signal(old @state) }
  claim every pub method except [registers] { @state.has_same_limits(old @state) }
  claim every pub method except [registers] { @state.announces_notices(old @state) }
  claim every pub method except [registers, next_woken] { @state.gives_wakeups(old @state) }
  claim every pub method except [registers] {
    if fails { identical(self, old self) }
  }
  // A birth fills an unused frame. Otherwise registers change only through these two.
  claim every pub method except [spawn, clone, fork, registers, write_registers] {
    identical(@frames, old @frames)
  }

// All of a kernel but its registers. Inside the package, threads and processes go by their slots in
// these tables, which never grow.
type State {
  gates: Gates,
  thread_ids: Ids,
  threads: List<Thread>,
  process_ids: Ids,
  processes: List<Process>,
  members: Queues,    // Each process's threads.
  children: Queues,   // Each process's children.
  notices: Queues,    // Each process's children that have a notice for it, oldest first.
  waiters: Queues,    // Each process's threads that are waiting for a notice.
  tracees: Queues,    // Each debugger's threads.
  events: Queues,     // Each debugger's threads that have an event to report, oldest first.
  woken: Queues,      // One queue, of the threads that the host should run.
  owed_chld: Queues,  // One queue, of the parents that this call has still to send `chld`.
}
  claim @tables_fit()

type Process {
  parent: u32? = none,
  live_threads: u32 = 0,
  stopped_threads: u32 = 0,
  traced_threads: u32 = 0,      // Only live ones count.
  stop_signal: Signal? = none,  // This is set as soon as the process starts to stop.
  status: Status? = none,       // And this as soon as it starts to end.
  notice: ChildChange? = none,
  pending: SignalSet = SignalSet.new(),
  caught: SignalSet = SignalSet.new(),
}

// Sets aside all the memory that the kernel will use. A thread or a process that has ended keeps
// its slot until its exit has been collected. `blank` only fills the unused slots.
pub fn Kernel.new(blank: R, max_threads: Capacity, max_processes: Capacity) -> Kernel<R> {
  Kernel { state: State.new(max_threads, max_processes), frames: List.filled(max_threads, blank) }
}

fn State.new(max_threads: Capacity, max_processes: Capacity) -> State {
  claim result.is_sound() and result.threads.size == max_threads

  (thread_ids, process_ids) = Ids.pair(max_threads, max_processes)
  State {
    gates: Gates.new(thread_ids),
    thread_ids,
    threads: List.filled(max_threads, Thread.unused()),
    process_ids,
    processes: List.filled(max_processes, Process {}),
    members: Queues.new(max_processes, max_threads),
    children: Queues.new(max_processes, max_processes),
    notices: Queues.new(max_processes, max_processes),
    waiters: Queues.new(max_processes, max_threads),
    tracees: Queues.new(max_threads, max_threads),
    events: Queues.new(max_threads, max_threads),
    woken: Queues.new(1, max_threads),
    owed_chld: Queues.new(1, max_processes),
  }
}

// Returns a thread's own registers, for the host to change as it runs the thread's instructions.
// It returns none unless the thread is running.
pub fn Kernel.registers(self, id: ThreadId) -> edit R? {
  // An index here would be a guard in the host's own code, which the host couldn't prove.
  try @frames.get(try @state.find_running(id))
}

pub proof fn only_a_running_thread_has_registers(kernel: Kernel<[Int; 4]>, id: ThreadId) {
  claim (kernel.registers(id) is not none)
    == (kernel.state.thread(id) is some(thread) and thread.is_running())

  // They're its own, so running one thread can't change those of another that's stopped.
  claim kernel.registers(id) is none or kernel.registers(id) == kernel.frame(id)
}

spec fn Kernel.frame(self, id: ThreadId) -> R? { @frames.get(try @state.thread_ids.find(Int(id))) }

// Returns the next thread that the host should run, because it's new, is no longer stopped, or may
// have something to stop waiting for.
pub fn Kernel.next_woken(edit self) -> ThreadId? {
  // It takes the wakeup of the thread that it names, and no other.
  claim every slot in 0..@state.threads.size {
    is_named = result is some(id) and @state.thread_ids.entry(slot) == Int(id)
    @state.is_woken(slot) == ((old @state).is_woken(slot) and not is_named)
  }

  claim if result is some(id) {
    @state.thread(id) is some(thread) and thread.is_running()
  } else {
    every slot in 0..@state.threads.size { not @state.is_woken(slot) }
  }

  @state.thread_id(try @state.woken.pop(0))
}

pub fn Kernel.process_of(self, id: ThreadId) -> ProcessId fails Refusal {
  @state.process_id(@state.threads[@state.find_thread(id)].process)
}

// Lists the threads of a process that haven't exited, oldest first.
pub fn Kernel.threads_of(self, id: ProcessId) -> List<ThreadId> fails Refusal {
  @state.live_threads_of(@state.find_process(id))
}

fn State.live_threads_of(self, process: u32) -> List<ThreadId> {
  proved require @is_sound() and process < @processes.size
  claim terminates

  var found = List<ThreadId>(), next = @members.first(process)
  while next is some(slot) {
    invariant @members.is_walking(process, next)
    decreases @members.distance_left(next)

    if @threads[slot].status is none { found.push(@thread_id(slot)) }
    next = @members.after(slot)
  }

  found
}

// Rule 14. No call changes a kernel's limits, so these may be the same kernel at any two times.
pub proof fn no_number_names_both(
  first: Kernel<[Int; 4]>,
  second: Kernel<[Int; 4]>,
  thread: ThreadId,
  process: ProcessId,
) {
  require first.state.has_same_limits(second.state) and Int(thread) == Int(process)
  claim first.state.thread(thread) is none or second.state.process_ids.find(Int(process)) is none
  claim first.process_of(thread) fails :no_such_thread
    or second.threads_of(process) fails :no_such_process

  ids.pairs_share_no_id(
    (first.state.thread_ids, first.state.process_ids),
    (second.state.thread_ids, second.state.process_ids),
    Int(thread),
  )
}

spec fn State.has_same_limits(self, other: State) -> Bool {
  @threads.size == other.threads.size and @processes.size == other.processes.size
}

spec fn State.thread(self, id: ThreadId) -> Thread? { @threads.get(try @thread_ids.find(Int(id))) }

fn State.thread_id(self, slot: u32) -> ThreadId {
  proved require @thread_ids.is_used(slot)

  ThreadId(@thread_ids.id_at(slot))
}

fn State.process_id(self, process: u32) -> ProcessId {
  proved require @process_ids.is_used(process)

  ProcessId(@process_ids.id_at(process))
}

fn State.find_thread(self, id: ThreadId) -> u32 {
  @thread_ids.find(Int(id)) else fail Refusal.no_such_thread
}

fn State.find_process(self, id: ProcessId) -> u32 {
  @process_ids.find(Int(id)) else fail Refusal.no_such_process
}

fn State.find_running(self, id: ThreadId) -> u32? {
  claim (result is not none) == (@thread(id) is some(thread) and thread.is_running())

  slot = try @thread_ids.find(Int(id))
  if @threads[slot].is_running_now() { slot } else { none }
}

// Only a thread that's running can ask the kernel for anything.
fn State.find_caller(self, id: ThreadId) -> u32 {
  slot = @find_thread(id)
  if not @threads[slot].is_running_now() { fail Refusal.not_running }
  slot
}

// A stopped thread is left alone, since whatever lets it run again wakes it too.
fn State.wake(edit self, slot: u32) {
  proved require slot < @threads.size

  if @threads[slot].is_running_now() { @woken.push(0, slot) }
}

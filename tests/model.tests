// A plain model of the package, which calls none of its code. It has no gates, counts or queues,
// and lets a debugger's mail grow without limit. A call only records what it did, and `settle` then
// works out from scratch what follows.

import debugstops {
  ChildChange, ChildReport, Options, ProcessId, Refusal, Report, Signal, Status, Stop, SyscallEntry,
  ThreadId, UserReturn,
}
import ./world {
  Answer, Call, World, fatal_signals, fault_signals, ignored_signals, max_processes, max_threads,
  stop_signals,
}

type Place = user | entry | way_out

type Task {
  process: ProcessId,
  registers: Int,
  status: Status? = none,
  place: Place = :way_out,
  pending: Set<Signal> = Set<Signal>(),
  passed: Signal? = none,
  canceled: List<Signal> = [],  // What the signals that were sent since its last stop discard.
  is_skipping: Bool = false,
  is_job_stopped: Bool = false,
  debugger: ThreadId? = none,
  options: Options = Options {},
  held: Stop? = none,
  wants_interrupt: Bool = false,
  saw_entry: Bool = false,
  instructions_left: Int? = none,  // There's no limit unless it has been stepped.
}

type Job {
  parent: ProcessId?,
  caught: Set<Signal>,
  pending: Set<Signal> = Set<Signal>(),
  stop_signal: Signal? = none,
  is_stopped: Bool = false,
  status: Status? = none,
  notice: ChildChange? = none,
  notice_age: Int = 0,        // In calls.
  has_changed: Bool = false,  // It has ended, stopped or continued in this call.
}

type Model {
  tasks: Map<ThreadId, Task> = Map<ThreadId, Task>(),
  jobs: Map<ProcessId, Job> = Map<ProcessId, Job>(),
  mail: List<Report> = [],
}

test "the kernel agrees with a plain model" (seed: u64) {
  var world = World.new(seed), model = Model {}
  for _ in 0..1500 {
    (call, answer) = world.step()
    expected = model.answer(call, hint: answer) catch refusal { Answer.refused(refusal) }
    expect answer == expected
    model.settle()
    for id, task in model.tasks {
      expect world.kernel.registers(id) == if task.is_running() { task.registers } else { none }
      if task.is_running() {
        expect world.kernel.is_interrupted(id) == model.has_work(task)
      }
    }

    // Parents seldom happen to ask at the right moment, so this asks a copy after every call.
    for process, job in model.jobs {
      parents = model.tasks.filter((_, task) => task.process == job.parent and task.is_running())
      parent = parents.keys().first() else continue
      var trial = copy world.kernel
      expect trial.wait_child(parent, process)?.change == job.notice
    }
  }
}

fn Task.is_running(self) -> Bool { @status is none and @held is none and not @is_job_stopped }

fn Job.ignores(self, signal: Signal) -> Bool {
  (signal is :cont or ignored_signals.has(signal)) and not @caught.has(signal)
}

fn Job.post(edit self, change: ChildChange) {
  if @notice != change { (@notice_age, @has_changed) = (0, true) }
  @notice = change
}

fn Model.has_work(self, task: Task) -> Bool {
  job = @jobs[task.process]
  has_signal = not task.pending.is_empty() or not job.pending.is_empty()
  has_signal or task.wants_interrupt or job.status is not none or job.stop_signal is not none
}

fn Model.tasks_of(self, process: ProcessId) -> List<ThreadId> {
  @tasks.filter((_, task) => task.process == process).keys()
}

fn Model.live_tasks_of(self, process: ProcessId) -> List<ThreadId> {
  @tasks_of(process).filter(id => @tasks[id].status is none)
}

// The kernel's own answer is a hint for what's left open: new ids, and the order of two children
// that changed in one call.
fn Model.answer(edit self, call: Call, hint: Answer) -> Answer fails Refusal {
  Call { kind, caller, thread, process, signal, .. } = call
  match kind {
    :spawn => return @birth(call, hint)
    :compute => if edit @tasks.get(caller) is some(task) and task.is_running() {
      task.registers = call.number
    }
    :signal_thread => {
      task = copy @tasks.get(thread) else fail Refusal.no_such_thread
      @send(task.process, signal)
      if task.debugger is not none or not @jobs[task.process].ignores(signal) {
        @tasks[thread].pending.add(signal)
      }
    }
    :signal_process => {
      if not @jobs.has(process) { fail Refusal.no_such_process }
      @signal_job(process, signal)
    }
    else => {
      if not (@tasks.get(caller) else fail Refusal.no_such_thread).is_running() {
        fail Refusal.not_running
      }

      return @answer_caller(call, hint)
    }
  }

  :done
}

fn Model.answer_caller(edit self, call: Call, hint: Answer) -> Answer fails Refusal {
  Call { kind, caller, signal, number, .. } = call
  own = @tasks[caller].process
  match kind {
    :clone | :fork => return @birth(call, hint)
    :enter_syscall => return :entered(@enter(caller))
    :return_to_user => return :returned(@leave(caller))
    :take_fault => return :returned(@fault(caller, signal))
    :wait_child => return :child(@wait(own, call, hint))
    :next_event => return :event(@collect(call))
    :exit_thread | :exit_process => {
      if kind is :exit_process { @doom(own, :code(number)) }
      @die(caller, @jobs[own].status else :code(number))
    }
    :catch_signal => {
      if signal is :kill | :stop { fail Refusal.uncatchable }
      if call.is_caught {
        @jobs[own].caught.add(signal)
      } else {
        @jobs[own].caught.swap_remove(signal)
      }
    }
    :attach | :attach_process => @attach(own, call)
    :detach_all => {
      traced = @tasks.filter((_, task) => task.debugger == caller).keys()
      if @mail.any(report => traced.has(report.thread)) { fail Refusal.has_events }
      for id in traced { @untrace(id) }
    }
    else => return @answer_debugger(call)
  }

  :done
}

fn Model.answer_debugger(edit self, call: Call) -> Answer fails Refusal {
  Call { kind, thread, .. } = call
  task = copy @tracee(call)
  unread = @mail.first_where(report => report.thread == thread)?.event
  if kind is :detach | :interrupt {
    if task.status is not none { fail Refusal.has_exited }
  } else if task.held is none or unread is not none {
    fail Refusal.not_stopped
  }

  match kind {
    :detach => {
      @untrace(thread)
      return :detached(if unread is some(:stopped(stop)) { stop } else { none })
    }
    :interrupt => if task.held is none {
      if task.is_job_stopped {
        @hold(thread, :interrupted)
      } else {
        @tasks[thread].wants_interrupt = true
      }
    }
    :read_registers => return :registers(task.registers)
    :write_registers => @tasks[thread].registers = call.number
    :set_options => @tasks[thread].options = call.options
    :skip_syscall => {
      if task.held is not some(:syscall_entry) { fail Refusal.wrong_stop }
      @tasks[thread].is_skipping = true
    }
    :substitute_signal => {
      is_stale = match task.held {
        some(:signal(shown)) => task.canceled.has(shown) and are_alike(shown, call.signal)
        some(:fault(_) | :breakpoint) => false
        else => fail Refusal.wrong_stop
      }

      @tasks[thread].passed = if call.passes_optional and not is_stale { call.signal } else { none }
    }
    :step => {
      @tasks[thread].instructions_left = if task.held is some(:syscall_entry) { 0 } else { 1 }
      @tasks[thread].held = none
    }
    else => @tasks[thread] = Task { ..task, held: none, instructions_left: none }
  }

  :done
}

fn are_alike(a: Signal, b: Signal) -> Bool {
  a == b or (stop_signals.has(a) and stop_signals.has(b))
}

fn Model.tracee(self, call: Call) -> read Task fails Refusal {
  task = @tasks.get(call.thread) else fail Refusal.no_such_thread
  if task.debugger != call.caller { fail Refusal.not_traced }
  task
}

fn Model.birth(edit self, call: Call, hint: Answer) -> Answer fails Refusal {
  creator = if call.kind is :spawn { none } else { copy @tasks.get(call.caller) }
  parent = creator?.process
  if parent is some(id) and @jobs[id].status is not none { fail Refusal.exiting }
  if @tasks.size == max_threads { fail Refusal.too_many_threads }
  if call.kind is not :clone and @jobs.size == max_processes { fail Refusal.too_many_processes }
  :born(thread, process) = hint else return :done

  if call.kind is :clone {
    expect process == parent
  } else {
    expect not @jobs.has(process)
    caught = if parent is some(id) { copy @jobs[id].caught } else { Set<Signal>() }
    @jobs[process] = Job { parent, caught }
  }

  expect not @tasks.has(thread)
  @tasks[thread] = Task { process, registers: call.number }
  if creator is some(Task { debugger: some(debugger), options, .. }) {
    if (call.kind is :clone and options.follows_threads)
        or (call.kind is :fork and options.follows_forks) {
      @tasks[thread].debugger = debugger
      @tasks[thread].options = options
      @hold(thread, :born(call.caller))
    }
  }

  hint
}

fn Model.enter(edit self, id: ThreadId) -> SyscallEntry fails Refusal {
  task = copy @tasks[id]
  if task.place is :way_out { fail Refusal.wrong_hook }
  if @jobs[task.process].status is some(status) {
    @die(id, status)
    return :exited
  }

  if task.place is :user and task.debugger is not none and task.options.stops_at_syscalls {
    @tasks[id] = Task { ..task, place: :entry, saw_entry: true }
    @hold(id, :syscall_entry)
    return :stopped
  }

  @tasks[id] = Task { ..task, place: :user, is_skipping: false }
  if task.is_skipping { :skip } else { :proceed }
}

fn Model.leave(edit self, id: ThreadId) -> UserReturn fails Refusal {
  task = copy @tasks[id]
  job = copy @jobs[task.process]
  if task.place is :entry { fail Refusal.wrong_hook }
  @tasks[id].place = :way_out
  if job.status is some(status) {
    @die(id, status)
    return :exited
  }

  if @tasks[id].passed.take() is some(signal) {
    if job.caught.has(signal) {
      @tasks[id].instructions_left = task.instructions_left.map(left => left - 1)
      return :handle(signal)
    }

    if stop_signals.has(signal) {
      @jobs[task.process].stop_signal = job.stop_signal else signal
    } else if fatal_signals.has(signal) {
      @doom(task.process, :killed(signal))
    }

    return @leave(id)
  }

  @tasks[id].saw_entry = false
  if task.saw_entry and task.options.stops_at_syscalls {
    @hold(id, :syscall_exit)
  } else if task.instructions_left == 0 {
    @hold(id, :stepped)
  } else if job.stop_signal is some(signal) {
    @tasks[id].is_job_stopped = true
    if task.debugger is not none { @hold(id, :group_stop(signal)) }
  } else if task.wants_interrupt {
    @hold(id, :interrupted)
  } else if (take_lowest(edit @tasks[id].pending)
        else take_lowest(edit @jobs[task.process].pending))
      is some(signal) {
    @tasks[id].passed = signal
    if task.debugger is none { return @leave(id) }
    @hold(id, :signal(signal))
  } else {
    @tasks[id].place = :user
    @tasks[id].instructions_left = task.instructions_left.map(left => left - 1)
    return if task.instructions_left is none { :proceed } else { :step }
  }

  :stopped
}

fn Model.fault(edit self, id: ThreadId, signal: Signal) -> UserReturn fails Refusal {
  task = copy @tasks[id]
  if not fault_signals.has(signal) { fail Refusal.not_a_fault }
  if task.place is not :user { fail Refusal.wrong_hook }
  @tasks[id] = Task { ..task, place: :way_out, passed: signal }
  if task.debugger is none or @jobs[task.process].status is not none { return @leave(id) }

  if signal is :trap {
    @tasks[id].passed = none
    @hold(id, :breakpoint)
  } else {
    @hold(id, :fault(signal))
  }

  :stopped
}

fn take_lowest(edit signals: Set<Signal>) -> Signal? {
  lowest = try Signal.all.first_where(signal => signals.has(signal))
  signals.swap_remove(lowest)
  lowest
}

fn Model.signal_job(edit self, process: ProcessId, signal: Signal) {
  @send(process, signal)
  is_traced = @live_tasks_of(process).any(id => @tasks[id].debugger is not none)
  if is_traced or not @jobs[process].ignores(signal) { @jobs[process].pending.add(signal) }
}

fn Model.send(edit self, process: ProcessId, signal: Signal) {
  if signal is :kill { @doom(process, :killed(:kill)) }
  var canceled = List<Signal>()
  if stop_signals.has(signal) { canceled = [:cont] }
  if signal is :cont {
    canceled = stop_signals
    if @jobs[process].is_stopped { @jobs[process].post(:continued) }
    @jobs[process].stop_signal = none
  }

  @jobs[process].pending.retain(pending => not canceled.has(pending))
  for id in @tasks_of(process) {
    @tasks[id].canceled.extend(canceled)
    @tasks[id].pending.retain(pending => not canceled.has(pending))
    if @tasks[id].passed is some(passed) and canceled.has(passed) { @tasks[id].passed = none }
  }
}

fn Model.doom(edit self, process: ProcessId, status: Status) {
  @jobs[process].status = @jobs[process].status else status
}

fn Model.die(edit self, id: ThreadId, status: Status) {
  @tasks[id].status = status
  if @live_tasks_of(@tasks[id].process).is_empty() { @doom(@tasks[id].process, status) }
  if @tasks[id].debugger is none { return }

  // An exit goes straight after its thread's unread stop.
  at = @mail.find_where(unread => unread.thread == id).map(stop => stop + 1) else @mail.size
  @mail.insert(at, Report { thread: id, event: :exited(status) })
}

fn Model.attach(edit self, own: ProcessId, call: Call) fails Refusal {
  var wanted: List<ThreadId> = [call.thread]
  if call.kind is :attach {
    task = @tasks.get(call.thread) else fail Refusal.no_such_thread
    if task.process == own { fail Refusal.own_process }
    if task.status is not none { fail Refusal.has_exited }
  } else {
    if not @jobs.has(call.process) { fail Refusal.no_such_process }
    if call.process == own { fail Refusal.own_process }
    if @live_tasks_of(call.process).is_empty() { fail Refusal.has_exited }
    wanted = @live_tasks_of(call.process).filter(id => @tasks[id].debugger != call.caller)
  }

  if wanted.any(id => @tasks[id].debugger is not none) { fail Refusal.already_traced }
  for id in wanted {
    @tasks[id].debugger = call.caller
    @tasks[id].options = call.options
    if @tasks[id].is_job_stopped and @jobs[@tasks[id].process].stop_signal is some(signal) {
      @hold(id, :group_stop(signal))
    }
  }
}

fn Model.hold(edit self, id: ThreadId, stop: Stop) {
  @tasks[id].held = stop
  @tasks[id].canceled.clear()
  @tasks[id].wants_interrupt = false
  @mail.push(Report { thread: id, event: :stopped(stop) })
}

fn Model.untrace(edit self, id: ThreadId) {
  @tasks[id] = Task {
    ..@tasks[id],
    debugger: none,
    held: none,
    wants_interrupt: false,
    saw_entry: false,
    instructions_left: none,
  }

  @mail.retain(report => report.thread != id)
}

fn Model.collect(edit self, call: Call) -> Report? fails Refusal {
  var wanted = @tasks.filter((_, task) => task.debugger == call.caller).keys()
  if call.passes_optional {
    _ = @tracee(call)
    wanted = [call.thread]
  }

  if wanted.is_empty() { fail Refusal.no_tracees }
  report = @mail.remove(try @mail.find_where(unread => wanted.has(unread.thread)))
  if report.event is :exited(_) { @untrace(report.thread) }
  report
}

fn Model.wait(edit self, own: ProcessId, call: Call, hint: Answer) -> ChildReport? fails Refusal {
  if call.passes_optional and not @jobs.has(call.process) { fail Refusal.no_such_process }
  var wanted = @jobs
    .filter((id, job) => job.parent == own and (not call.passes_optional or id == call.process))
    .keys()
  if wanted.is_empty() { fail Refusal.no_child }
  wanted.retain(id => @jobs[id].notice is not none)
  age = try wanted.map(id => @jobs[id].notice_age).max()
  wanted.retain(id => @jobs[id].notice_age == age)
  if hint is :child(some(chosen)) and wanted.has(chosen.process) { wanted = [chosen.process] }
  process = wanted[0]
  change = try @jobs[process].notice.take()
  if change is :exited(_) { @jobs.swap_remove(process) }
  ChildReport { process, change }
}

fn Model.settle(edit self) {
  for id in @tasks.keys() {
    if @tasks[id].debugger is some(debugger) and @tasks[debugger].status is not none {
      @untrace(id)
    }
  }

  @tasks.retain((_, task) => task.status is none or task.debugger is not none)
  for process in @jobs.keys() {
    @settle_job(process)
    if replace(edit @jobs[process].has_changed, false) and @jobs[process].parent is some(parent) {
      @signal_job(parent, :chld)
    }
  }

  @jobs.retain((_, job) => job.parent is not none or job.notice is not some(:exited(_)))
}

fn Model.settle_job(edit self, process: ProcessId) {
  var job = @jobs[process]
  live = @live_tasks_of(process)
  if job.status is not none { job.stop_signal = none }
  for id in live {
    if job.status is not none { @tasks[id].held = none }
    if job.stop_signal is none { @tasks[id].is_job_stopped = false }
  }

  was_stopped = job.is_stopped
  job.is_stopped = job.stop_signal is not none and live.all(id => @tasks[id].is_job_stopped)
  if job.is_stopped and not was_stopped and job.stop_signal is some(signal) {
    job.post(:stopped(signal))
  }

  if not job.is_stopped and job.notice is some(:stopped(_)) { job.notice = none }
  if @tasks_of(process).is_empty() and job.status is some(status) { job.post(:exited(status)) }
  if job.parent is some(parent) and @live_tasks_of(parent).is_empty() { job.parent = none }
  job.notice_age += 1
  @jobs[process] = job
}

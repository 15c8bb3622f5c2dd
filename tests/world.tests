// A small, crowded kernel in which every thread makes random calls. Any of them may be a parent, a
// debugger and a tracee at once, and their calls interleave in any order.

import debugstops {
  ChildReport, Kernel, Options, ProcessId, Refusal, Report, Signal, Stop, SyscallEntry, ThreadId,
  UserReturn,
}
import random { Rng }

pub const max_threads = 7
pub const max_processes = 4

pub table Kind      | weight: Size {
  spawn             | 2
  clone             | 4
  fork              | 4
  exit_thread       | 1
  exit_process      | 1
  wait_child        | 8
  enter_syscall     | 16
  return_to_user    | 40
  take_fault        | 3
  compute           | 2
  signal_thread     | 2
  signal_process    | 2
  catch_signal      | 3
  attach            | 4
  attach_process    | 2
  detach            | 2
  detach_all        | 1
  next_event        | 40
  interrupt         | 3
  read_registers    | 4
  write_registers   | 6
  set_options       | 4
  skip_syscall      | 12
  substitute_signal | 20
  resume            | 50
  step              | 25
}

// Each kind of call takes the arguments that it needs from here.
pub data Call {
  kind: Kind,
  caller: ThreadId,
  thread: ThreadId,
  process: ProcessId,
  signal: Signal,
  options: Options,
  number: u8,
  passes_optional: Bool,  // Otherwise an optional process, thread or signal is none.
  is_caught: Bool,        // For `catch_signal`.
}

pub type Answer =
  | done
  | refused(Refusal)
  | born(ThreadId, ProcessId)
  | entered(SyscallEntry)
  | returned(UserReturn)
  | child(ChildReport?)
  | event(Report?)
  | detached(Stop?)
  | registers(Int)

pub type World {
  pub readonly kernel: Kernel<Int>,
  pub readonly woken: List<ThreadId> = [],      // The threads that the last call woke.
  pub readonly ever_born: List<ThreadId> = [],  // Even those that the kernel has forgotten.
  rng: Rng,
  known: List<(ThreadId, ProcessId)> = [],  // Random calls draw their ids from these.
}

const kinds: List<Kind> = Kind.all.flat_map(kind => List.filled(kind.weight, kind))

// What POSIX says of each signal. The tests go by these lists, and not by the package's own table.
pub const stop_signals: List<Signal> = [:stop, :tstp, :ttin, :ttou]
pub const ignored_signals: List<Signal> = [:chld, :urg, :winch]
pub const fault_signals: List<Signal> = [:ill, :trap, :bus, :fpe, :segv]

pub const fatal_signals: List<Signal> = Signal.all.filter(
  signal => signal is not :cont and not stop_signals.has(signal) and not ignored_signals.has(signal)
)

pub fn World.new(seed: u64) -> World {
  World { kernel: Kernel<Int>.new(0, max_threads, max_processes), rng: random.new(seed) }
}

pub fn World.step(edit self) -> (Call, Answer) {
  call = @choose_call()
  answer = @make(call)
  @woken.clear()
  while @next_woken() is some(thread) { @woken.push(thread) }
  (call, answer)
}

// Lists the threads that the kernel still has, including any whose exit hasn't been collected.
pub fn World.threads(self) -> List<ThreadId> {
  @known.map(((thread, _)) => thread).filter(thread => @kernel.process_of(thread) succeeds)
}

pub fn World.next_woken(edit self) -> ThreadId? { @kernel.next_woken() }

pub fn World.make(edit self, call: Call) -> Answer {
  answer = perform(edit @kernel, call)
  if answer is :born(thread, process) {
    @ever_born.push(thread)
    @known.push((thread, process))
  }

  // Stale ids stay in use for a while, since they have to be refused.
  if @rng.below(30) == 0 {
    @known.retain(((thread, _)) => @kernel.process_of(thread) succeeds)
  }

  answer
}

// Most random calls would be refused, so this usually looks for one that isn't.
pub fn World.choose_call(edit self, caller: ThreadId? = none) -> Call {
  loop {
    kind = kinds[@rng.below(kinds.size)]
    for _ in 0..20 {
      var call = @random_call(kind)
      call.caller = caller else call.caller
      var trial = copy @kernel
      answer = perform(edit trial, call)

      // Most faults are fatal, and taking them all would leave few threads alive.
      if kind is :take_fault and answer is :returned(:exited) and @rng.below(20) > 0 { continue }
      :refused(refusal) = answer else return call
      is_rare = refusal is :exiting | :has_events | :has_exited | :uncatchable | :wrong_stop
      if @rng.below(if is_rare { 4 } else { 200 }) == 0 { return call }
    }
  }
}

pub fn World.random_call(edit self, kind: Kind) -> Call {
  nobody = (ThreadId(1), ProcessId(1))
  (caller, _) = @rng.choice(@known) else nobody
  (thread, process) = @rng.choice(@known) else nobody
  options = Options {
    stops_at_syscalls: @rng.below(3) > 0,
    follows_threads: @rng.below(3) > 0,
    follows_forks: @rng.below(2) > 0,
  }

  is_fault = kind is :take_fault | :catch_signal and @rng.below(3) == 0
  signal = if is_fault { fault_signals[@rng.below(fault_signals.size)] } else { @random_signal() }
  number = u8(@rng.below(256))
  coin = @rng.below(2) > 0  // No kind of call reads both of the Bools.
  Call {
    kind,
    caller,
    thread,
    process,
    signal,
    options,
    number,
    passes_optional: coin,
    is_caught: coin,
  }
}

// Most signals are fatal, so choosing evenly would leave few threads alive. `usr1` comes up more
// often, so that a process sometimes has a handler for the fatal signal that it gets.
fn World.random_signal(edit self) -> Signal {
  match @rng.below(18) {
    0..=3 => stop_signals[@rng.below(stop_signals.size)]
    4..=9 => :cont
    10..=13 => ignored_signals[@rng.below(ignored_signals.size)]
    14 => :usr1
    15 => fatal_signals[@rng.below(fatal_signals.size)]
    else => :kill
  }
}

pub fn perform(edit kernel: Kernel<Int>, call: Call) -> Answer {
  dispatch(edit kernel, call) catch refusal { :refused(refusal) }
}

fn dispatch(edit kernel: Kernel<Int>, call: Call) -> Answer {
  Call { kind, caller, thread, process, signal, options, number, passes_optional, is_caught } = call
  match kind {
    :spawn | :clone | :fork => {
      newborn = match kind {
        :spawn => kernel.spawn(number)
        :clone => kernel.clone(caller, number)
        else => kernel.fork(caller, number)
      }

      return :born(newborn, kernel.process_of(newborn))
    }
    :exit_thread => kernel.exit_thread(caller, number)
    :exit_process => kernel.exit_process(caller, number)
    :wait_child =>
      return :child(kernel.wait_child(caller, if passes_optional { process } else { none }))
    :enter_syscall => return :entered(kernel.enter_syscall(caller))
    :return_to_user => return :returned(kernel.return_to_user(caller))
    :take_fault => return :returned(kernel.take_fault(caller, signal))
    :compute => if edit kernel.registers(caller) is some(register) { register = number }
    :signal_thread => kernel.signal_thread(thread, signal)
    :signal_process => kernel.signal_process(process, signal)
    :catch_signal => kernel.catch_signal(caller, signal, is_caught)
    :attach => kernel.attach(caller, thread, options)
    :attach_process => kernel.attach_process(caller, process, options)
    :detach => return :detached(kernel.detach(caller, thread))
    :detach_all => kernel.detach_all(caller)
    :next_event =>
      return :event(kernel.next_event(caller, if passes_optional { thread } else { none }))
    :interrupt => kernel.interrupt(caller, thread)
    :read_registers => return :registers(kernel.read_registers(caller, thread))
    :write_registers => kernel.write_registers(caller, thread, number)
    :set_options => kernel.set_options(caller, thread, options)
    :skip_syscall => kernel.skip_syscall(caller, thread)
    :substitute_signal =>
      kernel.substitute_signal(caller, thread, if passes_optional { signal } else { none })
    :resume => kernel.resume(caller, thread)
    :step => kernel.step(caller, thread)
  }

  :done
}

test "random runs reach every refusal, stop, report and signal" {
  var answers = Set<Text>(), sent = Set<Signal>()
  for seed in 0..60 {
    var world = World.new(u64(seed))
    for _ in 0..1500 {
      (call, answer) = world.step()
      answers.add("{answer}")
      if call.kind is :signal_thread | :signal_process and answer is :done { sent.add(call.signal) }
    }
  }

  expect sent == Set.of(Signal.all)

  stops = [
    "syscall_entry", "syscall_exit", "signal(", "born(", "interrupted", "group_stop(", "breakpoint",
    "fault(", "stepped",
  ]
  for stop in stops {
    expect answers.any(answer => answer.contains("event: stopped({stop}"))
  }

  for refusal in Refusal.all { expect answers.has("{Answer.refused(refusal)}") }
  for words in [
    "entered(skip", "handle(", "returned(step", "event: exited", "change: stopped",
    "change: continued",
  ] {
    expect answers.any(answer => answer.contains(words))
  }
}

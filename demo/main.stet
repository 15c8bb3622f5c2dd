// A toy machine with three programs on it. A shell runs an app, and a debugger traces the app's
// system calls, refuses to let it delete a file, and softens a signal that would have killed it.
// It also sets a breakpoint, and steps the instruction that was there.

import debugstops { Kernel, Options, Refusal, Report, Signal, ThreadId }

data Registers { pc: Size = 0, result: Int = 0 }

type Instruction = add(Int) | breakpoint | call(Syscall)

// `clone` says where the new thread starts.
type Syscall = sigaction(Signal) | clone(Size) | unlink(Text) | raise(Signal) | exit(u8)

const app_code: List<Instruction> = [
  :call(:sigaction(:usr1)),
  :call(:clone(4)),
  :call(:raise(:term)),
  :call(:exit(0)),
  :add(1),
  :add(20),
  :add(300),
  :call(:unlink("thesis.txt")),
  :call(:raise(:tstp)),
  :call(:exit(7)),
]

const breakpoint_pc = 5
const permission_denied = -13

// Why a thread has left user mode.
type Trap = syscall | fault(Signal) | stepped | waiting

type Machine {
  kernel: Kernel<Registers>,
  shell: ThreadId,
  debugger: ThreadId,
  code: List<Instruction> = app_code,  // The app's memory, where the debugger puts its breakpoint.
  at_entry: Set<ThreadId> = Set<ThreadId>(),  // These stopped in `enter_syscall`.
}

fn main() -> u8 {
  run() catch refusal {
    Log.line("the kernel refused a call: {refusal}")
    return 1
  }

  0
}

fn run() {
  var machine = Machine.new()
  while machine.kernel.next_woken() is some(thread) { machine.run_thread(thread) }
}

fn Machine.new() -> Machine {
  var kernel = Kernel<Registers>.new(Registers {}, max_threads: 4, max_processes: 3)
  shell = kernel.spawn(Registers {})
  debugger = kernel.spawn(Registers {})
  app = kernel.fork(shell, Registers {})
  kernel.attach_process(debugger, kernel.process_of(app), Options { stops_at_syscalls: true })
  Machine { kernel, shell, debugger }
}

// This is the loop that a host needs. It runs any thread until that stops, waits or exits.
fn Machine.run_thread(edit self, thread: ThreadId) {
  if @at_entry.swap_remove(thread) and not @make_syscall(thread) { return }

  var answer = @kernel.return_to_user(thread)
  loop {
    match answer {
      :stopped | :exited => return
      :handle(signal) => Console.print("{@name_of(thread)}: handling {signal}")
      :proceed | :step => match @execute(thread, is_step: answer is :step) {
        :stepped => {}
        :waiting => return
        :syscall => if not @make_syscall(thread) { return }
        :fault(signal) => {
          answer = @kernel.take_fault(thread, signal)
          continue
        }
      }
    }

    answer = @kernel.return_to_user(thread)
  }
}

fn Machine.name_of(self, thread: ThreadId) -> Text {
  if thread == @shell { "shell" } else if thread == @debugger { "debugger" } else { "app {thread}" }
}

// Runs a thread's own program. The shell's and the debugger's are written in Stet, and nothing
// traces them, so they call the kernel directly until they have to wait.
fn Machine.execute(edit self, thread: ThreadId, is_step: Bool) -> Trap {
  if thread != @shell and thread != @debugger { return @run_app(thread, is_step) }
  if thread == @shell { @run_shell() } else { @run_debugger() }
  :waiting
}

// Runs the app's instructions until one needs the kernel, or just one of them for a step.
fn Machine.run_app(edit self, thread: ThreadId, is_step: Bool) -> Trap {
  edit registers = @kernel.registers(thread) else panic("a thread in user mode is running")
  loop {
    match @code[registers.pc] {
      :add(amount) => registers.result += amount
      :breakpoint => return :fault(:trap)
      :call(_) => return :syscall
    }

    registers.pc += 1
    if is_step { return :stepped }
  }
}

// Returns whether the thread is still running afterward.
fn Machine.make_syscall(edit self, thread: ThreadId) -> Bool {
  match @kernel.enter_syscall(thread) {
    :proceed => if not @carry_out(thread) { return false }
    :skip => {}
    :exited => return false
    :stopped => {
      @at_entry.add(thread)
      return false
    }
  }

  if edit @kernel.registers(thread) is some(registers) { registers.pc += 1 }
  true
}

fn syscall_at(pc: Int) -> Syscall {
  :call(syscall) = app_code[pc] else panic("only a call enters the kernel that way")
  syscall
}

// Returns whether the thread is still there afterward.
fn Machine.carry_out(edit self, thread: ThreadId) -> Bool {
  pc = @kernel.registers(thread)?.pc else panic("a thread that's told to proceed is running")
  var result = 0
  match syscall_at(pc) {
    :sigaction(signal) => @kernel.catch_signal(thread, signal)
    :clone(start) => result = Int(@kernel.clone(thread, Registers { pc: start }))
    :unlink(name) => Console.print("app {thread}: deleted {name}")
    :raise(signal) => @kernel.signal_thread(thread, signal)
    :exit(code) => {
      @kernel.exit_thread(thread, code)
      return false
    }
  }

  if edit @kernel.registers(thread) is some(registers) { registers.result = result }
  true
}

fn Machine.run_debugger(edit self) {
  loop {
    found = @kernel.next_event(@debugger) catch :no_tracees { return }
    @inspect(found else return)
  }
}

fn Machine.inspect(edit self, report: Report) {
  Report { thread, event } = report
  :stopped(stop) = event else {
    Console.print("debugger: {thread} {event}")
    return
  }

  // A stop is reported even if its process has since begun to end, but the thread isn't held.
  registers = @kernel.read_registers(@debugger, thread) catch :not_stopped { return }
  match stop {
    :syscall_entry => if syscall_at(registers.pc) is :unlink(_) {
      @kernel.skip_syscall(@debugger, thread)
      @kernel.write_registers(@debugger, thread, Registers {
        ..registers,
        result: permission_denied,
      })
    }
    :syscall_exit =>
      Console.print("debugger: {thread} {syscall_at(registers.pc - 1)} = {registers.result}")
    :signal(:term) => {
      Console.print("debugger: {thread} gets usr1 in place of term")
      @kernel.substitute_signal(@debugger, thread, :usr1)
    }
    :born(_) => {
      Console.print("debugger: {thread} {stop}")
      @code[breakpoint_pc] = :breakpoint
    }
    :breakpoint | :stepped =>
      Console.print("debugger: {thread} {stop}, pc = {registers.pc}, result = {registers.result}")
    else => Console.print("debugger: {thread} {stop}")
  }

  if stop is :breakpoint {
    // The thread still points at the breakpoint, so it steps the instruction that's put back.
    @code[registers.pc] = app_code[registers.pc]
    @kernel.step(@debugger, thread)
  } else {
    @kernel.resume(@debugger, thread)
  }
}

fn Machine.run_shell(edit self) {
  loop {
    found = @kernel.wait_child(@shell) catch :no_child { return }
    report = found else return
    Console.print("shell: the app {report.change}")
    if report.change is :stopped(_) { @kernel.signal_process(report.process, :cont) }
  }
}

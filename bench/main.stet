// Times each part of the package on one process with many threads. Its argument is how many.

import debugstops { Kernel, Options, ThreadId }

type Registers = [Int; 4]
type Count = Int where 1 <= it <= (1 << 31) - 2

const blank: Registers = [0; 4]
const syscalls = 50_000_000

fn main() -> u8 {
  count = thread_count() else {
    Log.line("usage: bench THREADS")
    return 2
  }

  run(count, rounds: syscalls.ceil_div(count)) catch refusal {
    Log.line("the kernel refused a call: {refusal}")
    return 1
  }

  0
}

fn thread_count() -> Count? {
  [arg] = Env.args() else return none
  Count.of(try arg.to_int())
}

fn run(count: Count, rounds: Int) {
  var kernel = Kernel<Registers>.new(blank, max_threads: count + 2, max_processes: 3)
  debugger = kernel.spawn(blank)
  var threads: List<ThreadId> = [kernel.fork(debugger, blank)]
  process = kernel.process_of(threads[0])

  measure("birth", count, () => {
    for _ in 1..count { threads.push(kernel.clone(threads[0], blank)) }
    while kernel.next_woken() is some(thread) { check(kernel.return_to_user(thread) is :proceed) }
  })

  measure("untraced system call", rounds * count, () => {
    for _ in 0..rounds { untraced_round(edit kernel, threads) }
  })

  measure("ignored signal", count, () => {
    kernel.signal_process(process, :winch)
    check(kernel.next_woken() is none)
  })

  // The parent's other threads should add nothing to this.
  measure("child, chld ignored", count, () => {
    for _ in threads { run_child(edit kernel, threads[0]) }
    check(kernel.next_woken() is none)
  })

  kernel.catch_signal(threads[0], :chld)
  measure("child, chld caught", count, () => {
    run_child(edit kernel, threads[0])
    check(kernel.return_to_user(threads[0]) is :handle(:chld))
    while kernel.next_woken() is some(thread) { check(kernel.return_to_user(thread) is :proceed) }
  })

  kernel.attach_process(debugger, process)
  measure("leave all threads", count, () => kernel.detach_all(debugger))

  // The threads that aren't traced should add nothing to this.
  measure("attach one and leave", count, () => {
    for thread in threads {
      kernel.attach(debugger, thread)
      kernel.detach_all(debugger)
    }
  })

  measure("stop and continue", count, () => {
    kernel.signal_process(process, :stop)
    for thread in threads { check(kernel.return_to_user(thread) is :stopped) }
    check(kernel.wait_child(debugger)?.change is some(:stopped(:stop)))
    kernel.signal_process(process, :cont)
    for thread in threads { check(kernel.return_to_user(thread) is :proceed) }
  })

  measure("attach", count, () => kernel.attach_process(debugger, process, Options {
    stops_at_syscalls: true,
  }))

  measure("traced system call", rounds * count, () => {
    for _ in 0..rounds {
      for thread in threads { check(kernel.enter_syscall(thread) is :stopped) }
      resume_all(edit kernel, debugger)
      for thread in threads {
        check(
          kernel.enter_syscall(thread) is :proceed and kernel.return_to_user(thread) is :stopped
        )
      }

      resume_all(edit kernel, debugger)
      for thread in threads { check(kernel.return_to_user(thread) is :proceed) }
    }
  })

  measure("breakpoint and step", count, () => {
    for thread in threads { check(kernel.take_fault(thread, :trap) is :stopped) }
    while kernel.next_event(debugger) is some(report) { kernel.step(debugger, report.thread) }
    for thread in threads {
      check(kernel.return_to_user(thread) is :step and kernel.return_to_user(thread) is :stopped)
    }

    resume_all(edit kernel, debugger)
    for thread in threads { check(kernel.return_to_user(thread) is :proceed) }
  })

  measure("kill and collect", count, () => {
    kernel.signal_process(process, :kill)
    for thread in threads { check(kernel.return_to_user(thread) is :exited) }
    for _ in threads {
      check(kernel.next_event(debugger)?.event is some(:exited(_)))
    }

    check(kernel.wait_child(debugger)?.change is some(:exited(:killed(:kill))))
  })
}

fn untraced_round(edit kernel: Kernel<Registers>, threads: [ThreadId]) {
  for thread in threads {
    check(kernel.enter_syscall(thread) is :proceed and kernel.return_to_user(thread) is :proceed)
  }
}

fn run_child(edit kernel: Kernel<Registers>, parent: ThreadId) {
  kernel.exit_process(kernel.fork(parent, blank), 0)
  check(kernel.wait_child(parent)?.change is some(:exited(_)))
}

fn resume_all(edit kernel: Kernel<Registers>, debugger: ThreadId) {
  while kernel.next_event(debugger) is some(report) { kernel.resume(debugger, report.thread) }
}

fn measure<E>(name: Str, times: Int, work: fn() fails E) fails E {
  start = Clock.monotonic_micros()
  work()
  nanoseconds = F64(Clock.monotonic_micros() - start) * 1000.0 / F64(times)
  Console.print("{name.pad_end(22)}{nanoseconds.to_fixed(1).pad_start(8)} ns")
}

fn check(is_expected: Bool) {
  if not is_expected { panic("the kernel gave an unexpected answer") }
}

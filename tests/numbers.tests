// A host takes ids from registers, so a program can pass any number as either kind.

import debugstops { Kernel, ProcessId, ThreadId }
import random

test "a process's number names no thread, and a thread's names no process" {
  var kernel = Kernel<Int>.new(0, max_threads: 8, max_processes: 8)
  shell = kernel.spawn(0)
  helper = kernel.clone(shell, 0)
  app = kernel.fork(shell, 0)

  not_a_thread = ThreadId(Int(kernel.process_of(app)))
  expect kernel.signal_thread(not_a_thread, :kill) fails :no_such_thread
  expect kernel.process_of(not_a_thread) fails :no_such_thread
  expect kernel.enter_syscall(not_a_thread) fails :no_such_thread
  expect kernel.registers(not_a_thread) is none

  for thread in [shell, helper, app] {
    not_a_process = ProcessId(Int(thread))
    expect kernel.signal_process(not_a_process, :kill) fails :no_such_process
    expect kernel.threads_of(not_a_process) fails :no_such_process
    expect kernel.wait_child(shell, not_a_process) fails :no_such_process
  }

  for thread in [shell, helper, app] { expect kernel.return_to_user(thread) == :proceed }
  expect kernel.enter_syscall(not_a_thread) fails :no_such_thread
}

test "no number is used twice, even for the other kind" {
  (max_threads, max_processes) = each((1, 1), (6, 3), (3, 6), (8, 8))
  var kernel = Kernel<Int>.new(0, max_threads, max_processes), numbers = List<Int>()
  for _ in 0..1000 {
    thread = kernel.spawn(0)
    numbers.extend([Int(thread), Int(kernel.process_of(thread))])
    kernel.exit_thread(thread, 0)
  }

  expect numbers.all(number => number > 0) and Set.of(numbers).size == 2000
  expect numbers[..10].all(number => number < 100)
}

test "the first ids are under four times the larger limit" {
  (max_threads, max_processes, bound) = each((5, 3, 20), (3, 5, 20), (65, 64, 260))
  var kernel = Kernel<Int>.new(0, max_threads, max_processes)
  thread = kernel.spawn(0)
  expect Int(thread) < bound and Int(kernel.process_of(thread)) < bound
}

type Limit = Int where 1 <= it <= 70

test "whatever the limits and the order of births and exits, a number names one thing" (
  max_threads: Limit,
  max_processes: Limit,
  seed: u64,
) {
  var kernel = Kernel<Int>.new(0, max_threads, max_processes), rng = random.new(seed)
  var live = List<ThreadId>(), used = Set<Int>()
  for _ in 0..600 {
    if live.size == min(max_threads, max_processes) or (live.size > 0 and rng.below(3) == 0) {
      kernel.exit_thread(live.swap_remove(rng.below(live.size)), 0)
      continue
    }

    thread = kernel.spawn(0)
    process = kernel.process_of(thread)
    live.push(thread)
    for number in [Int(thread), Int(process)] {
      expect not used.has(number)
      used.add(number)
    }

    // This opens the thread's gate, which mustn't let the other number through.
    expect kernel.return_to_user(thread) == :proceed
    expect kernel.enter_syscall(ThreadId(Int(process))) fails :no_such_thread
    expect kernel.threads_of(ProcessId(Int(thread))) fails :no_such_process
  }
}

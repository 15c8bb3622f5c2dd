// This file is only here for its proofs, and the package's users can't import it.

import ./debugstops { Capacity, Kernel, Options, ProcessId, Signal, ThreadId }

// Makes every call but `new` and `threads_of`. The claims cover all that each of them could do, and
// the kernel's own claims are checked for this type of registers.
pub fn call_everything(
  edit kernel: Kernel<[Int; 4]>,
  caller: ThreadId,
  thread: ThreadId,
  process: ProcessId?,
  signal: Signal,
  options: Options,
) {
  claim never allocates
  claim terminates

  frame = kernel.read_registers(caller, thread)
  _ = (kernel.spawn(frame), kernel.clone(caller, frame), kernel.fork(caller, frame))
  _ = (kernel.enter_syscall(caller), kernel.return_to_user(caller), kernel.is_interrupted(caller))
  _ = (kernel.next_woken(), kernel.wait_child(caller, process), kernel.next_event(caller, thread))
  _ = kernel.take_fault(caller, signal)
  if edit kernel.registers(caller) is some(own) { own = frame }

  kernel.signal_thread(thread, signal)
  kernel.signal_process(kernel.process_of(thread), signal)
  kernel.catch_signal(caller, signal)

  kernel.attach(caller, thread, options)
  kernel.attach_process(caller, kernel.process_of(thread), options)
  kernel.interrupt(caller, thread)
  kernel.write_registers(caller, thread, frame)
  kernel.set_options(caller, thread, options)
  kernel.skip_syscall(caller, thread)
  kernel.substitute_signal(caller, thread, signal)
  kernel.resume(caller, thread)
  kernel.step(caller, thread)
  _ = kernel.detach(caller, thread)
  kernel.detach_all(caller)

  kernel.exit_thread(thread, 0)
  kernel.exit_process(caller, 0)
}

// The two calls that allocate are made here, since a call that nothing makes isn't proved.
pub fn call_the_rest(capacity: Capacity, process: ProcessId) -> List<ThreadId> {
  claim terminates

  Kernel<[Int; 4]>.new([0; 4], capacity, capacity).threads_of(process)
}

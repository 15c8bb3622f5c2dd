_ = kernel.spawn(blank)
_ = kernel.clone(caller, blank)
_ = kernel.fork(caller, blank)
kernel.exit_thread(caller, 0)
kernel.exit_process(caller, 0)
_ = kernel.next_woken()
_ = kernel.enter_syscall(caller)
_ = kernel.return_to_user(caller)
_ = kernel.take_fault(caller, :segv)
_ = kernel.is_interrupted(caller)
if edit kernel.registers(caller) is some(own) { own = blank }
_ = kernel.process_of(thread)
_ = kernel.threads_of(process)
_ = kernel.wait_child(caller, process)
kernel.signal_thread(thread, :stop)
kernel.signal_process(process, :cont)
kernel.catch_signal(caller, :chld)
kernel.attach(caller, thread)
kernel.attach_process(caller, process)
_ = kernel.detach(caller, thread)
kernel.detach_all(caller)
kernel.interrupt(caller, thread)
_ = kernel.next_event(caller)
_ = kernel.read_registers(caller, thread)
kernel.write_registers(caller, thread, blank)
kernel.skip_syscall(caller, thread)
kernel.substitute_signal(caller, thread, :usr1)
kernel.set_options(caller, thread, debugstops.Options {})
kernel.resume(caller, thread)
kernel.step(caller, thread)

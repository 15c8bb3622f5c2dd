// The gate's quick check of the example's answers. slow/readme.sh runs it just as it's shown.

import debugstops { Kernel, Options }

test "the example in README.md works" {
  var kernel = Kernel<Int>.new(0, max_threads: 8, max_processes: 8)
  debugger = kernel.spawn(0)
  app = kernel.fork(debugger, 0)
  kernel.attach(debugger, app, Options { stops_at_syscalls: true })

  expect kernel.return_to_user(app) == :proceed
  expect kernel.enter_syscall(app) == :stopped

  expect kernel.next_event(debugger)?.event == :stopped(:syscall_entry)
  kernel.skip_syscall(debugger, app)
  kernel.write_registers(debugger, app, -13)
  kernel.resume(debugger, app)

  expect kernel.enter_syscall(app) == :skip and kernel.registers(app) == -13
}

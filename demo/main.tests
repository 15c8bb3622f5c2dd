import system { FakeLog, FakeStdout }

test "the file survives, and the shell hears of the exit after the debugger" {
  var stdout = FakeStdout.new()
  code = with Console = edit stdout, Log = FakeLog.new() { main() }
  expect code == 0
  expect stdout.out.utf8_lossy() == """
    debugger: 6 sigaction(usr1) = 0
    debugger: 7 born(6)
    debugger: 6 clone(4) = 7
    debugger: 7 breakpoint, pc = 5, result = 1
    debugger: 7 stepped, pc = 6, result = 21
    debugger: 6 raise(term) = 0
    debugger: 6 gets usr1 in place of term
    app 6: handling usr1
    debugger: 7 unlink("thesis.txt") = -13
    debugger: 6 exited(code(0))
    debugger: 7 raise(tstp) = 0
    debugger: 7 signal(tstp)
    debugger: 7 group_stop(tstp)
    shell: the app stopped(tstp)
    shell: the app continued
    debugger: 7 signal(cont)
    debugger: 7 exited(code(7))
    shell: the app exited(code(7))

    """
}

test "the machine outlives an app that's killed before its stop is collected"
    with Console = FakeStdout.new() {
  var machine = Machine.new()
  threads = machine.run_turns(3)
  machine.kernel.signal_thread(threads[2], :kill)
  _ = machine.run_turns(100)
  expect Console.out.utf8_lossy().ends_with("shell: the app exited(killed(kill))\n")
}

test "the shell hears of the app's end, whatever the app is sent and whenever"
    with Console = FakeStdout.new() {
  var machine = Machine.new()
  app = machine.kernel.process_of(machine.run_turns(3)[2])
  _ = machine.run_turns(each(0..40))
  machine.kernel.signal_process(app, each(Signal.all)) catch :no_such_process {}
  _ = machine.run_turns(100)
  expect Console.out.utf8_lossy().count("shell: the app exited") == 1
}

test "a debugger that's killed lets the app go" with Console = FakeStdout.new() {
  var machine = Machine.new()
  _ = machine.run_turns(3)
  machine.kernel.signal_thread(machine.debugger, :kill)
  _ = machine.run_turns(100)
  output = Console.out.utf8_lossy()
  expect not output.contains("debugger:") and output.contains("shell: the app exited")
}

test "no thread is left with a signal that it hasn't taken" with Console = FakeStdout.new() {
  var machine = Machine.new()
  threads = machine.run_turns(3)
  _ = machine.run_turns(each(0..40))
  machine.kernel.signal_thread(
    each(threads),
    each(Signal.kill, :term, :stop, :winch),
  ) catch :no_such_thread {}
  _ = machine.run_turns(100)
  for thread in threads {
    expect machine.kernel.registers(thread) is none or not machine.kernel.is_interrupted(thread)
  }
}

test "the shell and the debugger carry on after a handler" with Console = FakeStdout.new() {
  var machine = Machine.new()
  machine.kernel.catch_signal(machine.shell, :chld)
  machine.kernel.catch_signal(machine.debugger, :usr2)
  _ = machine.run_turns(3)
  machine.kernel.signal_thread(machine.debugger, :usr2)
  _ = machine.run_turns(100)
  output = Console.out.utf8_lossy()
  expect output.starts_with("debugger: handling usr2\n")
  expect output.ends_with("shell: handling chld\nshell: the app exited(code(7))\n")
}

// Returns the threads that ran, which are fewer than `turns` if the machine went quiet.
fn Machine.run_turns(edit self, turns: Size) -> List<ThreadId> {
  var threads = List<ThreadId>()
  for _ in 0..turns {
    thread = @kernel.next_woken() else break
    @run_thread(thread)
    threads.push(thread)
  }

  threads
}

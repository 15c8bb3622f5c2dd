import system { FakeLog, FakeStdout }

test "the file survives, and the shell hears of the exit after the debugger" {
  var stdout = FakeStdout.new()
  code = with Console = edit stdout, Log = FakeLog.new() { main() }
  expect code == 0
  expect stdout.out.utf8_lossy() == """
    debugger: 6 sigaction(usr1) = 0
    debugger: 7 born(6)
    debugger: 6 clone(4) = 7
    debugger: 7 unlink("thesis.txt") = -13
    debugger: 6 raise(term) = 0
    debugger: 6 gets usr1 in place of term
    app 6: handling usr1
    debugger: 7 raise(tstp) = 0
    debugger: 7 signal(tstp)
    debugger: 6 exited(code(0))
    debugger: 7 group_stop(tstp)
    shell: the app stopped(tstp)
    shell: the app continued
    debugger: 7 signal(cont)
    debugger: 7 exited(code(7))
    shell: the app exited(code(7))

    """
}

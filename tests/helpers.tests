import debugstops { ChildChange, Kernel, ThreadId }

// Returns a kernel whose threads each have one register, then a shell, and then the shell's child.
pub fn shell_and_app() -> (Kernel<Int>, ThreadId, ThreadId) {
  var kernel = Kernel<Int>.new(0, max_threads: 8, max_processes: 8)
  shell = kernel.spawn(0)
  app = kernel.fork(shell, 0)
  for thread in woken(edit kernel) { expect kernel.return_to_user(thread) == :proceed }
  (kernel, shell, app)
}

pub fn woken(edit kernel: Kernel<Int>) -> List<ThreadId> {
  var threads = List<ThreadId>()
  while kernel.next_woken() is some(thread) { threads.push(thread) }
  threads
}

pub fn child_change(edit kernel: Kernel<Int>, parent: ThreadId) -> ChildChange? {
  kernel.wait_child(parent)?.change
}

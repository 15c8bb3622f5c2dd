// The state of one thread, and the ways in which it may change.

import ../debugstops { Status }
import ./signal { SignalSet }

pub type Thread {
  pub readonly process: u32,
  pub readonly status: Status? = none,
  pub pending: SignalSet = SignalSet.new(),
  is_job_stopped: Bool = false,
  unfinished: Unfinished = :leaving,
}

// The hook that a thread has to be taken through before anything else.
type Unfinished = nothing | leaving

pub fn Thread.new(process: u32) -> Thread { Thread { process } }

pub fn Thread.is_running(self) -> Bool { @status is none and not @is_job_stopped }
pub fn Thread.is_leaving(self) -> Bool { @unfinished is :leaving }

pub fn Thread.start_leaving(edit self) { @unfinished = :leaving }
pub fn Thread.finish_leaving(edit self) { @unfinished = :nothing }

pub fn Thread.join_stop(edit self) { @is_job_stopped = true }
pub fn Thread.leave_stop(edit self) { @is_job_stopped = false }

pub fn Thread.exit(edit self, status: Status) { @status = status }

// The state of one thread, and the ways in which it may change.

import ../debugstops { Status }

pub type Thread { pub readonly process: u32, pub readonly status: Status? = none }

pub fn Thread.new(process: u32) -> Thread { Thread { process } }

pub fn Thread.is_running(self) -> Bool { @status is none }

pub fn Thread.exit(edit self, status: Status) { @status = status }

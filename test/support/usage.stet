// What this process has used so far.

import unix

// The CPU time of all its threads.
pub fn cpu_micros() -> Int {
  :ok(user, system, _) = Process.resource_usage() else panic("the CPU time is unknown")
  user + system
}

pub fn peak_bytes() -> Int {
  :ok(_, _, peak) = Process.resource_usage() else panic("the peak memory is unknown")
  peak
}

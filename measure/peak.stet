// Reads a process's peak memory, and judges how much it grew.

import unix { Process }

// The most memory that this process has held at once.
pub fn peak_bytes() -> Int {
  :ok(_, _, peak) = Process.resource_usage() else panic("the peak memory can't be read")
  peak
}

// The verdict on every measurement, which also prints its figures. A very low one fails too, since
// it would mean that the budget is wasted, or that nothing was measured.
pub fn fits(used: Int, allowed: Int, what: Str) -> Bool {
  Console.print("{used * 100 / allowed}%, or {used} of {allowed} bytes: {what}")
  allowed / 3 < used <= allowed
}

// What the scripts share. Each runs as a built program, on several cores.

import parallel
import unix { Process }

import bitplanes { Error, Planes }

pub data Mismatch { operation: Text }

pub fn peak_memory() -> Int {
  :ok(_, _, bytes) = Process.resource_usage() else panic("a process can read its own usage")
  bytes
}

// Several callers share the same planes at the same time, and each one's work is parallel too.
// Caller n has to get n times the array's total.
pub fn check_callers_at_once(
  array: Planes,
  count: Size,
  scaled: pure fn(Int) -> Planes fails Error,
) {
  totals = parallel.filled_by(count, n => some(scaled(n).total()) catch _ { none })
  for n, total in totals {
    if total != n * array.total() { fail Mismatch { operation: "callers at once" } }
  }
}

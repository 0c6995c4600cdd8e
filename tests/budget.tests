// Holds a call to the work and memory that README.md allows it. A test measures CPU time by
// counting steps, so these limits don't depend on the machine.

import tasks

// For a call, and for each zone or defect that it deals with. Most take about 1 µs.
pub const allowance = 5us

// The test fails if the call takes more time or memory than this many zones and defects allow.
pub fn with_budget_for<R: Copy + Owned, E: Copy>(
  count: Int,
  call: concurrent fn() -> R fails E,
) -> R fails E | tasks.StopReport {
  limits = tasks.Limits { cpu: :total(allowance * (count + 1)), memory: 4096 + 512 * count }
  tasks.isolated(limits, () => call())
}

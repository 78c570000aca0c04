// The totals that grow for as long as a run goes on: its clock, and its counts of messages and
// events.

// This is the only place where the program can panic. No step is as much as 2^32, so that takes
// over two billion of them.
pub fn add(total: Int, step: u32) -> Int {
  claim result == total + step

  total.checked_add(step) else panic("the run has gone on for too long")
}

// Waiters that time out may leave nothing behind that the next visitors have to work through, no
// matter how many there were.

import phasegate { Gate, Gates }

const waiters = 500_000

// The calls that are timed take a few microseconds, so this is only 1 ns for each waiter.
const most_delay = 500us

fn main() {
  with Gates = phasegate.new_locks(stripes: 2) {
    // A busy machine can slow any one try.
    if not any _ in 0..5 { delay_after_waiters() <= most_delay } {
      panic("waiters that had timed out delayed the next writer")
    }
  }
}

// Returns how long it takes for the reader that kept them out to leave, and a writer to get in.
fn delay_after_waiters() -> Duration {
  gate = Gate.new()
  gate.read(0).leave()  // This opens the stripe.
  reading = gate.read(0)
  for _ in 0..waiters {
    gate.write(0s).leave() catch :timed_out {}
    gate.read(1, 0s).leave()
  }

  start = Clock.monotonic()
  reading.leave()
  gate.write(0s).leave()
  Clock.monotonic() - start
}

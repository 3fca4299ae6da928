// Waiters that time out may leave nothing behind that the next visitors have to work through, no
// matter how many there were.

import phasegate { Gate, Gates }
import tasks

const crowd = 2000
const tries_each = 100

// The calls that are timed take a few microseconds, so this is only 1 ns for each try.
const most_delay = 200us

type Waiter =
  | writer_behind_reader
  | upgrade_behind_reader
  | upgrading_reader
  | reader
  | upgrader
  | writer

fn main() {
  with Gates = phasegate.new_locks(stripes: 2) {
    for waiter in Waiter.all {
      for timeout in [0s, 1us] {
        // Upgrades wait one at a time, and this many real waits would take minutes.
        if waiter is :upgrade_behind_reader | :upgrading_reader and timeout > 0s { continue }

        // A busy machine can slow any one run.
        if not any _ in 0..5 { delay_after(waiter, timeout) <= most_delay } {
          Log.line("{waiter}, with {timeout} to wait")
          panic("waiters that had timed out delayed the next visitors")
        }
      }
    }
  }
}

// Returns how long it takes for whoever kept them out to leave, and for others to come and go.
fn delay_after(waiter: Waiter, timeout: Duration) -> Duration {
  gate = Gate.new()
  gate.read(0).leave()  // This opens the stripe.
  is_behind_reader = waiter is :writer_behind_reader | :upgrade_behind_reader | :upgrading_reader
  reading = if is_behind_reader { some(gate.read(0)) } else { none }
  writing = if is_behind_reader { none } else { some(gate.write()) }
  tasks.each_index(crowd, _ => {
    for _ in 0..tries_each {
      is_in = try_to_enter(gate, waiter, timeout) catch :timed_out { false }
      if is_in { panic("a waiter got in") }
    }
  })

  start = Clock.monotonic()
  _ = take reading
  _ = take writing
  gate.write(0s).downgrade().leave()
  gate.read(0, 0s).leave()
  Clock.monotonic() - start
}

fn try_to_enter(gate: Gate, waiter: Waiter, timeout: Duration) -> Bool {
  gate.read(1, 0s).leave() catch :timed_out {}  // Readers keep coming too.
  match waiter {
    :reader => gate.read(1, timeout).leave()
    :upgrader => gate.read_upgradable(timeout).leave()
    :writer | :writer_behind_reader => gate.write(timeout).leave()
    :upgrade_behind_reader => return gate.read_upgradable().upgrade(timeout) is :upgraded(_)
    :upgrading_reader => return gate.read(1, timeout).upgrade(timeout) is :upgraded(_)
  }

  true
}

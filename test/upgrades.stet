// Plain readers upgrade on real threads, with no timeouts, so a deadlock would never end.

import cores
import phasegate { Gate, Gates }
import phasegate/fairness

const threads = 4

type Number { value: Int = 0 }

locked port Shared = Number { get, set }

fn Number.get(self) -> Int { @value }
fn Number.set(edit self, value: Int) { @value = value }

// With `every_thread`, the upgrades meet each other, and those that give way write in the ordinary
// way.
table Upgraders | count: Int | visits: Int {
  one           | 1          | 1000
  every_thread  | threads    | 5000
}

fn main() {
  for upgraders in Upgraders.all {
    for is_traced in [false, true] { run(upgraders, is_traced) }
  }
}

fn run(upgraders: Upgraders, is_traced: Bool) {
  with Gates = phasegate.new_locks(stripes: threads), Shared = Number {} {
    gate = Gate.new(is_traced)
    cores.each(threads, thread => {
      if thread < upgraders.count {
        for _ in 0..upgraders.visits { add_one(gate, thread, upgraders) }
      } else {
        for _ in 0..200_000 { look_twice(gate, thread) }
      }
    })

    total = upgraders.count * upgraders.visits
    if Shared.get() != total { panic("a write was lost") }
    if gate.take_trace() is some(events) and fairness.check(events).writing_turns_ended != total {
      panic("the trace miscounted the writing turns")
    }
  }
}

fn add_one(gate: Gate, thread: Int, upgraders: Upgraders) {
  if adds_by_upgrade(gate, thread) { return }
  if upgraders is :one { panic("the only upgrader gave way") }
  _writing = gate.write()
  Shared.set(Shared.get() + 1)
}

fn look_twice(gate: Gate, thread: Int) {
  _reading = gate.read(thread)
  seen = Shared.get()
  if Shared.get() != seen { panic("the number changed under a reader") }
}

// Returns false if it had to give way.
fn adds_by_upgrade(gate: Gate, thread: Int) -> Bool {
  reading = gate.read(thread)
  seen = Shared.get()
  outcome = reading.upgrade()
  if Shared.get() != seen { panic("a writer got in during an upgrade") }
  match outcome {
    :upgraded(_) => Shared.set(seen + 1)
    :gave_up(_, :writer_ahead) => return false
    :gave_up(_, why) => panic("a wait with no limit ended: {why}")
  }

  true
}

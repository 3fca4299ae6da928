// A limit on memory stops work at a point that it doesn't choose. A trace that nobody has taken yet
// can be far larger than that limit.

import phasegate { Gate, Gates }
import tasks

const tight = tasks.Limits { memory: 256 << 10 }
const pairs = 20_000

fn main() {
  with Gates = phasegate.new_locks(stripes: 4) { check_stripes_reopen() }
}

fn check_stripes_reopen() {
  gate = gate_with_long_trace()
  tasks.isolated(limits: tight, () => gate.write().leave()) catch tasks.StopReport(_) {}

  for _ in 0..2 { gate.read(0).leave() }
  events = gate.take_trace() else panic("it's traced")
  if events.last()?.visit.stripe != 1 { panic("the stripe didn't open again") }
}

// Reads that overlap can't be kept as a count, so each stripe has megabytes of them.
fn gate_with_long_trace() -> Gate {
  gate = Gate.new(is_traced: true)
  for thread in 0..4 {
    for _ in 0..pairs {
      _first = gate.read(thread)
      _second = gate.read(thread)
    }
  }

  gate
}

// Helpers for both the tests and the scripts in test/. Those for tests alone are in helpers.tests.

import phasegate { Gate }
import phasegate/events { Event }

pub fn trace_of(gate: Gate) -> List<Event> { gate.take_trace() else panic("it isn't traced") }

// Checks that stopped work hasn't left the stripes closed: after a few reads by this thread, the
// last has to have gone by its stripe. Returns the trace that shows it, or none if there's no
// trace.
pub fn reopen_and_take_trace(gate: Gate, thread: Int, reads: Int = 2) -> List<Event>? {
  for _ in 0..reads { gate.read(thread, 0s).leave() }
  trace = try gate.take_trace()
  if trace.last()?.visit.stripe != thread + 1 { panic("the stripe didn't open again") }
  trace
}

// Reads that overlap can't be kept as a count, so they make a long trace.
pub fn read_in_pairs(gate: Gate, thread: Int, count: Int) {
  for _ in 0..count {
    _first = gate.read(thread)
    _second = gate.read(thread)
  }
}

// Only `take_trace` needs memory for the trace, and the other calls lose none of it. A trace that
// nobody has taken yet can be far larger than their limit on memory.

import phasegate { Gate, Gates }
import tasks
import phasegate/fairness
import ../tests/helpers { read_in_pairs, reopen_and_take_trace }
import ../tests/uses { Use }

const tight = tasks.Limits { memory: 256 << 10 }
const pairs = 20_000

fn main() {
  with Gates = phasegate.new_locks(stripes: 5) {
    for use in Use.all {
      if use is :take_trace { continue }
      check_fits(use.requests, gate => use.visit(gate, forever, () => {}))
    }

    // Nor does a caller need it for a gate that it makes, fills and drops.
    check_fits(requests: 0, _ => gate_with_long_trace().write().leave())
    for is_writer in [false, true] { check_stopped_taker(is_writer) }
  }
}

fn check_fits(requests: Int, visit: fn(Gate) fails phasegate.GaveUp) {
  gate = gate_with_long_trace()
  tasks.isolated(limits: tight, () => visit(gate)) catch tasks.StopReport(_) {
    panic("a call needed memory for other people's reads")
  }

  if admitted_since_long_trace(gate) != requests { panic("the trace has the wrong visits") }
}

// The trace that it was taking mustn't count against the cleanup of its pass.
fn check_stopped_taker(is_writer: Bool) {
  gate = gate_with_long_trace()
  tasks.isolated(limits: tight, () => {
    _writing = if is_writer { some(gate.write()) } else { none }
    _ = gate.take_trace()
  }) catch tasks.StopReport(_) {
    if admitted_since_long_trace(gate) != Int(is_writer) {
      panic("the stopped taker took some visits")
    }

    return
  }

  panic("the trace was too short to stop its taker")
}

// This leaves out its own two reads, which are on the last stripe. Nothing else uses that.
fn admitted_since_long_trace(gate: Gate) -> Int {
  trace = reopen_and_take_trace(gate, thread: 4) else panic("it's traced")
  fairness.check(trace).admitted - 4 * 2 * pairs - 2
}

// Four stripes each have megabytes of reads.
fn gate_with_long_trace() -> Gate {
  gate = Gate.new(is_traced: true)
  for thread in 0..4 { read_in_pairs(gate, thread, pairs) }
  gate
}

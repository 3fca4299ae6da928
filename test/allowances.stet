// Calls that are given just the memory that README.md allows them.

import phasegate { Gate, Gates }
import tasks

const base = 8 << 10
const bytes_per_request = 64

fn main() {
  with Gates = phasegate.new_locks(stripes: 4) {
    expect_trace(gate_with_reads(350_000), events: 1_050_000, memory: 32_000_000)
    for reads in [1, 100_000, 349_000, 350_000, 1_000_000] {
      expect_trace(gate_with_reads(reads), 3 * reads, memory: base + bytes_per_request * reads)
    }
  }
}

fn gate_with_reads(count: Int) -> Gate {
  gate = Gate.new(is_traced: true)
  for _ in 0..count { gate.read(0).leave() }
  gate
}

fn expect_trace(gate: Gate, events: Int, memory: Int) {
  trace = tasks.isolated(tasks.Limits { memory }, () => gate.take_trace())
  if trace?.size != events { panic("the trace has the wrong number of events") }
}

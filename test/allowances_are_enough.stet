// Calls that are given just the memory that README.md allows them have to fit. The .sh file beside
// this runs it again in an optimized build, which lays values out differently.

import phasegate { Gate, Gates, Request }
import runtime
import tasks

const base = 8 << 10
const bytes_per_request = 64
const bytes_per_downgrade = 24
const bytes_per_gate = 600

type Shape = reads | overlapping_reads | writes | upgrades | reads_between_stopped_takers

fn main() {
  with Gates = phasegate.new_locks(stripes: 4) {
    expect_trace(gate_with_reads(350_000), events: 1_050_000, memory: 32_000_000)
    for reads in [1, 100_000, 349_000, 350_000, 1_000_000] {
      expect_trace(gate_with_reads(reads), 3 * reads, memory: allowance(bytes_per_request * reads))
    }

    check_downgrades(100_000)
    for shape in Shape.all {
      for count in sizes_up_to(if shape is :reads { 1_000_000 } else { 20_000 }) {
        check_trace(shape, count)
      }
    }

    for count in sizes_up_to(5000, steps: 100) { check_list(count) }
  }

  for stripes in [300, 10_000] {
    with Gates = phasegate.new_locks(stripes) {
      check_trace(:reads, 2 * stripes)
      for count in [1, 2, 5] { check_list(count, stripes) }
    }
  }
}

fn allowance(bytes: Int) -> Int {
  base + if runtime.read(:development_build) == 1 { bytes + bytes / 3 } else { bytes }
}

// Each size is one part in `steps` more than the last, as the worst ones come just after a list has
// had to grow.
fn sizes_up_to(most: Int, steps: Int = 16) -> List<Int> {
  var sizes = List<Int>(), size = 0
  while size <= most {
    sizes.push(size)
    size += 1 + size / steps
  }

  sizes
}

fn check_trace(shape: Shape, count: Int) {
  gate = Gate.new(is_traced: true)
  var requests = count, events = 3 * count
  match shape {
    :reads => for at in 0..count { gate.read(at).leave() }
    :overlapping_reads => { _passes = List.filled_by(count, at => gate.read(at)) }
    :writes => for _ in 0..count { gate.write().leave() }
    :upgrades => {
      for _ in 0..count {
        if gate.read(0).upgrade() is :upgraded(writing) { writing.downgrade().leave() }
      }

      requests *= 2
      events *= 2
    }
    :reads_between_stopped_takers => for at in 0..count {
      gate.read(0).leave()
      if at >= 1000 { stop_taker(gate) }
    }
  }

  expect_trace(gate, events, memory: allowance(bytes_per_request * requests))
}

fn check_downgrades(count: Int) {
  gate = Gate.new(is_traced: true)
  for _ in 0..count { gate.write().downgrade().leave() }
  bytes = (bytes_per_request + bytes_per_downgrade) * count
  expect_trace(gate, events: 4 * count, memory: allowance(bytes))
}

fn stop_taker(gate: Gate) {
  limits = tasks.Limits { memory: base }
  tasks.isolated(limits, () => _ = gate.take_trace()) catch tasks.StopReport(_) { return }
  panic("the trace was too short to stop its taker")
}

// The caller grows its list under the same limit, and goes on to downgrade every gate.
fn check_list(count: Int, stripes: Int = 4) {
  gates = List.filled_by(count, at => Gate.new(is_traced: at % 2 == 0))
  for gate in gates {
    for at in 0..2 * stripes { gate.read(at).leave() }
  }

  tasks.isolated(tasks.Limits { memory: allowance(bytes_per_gate * count) }, () => {
    var list = List<Request>()
    while list.size < count { list.push(gates[list.size].to_write()) }
    var pass = phasegate.enter_all(list, 0)
    for gate in gates { _ = pass.downgrade(gate) }
  })
}

fn gate_with_reads(count: Int) -> Gate {
  gate = Gate.new(is_traced: true)
  for _ in 0..count { gate.read(0).leave() }
  gate
}

fn expect_trace(gate: Gate, events: Int, memory: Int) {
  trace = tasks.isolated(tasks.Limits { memory }, () => gate.take_trace())
  if trace?.size != events { panic("the trace has the wrong number of events") }
}

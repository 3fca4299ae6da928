// Calls of `take_trace` that are stopped before they return.

import phasegate { Gate, Gates }
import sim
import tasks
import phasegate/fairness { Summary }

with Gates = phasegate.new_locks(stripes: 4)

fn gate_with_long_trace() -> Gate {
  gate = Gate.new(is_traced: true)
  for _ in 0..100_000 { gate.read(0).leave() }
  gate.write().leave()
  gate
}

fn stop_taker(gate: Gate) {
  limits = tasks.Limits { memory: 256 << 10 }
  expect tasks.isolated(limits, () => _ = gate.take_trace()) fails tasks.StopReport { .. }
}

test "a taker that runs out of memory takes nothing" {
  sim.allow_panics(1)
  gate = gate_with_long_trace()
  stop_taker(gate)
  gate.write().leave()

  trace = gate.take_trace() else panic("it's traced")
  expect trace.size == 300_006
  expect fairness.check(trace) == Summary { admitted: 100_002, gave_up: 0, writing_turns_ended: 2 }
  expect gate.take_trace() is some([])
}

test "nor do three in a row, while a reader stays inside" {
  sim.allow_panics(3)
  gate = gate_with_long_trace()
  reading = gate.read(1)
  for _ in 0..3 { stop_taker(gate) }
  reading.leave()
  gate.write().leave()

  trace = gate.take_trace() else panic("it's traced")
  expect trace.size == 300_009
  expect fairness.check(trace) == Summary { admitted: 100_003, gave_up: 0, writing_turns_ended: 2 }
}

// Calls of `take_trace` that are stopped before they return, or that overlap.

import cores
import phasegate { Gate, Gates, ReadPass }
import sim
import tasks
import phasegate/events { Event }
import phasegate/fairness { Summary }
import ./helpers { trace_of }

with Gates = phasegate.new_locks(stripes: 4)

fn gate_with_long_trace() -> Gate {
  gate = Gate.new(is_traced: true)
  for _ in 0..100_000 { gate.read(0).leave() }
  gate.write().leave()
  gate
}

fn stop_taker(gate: Gate) {
  limits = tasks.Limits { memory: 256 << 10 }
  expect tasks.isolated(limits, () => _ = gate.take_trace()) fails tasks.StopReport { .. }
}

test "a taker that runs out of memory takes nothing" {
  sim.allow_panics(1)
  gate = gate_with_long_trace()
  stop_taker(gate)
  gate.write().leave()

  trace = trace_of(gate)
  expect trace.size == 300_006
  expect fairness.check(trace) == Summary { admitted: 100_002, gave_up: 0, writing_turns_ended: 2 }
  expect gate.take_trace() is some([])
}

test "nor do three in a row, while a reader stays inside" {
  sim.allow_panics(3)
  gate = gate_with_long_trace()
  reading = gate.read(1)
  for _ in 0..3 { stop_taker(gate) }
  reading.leave()
  gate.write().leave()

  trace = trace_of(gate)
  expect trace.size == 300_009
  expect fairness.check(trace) == Summary { admitted: 100_003, gave_up: 0, writing_turns_ended: 2 }
}

type Step = read(u8) | enter | leave | write | take_with_kilobytes(u8)

type Steps = List<Step> where it.size <= 30

// Both gates get the same visits, and only the first one's takers have a limit.
test "whichever takers are stopped, the pieces add up to the whole trace" (steps: Steps) {
  sim.allow_panics(steps.size)
  gate = Gate.new(is_traced: true)
  twin = Gate.new(is_traced: true)
  var passes = List<(ReadPass, ReadPass)>(), owed = List<Event>()
  for at, step in steps {
    match step {
      :read(count) => for _ in 0..4 * Int(count) { _both = (gate.read(at), twin.read(at)) }
      :enter => passes.push((gate.read(at), twin.read(at)))
      :leave => _ = passes.pop()
      :write => {
        passes.clear()
        _both = (gate.write(), twin.write())
      }
      :take_with_kilobytes(limit) => {
        owed.append(trace_of(twin))
        limits = tasks.Limits { memory: (16 + Int(limit)) << 10 }
        piece = tasks.isolated(limits, () => trace_of(gate)) catch tasks.StopReport(_) { continue }
        expect piece == owed
        owed.clear()
      }
    }
  }

  expect trace_of(gate) == owed + trace_of(twin)
}

test "takers that overlap get each event once, and leave none of their own reads behind" {
  gate = Gate.new(is_traced: true)
  pieces = simulate(only: [], () => cores.map([0, 1, 2], thread => {
    List
      .filled_by(2, _ => {
        gate.read(thread).leave()
        trace_of(gate)
      })
      .flatten()
  }))

  trace = pieces.flatten()
  expect trace.size == 3 * 6 and Set.of(trace).size == trace.size
  expect trace_of(gate).is_empty()
}

// Limits stop `take_trace` at points that it doesn't choose, while other threads visit and take the
// trace too. The calls that return have to get each event once.

import cores
import phasegate { Gate, Gates }
import random
import tasks
import phasegate/events { Event }
import ../tests/helpers { read_in_pairs, trace_of }

const threads = 4
const rounds = 150
const pairs = 1000

fn main() {
  with Gates = phasegate.new_locks(stripes: threads) {
    check_overlapping_takers()
    check_late_stops()
    check_many_stops()
  }
}

fn check_overlapping_takers() {
  gate = Gate.new(is_traced: true)
  taken = cores.map(List.filled_by(threads, thread => thread), thread => {
    var rng = random.new(thread), mine = List<Event>()
    for _ in 0..rounds {
      read_in_pairs(gate, thread, pairs)
      limits = tasks.Limits { memory: 16 << (10 + rng.below(9)) }
      mine.append(tasks.isolated(limits, () => trace_of(gate)) catch tasks.StopReport(_) { [] })
    }

    mine
  })

  expect_each_once(taken.flatten() + trace_of(gate), visits: threads * rounds * 2 * pairs)
}

// Each taker uses up more of its CPU time before it begins, so the stop comes earlier in its call.
fn check_late_stops() {
  gate = Gate.new(is_traced: true)
  for round in 0..rounds {
    read_in_pairs(gate, 0, 20 * pairs)
    piece = tasks.isolated(limits: tasks.Limits { cpu: :total(10ms) }, () => {
      start = Clock.monotonic()
      while Clock.monotonic() - start < 130us * round {}
      trace_of(gate)
    }) catch tasks.StopReport(_) {
      trace_of(gate)
    }

    if piece.size != 3 * 40 * pairs { panic("a taker that ran out of time lost events") }
  }
}

// What stopped takers leave behind grows far beyond their limit, and other calls still fit in it.
fn check_many_stops() {
  gate = Gate.new(is_traced: true)
  limits = tasks.Limits { memory: 16 << 10 }
  read_in_pairs(gate, 0, pairs)
  for _ in 0..20_000 {
    tasks.isolated(limits, () => gate.write().leave())
    tasks.isolated(limits, () => _ = trace_of(gate)) catch tasks.StopReport(_) { continue }
    panic("the trace was too short to stop its taker")
  }

  expect_each_once(trace_of(gate), visits: 2 * pairs + 20_000)
}

// Each visit has three events: it asks, is admitted and leaves.
fn expect_each_once(trace: [Event], visits: Int) {
  distinct = Set.of(trace).size
  if trace.size != 3 * visits or distinct != trace.size {
    panic("{visits} visits left {trace.size} events, of which {distinct} differ")
  }
}

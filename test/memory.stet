// A limit on memory stops work at a point that it doesn't choose. A trace that nobody has taken yet
// can be far larger than that limit.

import phasegate { Gate, Gates }
import tasks
import phasegate/events
import phasegate/fairness

const tight = tasks.Limits { memory: 256 << 10 }
const pairs = 20_000

type Use = read | write | try_write | upgrade | try_upgrade | upgrade_reader | downgrade | own_gate

fn main() {
  with Gates = phasegate.new_locks(stripes: 5) {
    for use in Use.all { check_fits(use) }
    for is_writer in [false, true] { check_stopped_taker(is_writer) }
  }
}

// Only `take_trace` needs memory for the trace, and the other calls lose none of it.
fn check_fits(use: Use) {
  gate = gate_with_long_trace()
  admitted = tasks.isolated(limits: tight, () => visit(gate, use)) catch tasks.StopReport(_) {
    panic("a call needed memory for other people's reads")
  }

  summary = fairness.check(reopen_and_take_trace(gate))
  if summary.admitted != 4 * 2 * pairs + admitted + 2 { panic("the trace has the wrong visits") }
}

// The trace that it was taking mustn't count against the cleanup of its pass.
fn check_stopped_taker(is_writer: Bool) {
  gate = gate_with_long_trace()
  tasks.isolated(limits: tight, () => {
    _writing = if is_writer { some(gate.write()) } else { none }
    _ = gate.take_trace()
  }) catch tasks.StopReport(_) {
    summary = fairness.check(reopen_and_take_trace(gate))
    if summary.admitted != 4 * 2 * pairs + Int(is_writer) + 2 {
      panic("the stopped taker took some visits")
    }

    return
  }

  panic("the trace was too short to stop its taker")
}

// Returns how many of its requests the gate admitted.
fn visit(gate: Gate, use: Use) -> Int {
  match use {
    :read => gate.read(0).leave()
    :write => gate.write().leave()
    :try_write => gate.write(0s).leave()
    :upgrade => { _outcome = gate.read_upgradable().upgrade() }
    :try_upgrade => { _outcome = gate.read_upgradable().upgrade(0s) }
    :upgrade_reader => { _outcome = gate.read(0).upgrade() }
    :downgrade => gate.write().downgrade().leave()
    :own_gate => {
      own = gate_with_long_trace()
      own.write().leave()
      return 0
    }
  }

  if use is :upgrade | :try_upgrade | :upgrade_reader { 2 } else { 1 }
}

// This makes two reads, of which the second has to be by the last stripe. Nothing else uses that.
fn reopen_and_take_trace(gate: Gate) -> List<events.Event> {
  for _ in 0..2 { gate.read(4, 0s).leave() }
  trace = gate.take_trace() else panic("it's traced")
  if trace.last()?.visit.stripe != 5 { panic("the stripe didn't open again") }
  trace
}

// Reads that overlap can't be kept as a count, so four stripes each have megabytes of them.
fn gate_with_long_trace() -> Gate {
  gate = Gate.new(is_traced: true)
  for thread in 0..4 {
    for _ in 0..pairs {
      _first = gate.read(thread)
      _second = gate.read(thread)
    }
  }

  gate
}

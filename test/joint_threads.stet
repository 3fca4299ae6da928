// Real threads move amounts between numbers that each have a gate, while others add them all up.

import cores
import phasegate { Gate, Gates }
import random
import phasegate/fairness

const gate_count = 100
const starting_number = 100
const movers = 4
const moves = 5_000
const readers = 4
const sums = 500

// A move takes four calls, so only the gates keep anyone from seeing half of one.
type Ledger { numbers: List<Int> = List.filled(gate_count, starting_number) }

locked port Numbers = Ledger { get, set }

fn Ledger.get(self, at: Size) -> Int { @numbers[at] }
fn Ledger.set(edit self, at: Size, number: Int) { @numbers[at] = number }

type Tracing = off | mixed | on

fn main() {
  for tracing in Tracing.all {
    with Gates = phasegate.new_locks(stripes: movers + readers), Numbers = Ledger {} {
      gates = List.filled_by(
        gate_count,
        at => Gate.new(is_traced: tracing is :on or (tracing is :mixed and at % 2 == 0)),
      )
      cores.each(movers + readers, thread => {
        if thread < movers { move_often(gates, thread) } else { add_up_often(gates, thread) }
      })

      check_total()
      for gate in gates {
        gate.write(0s).leave()
        if gate.take_trace() is some(events) { _ = fairness.check(events) }
      }
    }
  }
}

fn move_often(gates: [Gate], thread: Int) {
  var rng = random.new(thread)
  for _ in 0..moves {
    (source, target) = (rng.below(gate_count), rng.below(gate_count))
    _pass = phasegate.enter_all([gates[source].to_write(), gates[target].to_write()], thread)
    Numbers.set(source, Numbers.get(source) - 1)
    Numbers.set(target, Numbers.get(target) + 1)
  }
}

fn add_up_often(gates: [Gate], thread: Int) {
  var rng = random.new(thread), list = gates.map(gate => gate.to_read())
  for _ in 0..sums {
    rng.shuffle(edit list)
    _pass = phasegate.enter_all(copy list, thread)
    check_total()
  }
}

fn check_total() {
  var total = 0
  for at in 0..gate_count { total += Numbers.get(at) }
  if total != gate_count * starting_number { panic("a move was seen half done, or was lost") }
}

// A monitor gives one checker the trace in pieces. Its memory mustn't grow with the visits that
// come and go while somebody is kept waiting.

import phasegate { Gate, Gates, GaveUp }
import runtime
import tasks
import phasegate/fairness { Checker, Summary }
import ../tests/helpers { trace_of }

const visits = 4_000_000
const most_memory = 10_000_000

type Passer = upgrade | write | read

fn main() {
  with Gates = phasegate.new_locks(stripes: 4) {
    for passer in Passer.all {
      admitted = if passer is :upgrade { visits + 1 } else { 1 }
      if watch(passer) != Summary { admitted, gave_up: visits } { panic("the summary is wrong") }
    }
  }
}

// One visitor is inside and another waits, until the passers have all given up.
fn watch(passer: Passer) -> Summary {
  gate = Gate.new(is_traced: true)
  _writing = if passer is :read { some(gate.write()) } else { none }
  _holding = if passer is :read { none } else { some(gate.read_upgradable()) }
  tasks.cancel_when(
    () => check_in_pieces(gate, passer),
    () => wait(gate, passer) catch GaveUp(_) {},
  )
}

fn wait(gate: Gate, passer: Passer) {
  if passer is :read { gate.read(1).leave() } else { gate.read_upgradable().leave() }
}

fn check_in_pieces(gate: Gate, passer: Passer) -> Summary {
  var checker = Checker.new()
  for _ in 0..visits / 1000 {
    for _ in 0..1000 {
      pass_by(gate, passer) catch :timed_out {}
    }

    checker.add(trace_of(gate))
    if runtime.read(:resident) is some(bytes) and bytes >= most_memory {
      panic("the checker grew while a visitor waited")
    }
  }

  checker.finish()
}

fn pass_by(gate: Gate, passer: Passer) {
  match passer {
    :upgrade => { _outcome = gate.read(0).upgrade(0s) }
    :write => gate.write(0s).leave()
    :read => gate.read(0, 0s).leave()
  }
}

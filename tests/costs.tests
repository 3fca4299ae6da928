// What a gate costs mustn't depend on the other gates under its locks.

import phasegate { Gate, Gates }
import sim

type Step = read(u8) | write | try_write | upgrade | upgrade_reader(u8) | take_trace

type Steps = List<Step> where it.size <= 12

fn cost_of(steps: Steps, is_traced: Bool, made_before: Int, keeps_them: Bool) -> Int {
  with Gates = phasegate.new_locks(stripes: 3) {
    var others = List.filled_by(made_before, _ => Gate.new())
    gate = Gate.new(is_traced)
    if not keeps_them { others.clear() }
    sim.bytes_allocated(() => {
      for step in steps { step.take_at(gate) }
    })
  }
}

fn Step.take_at(self, gate: Gate) {
  match self {
    :read(thread) => gate.read(thread).leave()
    :write => gate.write().downgrade().leave()
    :try_write => gate.write(0s).leave()
    :upgrade => { _outcome = gate.read_upgradable().upgrade() }
    :upgrade_reader(thread) => { _outcome = gate.read(thread).upgrade() }
    :take_trace => _ = gate.take_trace()
  }
}

test "any calls take the same memory, whichever gate it is" (
  steps: Steps,
  is_traced: Bool,
  made_before: u8,
  keeps_them: Bool,
) {
  expect cost_of(steps, is_traced, made_before, keeps_them) == cost_of(steps, is_traced, 0, true)
}

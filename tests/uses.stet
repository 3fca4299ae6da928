// Every kind of visit to a gate, for the scripts that try them under a limit on memory.

import phasegate { Gate }

// `requests` is how many it makes at the gate that it's given.
pub table Use        | requests: Int {
  read               | 1
  write              | 1
  try_write          | 1
  upgrade            | 2
  try_upgrade        | 2
  upgrade_reader     | 2
  try_upgrade_reader | 2
  downgrade          | 1
  own_gate           | 0
  take_trace         | 1
  enter_all          | 1
}

// Calls `stay` while it holds what it got. `timeout` is for the waits to write.
pub fn Use.visit(self, gate: Gate, timeout: Duration, stay: fn()) fails phasegate.GaveUp {
  match self {
    :read => hold(gate.read(0), stay)
    :write => hold(gate.write(timeout), stay)
    :try_write => hold(gate.write(0s), stay)
    :upgrade => hold(gate.read_upgradable().upgrade(timeout), stay)
    :try_upgrade => hold(gate.read_upgradable().upgrade(0s), stay)
    :upgrade_reader => hold(gate.read(0).upgrade(timeout), stay)
    :try_upgrade_reader => hold(gate.read(0).upgrade(0s), stay)
    :downgrade => hold(gate.write(timeout).downgrade(), stay)
    :own_gate => hold(Gate.new(is_traced: true), stay)
    :take_trace => {
      _pass = gate.read_upgradable()
      hold(gate.take_trace(), stay)
    }
    :enter_all => {
      own = Gate.new(is_traced: true)
      wanted = [own.to_read(), gate.to_write()]
      pass = phasegate.enter_all(wanted, 0, timeout) catch held_up { fail held_up.why }
      hold(pass, stay)
    }
  }
}

fn hold<T>(_held: T, stay: fn()) { stay() }

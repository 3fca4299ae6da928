// A gate that's used under another `with Gates` has to end the process, before it can touch the
// gate that has the same slot there. So this runs itself once for each way to use one.

import phasegate { Gate, Gates }
import ../tests/rerun

type Use =
  | read
  | write
  | read_upgradable
  | upgrade
  | upgrade_reader
  | downgrade
  | release
  | leave_reading
  | take_trace
  | drop
  | enter_all
  | leave_gate
  | downgrade_gate

fn main() {
  if rerun.numbers() is some(numbers) { return stray(Use.all[numbers[0]]) }

  for use in Use.all {
    ran = rerun.with_numbers([Int(use)])
    is_refused = ran.code() != 0 and ran.error.contains("a gate was used outside the `with Gates`")
    if not is_refused or not ran.error.starts_with("ready") or ran.error.contains("carried on") {
      panic("{use} wasn't refused: {ran.error.utf8_lossy()}")
    }
  }
}

fn stray(use: Use) {
  with Gates = phasegate.new_locks(stripes: 1) {
    gate = Gate.new(is_traced: true)
    var spare = some(Gate.new())
    gate.read(0).leave()  // This opens the stripe.
    var reading = if use is :leave_reading | :upgrade_reader { some(gate.read(0)) } else { none }
    var right = if use is :upgrade | :downgrade | :release {
      some(gate.read_upgradable())
    } else {
      none
    }

    is_held = use is :leave_gate | :downgrade_gate
    var joint = phasegate.enter_all(if is_held { [gate.to_write()] } else { [] }, 0)

    with Gates = phasegate.new_locks(stripes: 1) {
      neighbors = [Gate.new(), Gate.new()]
      Log.line("ready")
      match use {
        :read => gate.read(0).leave()
        :write => gate.write().leave()
        :read_upgradable => gate.read_upgradable().leave()
        :upgrade => if right.take() is some(pass) { _outcome = pass.upgrade() }
        :upgrade_reader => if reading.take() is some(pass) { _outcome = pass.upgrade() }
        :downgrade => if right.take() is some(pass) { pass.downgrade().leave() }
        :release => _ = right.take()
        :leave_reading => _ = reading.take()
        :take_trace => _ = gate.take_trace()
        :drop => _ = spare.take()
        :enter_all => phasegate.enter_all([neighbors[0].to_read(), gate.to_read()], 0).leave()
        :leave_gate => _ = joint.leave_gate(gate)
        :downgrade_gate => _ = joint.downgrade(gate)
      }

      Log.line("carried on")
    }
  }
}

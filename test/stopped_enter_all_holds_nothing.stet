// A limit stops a caller of `enter_all` at a point that it doesn't choose: as it enters, stays,
// downgrades or leaves. Wherever that is, it has to end up holding none of its gates.

import phasegate { Gate, Gates }
import tasks
import phasegate/fairness

fn main() {
  with Gates = phasegate.new_locks(stripes: 4) {
    // The lists that a call makes are large beside the slack that a stopped task is given.
    for (count, steps) in [(30, 200), (10_000, 30)] {
      var stops = 0
      for step in 0..steps {
        memory = (6 << 10) + count * 900 * step / steps
        stops += Int(is_stopped(count, step, tasks.Limits { memory }, visits: 1))
      }

      if not (0 < stops < steps) { panic("the limits didn't span what the call needs") }

      for step in 0..20 {
        limits = tasks.Limits { cpu: :total(2ms * (1 + step)) }
        if not is_stopped(count, step, limits, Int.max_value()) { panic("it wasn't stopped") }
      }
    }
  }
}

fn is_stopped(count: Size, step: Int, limits: tasks.Limits, visits: Int) -> Bool {
  gates = List.filled_by(count, at => Gate.new(is_traced: at % 2 == 0))
  if step % 2 == 0 {
    for gate in gates { gate.read(0).leave() }  // This opens a stripe.
  }

  var has_stopped = false
  tasks.isolated(limits, () => {
    for _ in 0..visits { visit(gates) }
  }) catch tasks.StopReport(report) {
    if report.reason is not (:cpu | :memory) { panic("something else stopped the work") }
    has_stopped = true
  }

  for gate in gates {
    gate.write(0s).leave() catch _ { panic("a gate was left shut") }
    if gate.take_trace() is some(events) { _ = fairness.check(events) }
  }

  has_stopped
}

fn visit(gates: [Gate]) {
  list = List.filled_by(gates.size, at => if at % 3 == 0 {
    gates[at].to_read()
  } else {
    gates[at].to_write()
  })

  var pass = phasegate.enter_all(list, 0)
  for at in 0..gates.size by 5 { _ = pass.downgrade(gates[at]) }
  for at in 0..gates.size by 7 { _ = pass.leave_gate(gates[at]) }
}

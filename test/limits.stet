// A limit on CPU time stops work at a point that it doesn't choose. Wherever that is, the work has
// to leave the gate exactly once.

import phasegate { Gate, Gates }
import tasks
import phasegate/fairness

fn main() {
  with Gates = phasegate.new_locks(stripes: 8) {
    gate = Gate.new(is_traced: true)
    var checker = fairness.Checker.new()
    for round in 0..100 {
      tasks.isolated(limits: tasks.Limits { cpu: :total(5ms) }, () => {
        tasks.each_index(1 + round % 3, task => visit_forever(gate, task))
      }) catch tasks.StopReport(report) {
        if report.reason is not :cpu { panic("something else stopped the work") }
      }

      // Nobody is still inside, in line or closing the stripes.
      gate.write(0s).leave()
      for _ in 0..2 { gate.read(0, 0s).leave() }
      events = gate.take_trace() else panic("it's traced")
      if events.last()?.visit.stripe != 1 { panic("the stripe didn't open again") }
      checker.add(events)
    }

    Console.print("{checker.finish()}")
  }
}

fn visit_forever(gate: Gate, task: Int) {
  loop {
    gate.read(task).leave()
    gate.read(task).leave()
    gate.write().downgrade().leave()

    // With its own reader inside, this upgrade closes the stripes and then gives up.
    upgradable = gate.read_upgradable()
    _reading = gate.read(task, 0s) catch :timed_out { continue }
    if upgradable.upgrade(0s) is :upgraded(_) { panic("it upgraded beside a reader") }
  }
}

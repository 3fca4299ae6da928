// A limit on CPU time stops work at a point that it doesn't choose. Wherever that is, the work has
// to leave the gate exactly once.

import cores
import phasegate { Gate, Gates }
import tasks
import phasegate/fairness
import ../tests/helpers { reopen_and_take_trace }

const patience = 20s

type Rounds { is_over: Bool = false }

locked port Progress = Rounds { finish, is_finished }

fn Rounds.finish(edit self) { @is_over = true }
fn Rounds.is_finished(self) -> Bool { @is_over }

fn main() {
  with Gates = phasegate.new_locks(stripes: 8) {
    check_traced()
    check_untraced()
  }
}

fn check_traced() {
  gate = Gate.new(is_traced: true)
  var checker = fairness.Checker.new()
  for round in 0..100 {
    run_until_stopped(gate, 1 + round % 3)

    // Nobody is still inside, in line or closing the stripes.
    gate.write(0s).leave()
    checker.add(reopen_and_take_trace(gate, thread: 0) else panic("it's traced"))
  }

  Console.print("{checker.finish()}")
}

// Other threads keep visiting, and would time out if a stop lost a notice or a wake.
fn check_untraced() {
  gate = Gate.new()
  with Progress = Rounds {} {
    cores.each(3, thread => {
      if thread == 0 {
        for round in 0..200 { run_until_stopped(gate, 1 + round % 3) }
        Progress.finish()
      }

      while not Progress.is_finished() {
        start = Clock.monotonic()
        for _ in 0..20 { gate.read(thread, patience).leave() }
        if thread == 1 { gate.write(patience).leave() }
        if Clock.monotonic() - start >= patience { panic("a waiter wasn't woken") }
      }
    })
  }

  gate.write(0s).leave()
}

fn run_until_stopped(gate: Gate, task_count: Int) {
  tasks.isolated(limits: tasks.Limits { cpu: :total(5ms) }, () => {
    tasks.each_index(task_count, task => visit_forever(gate, task))
  }) catch tasks.StopReport(report) {
    if report.reason is not :cpu { panic("something else stopped the work") }
  }
}

fn visit_forever(gate: Gate, task: Int) {
  loop {
    gate.read(task).leave()
    gate.read(task).leave()
    gate.write().downgrade().leave()
    if gate.read(task).upgrade() is :upgraded(writing) { _again = writing.downgrade().upgrade(0s) }

    // With its own reader inside, this upgrade closes the stripes and then gives up.
    upgradable = gate.read_upgradable()
    _reading = gate.read(task, 0s) catch :timed_out { continue }
    if upgradable.upgrade(0s) is :upgraded(_) { panic("it upgraded beside a reader") }
  }
}

// Lines up a crowd of tasks behind one writer, and has a third of them time out from all over the
// line.

import phasegate { Gate, Gates }
import tasks
import phasegate/fairness

const crowd = 24_000

fn main() {
  with Gates = phasegate.new_locks(stripes: 4) {
    gate = Gate.new(is_traced: true)
    var writing = some(gate.write())
    var checker = fairness.Checker.new()
    _ = tasks.all(
      () => {
        // The writer stays until all of the impatient ones have gone.
        while checker.finish().gave_up < crowd / 3 {
          if tasks.sleep(10ms) is not :woke { panic("the check was canceled") }
          checker.add(gate.take_trace() else panic("it's traced"))
        }

        _ = writing.take()
      },
      () => tasks.each_index(crowd, task => {
        timeout = if task % 3 == 0 { 1ms * (1 + task * 7919 % 200) } else { forever }
        visit(gate, task, timeout) catch :timed_out {}
      }),
    )

    checker.add(gate.take_trace() else panic("it's traced"))
    summary = checker.finish()
    Console.print("{summary}")
    if summary.gave_up != crowd / 3 or summary.admitted != 1 + crowd * 2 / 3 {
      panic("the wrong number got in")
    }
  }
}

fn visit(gate: Gate, task: Int, timeout: Duration) {
  match task % 4 {
    0 => gate.write(timeout).leave()
    1 => gate.read_upgradable(timeout).leave()
    else => gate.read(task, timeout).leave()
  }
}

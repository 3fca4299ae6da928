// Lines up a crowd of tasks behind one writer, and has a third of them time out from all over the
// line. Then it has a crowd of readers all upgrade.

import phasegate { Gate, Gates }
import tasks
import phasegate/fairness
import ../tests/helpers { trace_of }

const crowd = 24_000

type Tally { finished: Int = 0 }

shared port Count = Tally { add, get }

fn Tally.add(edit self) { @finished += 1 }
fn Tally.get(self) -> Int { @finished }

fn main() {
  check_traced()
  check_untraced()
  for is_traced in [false, true] { check_upgrades(is_traced) }
}

fn check_traced() {
  with Gates = phasegate.new_locks(stripes: 4) {
    gate = Gate.new(is_traced: true)
    var writing = some(gate.write())
    var checker = fairness.Checker.new()
    _ = tasks.all(
      () => {
        // The writer stays until all of the impatient ones have gone.
        while checker.finish().gave_up < crowd / 3 {
          if tasks.sleep(10ms) is not :woke { panic("the check was canceled") }
          checker.add(trace_of(gate))
        }

        _ = writing.take()
      },
      () => tasks.each_index(crowd, task => _ = gets_in(gate, task)),
    )

    checker.add(trace_of(gate))
    summary = checker.finish()
    Console.print("{summary}")
    if summary.gave_up != crowd / 3 or summary.admitted != 1 + crowd * 2 / 3 {
      panic("the wrong number got in")
    }
  }
}

// Here the stripes are open at first, so some of the readers wait on them.
fn check_untraced() {
  with Gates = phasegate.new_locks(stripes: 4), Count = Tally {} {
    gate = Gate.new()
    for _ in 0..2 { gate.read(0).leave() }
    var writing = some(gate.write())
    (_, outcomes) = tasks.all(
      () => {
        while Count.get() < crowd / 3 {
          if tasks.sleep(10ms) is not :woke { panic("the check was canceled") }
        }

        _ = writing.take()
      },
      () => tasks.map_index(crowd, task => {
        is_in = gets_in(gate, task)
        Count.add()
        is_in
      }),
    )

    for task, is_in in outcomes {
      if is_in == (task % 3 == 0) { panic("the wrong ones got in") }
    }

    gate.write(0s).leave()
  }
}

// They're all inside before the first one asks, so it writes, and the rest give way to it.
fn check_upgrades(is_traced: Bool) {
  with Gates = phasegate.new_locks(stripes: 4), Count = Tally {} {
    gate = Gate.new(is_traced)
    has_written = tasks.map_index(crowd, task => {
      reading = gate.read(task)
      Count.add()
      while Count.get() < crowd {
        if tasks.sleep(10ms) is not :woke { panic("the check was canceled") }
      }

      reading.upgrade() is :upgraded(_)
    })

    if has_written.count(is_writer => is_writer) != 1 { panic("the wrong number wrote") }
    if gate.take_trace() is some(events) and fairness.check(events).gave_up != crowd - 1 {
      panic("the trace lost upgrades")
    }

    gate.write(0s).leave()
  }
}

fn gets_in(gate: Gate, task: Int) -> Bool {
  timeout = if task % 3 == 0 { 1ms * (1 + task * 7919 % 200) } else { forever }
  visit(gate, task, timeout) catch :timed_out { return false }
  true
}

fn visit(gate: Gate, task: Int, timeout: Duration) {
  match task % 4 {
    0 => gate.write(timeout).leave()
    1 => gate.read_upgradable(timeout).leave()
    else => gate.read(task, timeout).leave()
  }
}

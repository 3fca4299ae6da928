// Tasks that come and go at set times, on a simulated clock.

import phasegate { Gate, Gates }
import sim
import tasks

with Gates = phasegate.new_locks()

// What a task does, with its times in milliseconds: when it arrives, how long it stays, and how
// long it will wait.
data Plan { mode: Mode, arrives: Int, stays: Int = 10, waits: Int = 1000 }

type Mode = read | write

// Runs each plan in a task, and returns when each got in or gave up, as in "in at 10".
fn play(plans: [Plan]) -> List<Text> {
  sim.set_max_delay(0ms)
  gate = Gate.new()
  start = Clock.monotonic()
  tasks.map(plans, plan => {
    pause(plan.arrives)
    entered = follow(gate, plan) catch _ { return "gave up at {(Clock.monotonic() - start).ms()}" }
    "in at {(entered - start).ms()}"
  })
}

fn follow(gate: Gate, plan: Plan) -> MonotonicTime {
  timeout = Duration.from_ms(plan.waits)
  match plan.mode {
    :read => {
      _pass = gate.read(timeout)
      stay(plan.stays)
    }
    :write => {
      _pass = gate.write(timeout)
      stay(plan.stays)
    }
  }
}

// Returns when the stay began.
fn stay(ms: Int) -> MonotonicTime {
  began = Clock.monotonic()
  pause(ms)
  began
}

fn pause(ms: Int) { _ = tasks.sleep(Duration.from_ms(ms)) }

test "reading and writing turns alternate" {
  expect play([
    Plan { mode: :read, arrives: 0 },
    Plan { mode: :write, arrives: 1 },
    Plan { mode: :read, arrives: 2 },
    Plan { mode: :write, arrives: 3 },
    Plan { mode: :write, arrives: 4 },
    Plan { mode: :read, arrives: 5 },
    Plan { mode: :read, arrives: 25 },
  ]) == ["in at 0", "in at 10", "in at 20", "in at 30", "in at 50", "in at 20", "in at 40"]
}

test "a writer that times out frees the readers that only it held back" {
  expect play([
    Plan { mode: :read, arrives: 0, stays: 50 },
    Plan { mode: :write, arrives: 1, waits: 9 },
    Plan { mode: :read, arrives: 2 },
    Plan { mode: :write, arrives: 3 },
    Plan { mode: :read, arrives: 4 },
  ]) == ["in at 0", "gave up at 10", "in at 10", "in at 50", "in at 60"]
}

test "a reader that times out doesn't hold up the next writer" {
  expect play([
    Plan { mode: :write, arrives: 0 },
    Plan { mode: :read, arrives: 1, waits: 4 },
    Plan { mode: :write, arrives: 2 },
  ]) == ["in at 0", "gave up at 5", "in at 10"]
}

test "with no time to wait, a caller gets in at once or not at all" {
  expect play([
    Plan { mode: :read, arrives: 0, waits: 0 },
    Plan { mode: :write, arrives: 1, waits: each(0, -1) },
    Plan { mode: :read, arrives: 2, waits: 0 },
    Plan { mode: :write, arrives: 20, waits: 0 },
    Plan { mode: :read, arrives: 21, waits: 0 },
  ]) == ["in at 0", "gave up at 1", "in at 2", "in at 20", "gave up at 21"]
}

test "a deadline or a cancel ends a wait, and takes the waiter out of line" {
  gate = Gate.new()
  reading = gate.read()
  expect tasks.limit_waits(5ms, () => gate.write().leave()) fails :timed_out
  expect tasks.cancel_when(() => gate.write().leave(), () => pause(5)) fails :canceled
  expect gate.read(0s) succeeds
  reading.leave()
  expect gate.write(0s) succeeds
}

test "a task that's past its deadline doesn't enter an empty gate" {
  gate = Gate.new()
  expect tasks.limit_waits(0s, () => gate.read().leave()) fails :timed_out
}

test "work that panics gives up its place, whether it's inside or waiting" {
  sim.allow_panics(1)
  gate = Gate.new()
  is_writing = each(false, true)
  expect tasks.isolated(() => tasks.each_index(4, task => {
    pause(100 * task)
    match task {
      0 => _ = follow(gate, Plan {
        mode: if is_writing { :write } else { :read },
        arrives: 0,
        stays: 1000,
      })
      1 => gate.write().leave()
      2 => gate.read().leave()
      else => panic("on purpose")
    }
  })) fails tasks.StopReport { .. }

  expect gate.write(0s) succeeds
}

test "gates are independent, even when one reuses another's memory" {
  first = Gate.new()
  _writing = first.write()
  for _ in 0..3 {
    second = Gate.new()
    second.read(0s).leave()
    _also_writing = second.write(0s)
    expect first.read(0s) fails :timed_out
  }
}

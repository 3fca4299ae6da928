// Tasks that come and go at set times, on a simulated clock.

import phasegate { Gate, Gates }
import sim
import tasks
import phasegate/events { Action }
import phasegate/fairness
import ./helpers { pause, trace_of }

with Gates = phasegate.new_locks(stripes: 2)

// What a task does, with its times in milliseconds: when it arrives, how long it stays, and how
// long it will wait.
data Plan { mode: Mode, arrives: Int, stays: Int = 10, waits: Int = 1000 }

// An upgrader reads for 5 ms first, and a downgrader writes for 5 ms first. Their times are those
// of the second part.
type Mode = read | write | upgrade | downgrade

// Runs each plan in a task, and returns when each got in or gave up, as in "in at 10".
fn play(plans: [Plan]) -> List<Text> {
  sim.set_max_delay(0ms)
  gate = Gate.new(is_traced: each(false, true))
  for thread in 0..each(0, 2) { gate.read(thread).leave() }  // This opens the stripes.
  start = Clock.monotonic()
  outcomes = tasks.map(plans, plan => {
    pause(plan.arrives)
    entered = follow(gate, plan) catch _ { return "gave up at {(Clock.monotonic() - start).ms()}" }
    "in at {(entered - start).ms()}"
  })

  if gate.take_trace() is some(events) { expect fairness.check(events) succeeds }
  outcomes
}

fn follow(gate: Gate, plan: Plan) -> MonotonicTime {
  timeout = Duration.from_ms(plan.waits)
  match plan.mode {
    :read => {
      _pass = gate.read(plan.arrives, timeout)
      stay(plan.stays)
    }
    :write => {
      _pass = gate.write(timeout)
      stay(plan.stays)
    }
    :upgrade => {
      reading = gate.read_upgradable(timeout)
      pause(5)
      match reading.upgrade(timeout) {
        :upgraded(_writing) => stay(plan.stays)
        :gave_up(_reading, why) => fail why
      }
    }
    :downgrade => {
      writing = gate.write(timeout)
      pause(5)
      _reading = writing.downgrade()
      stay(plan.stays)
    }
  }
}

// Returns when the stay began.
fn stay(ms: Int) -> MonotonicTime {
  began = Clock.monotonic()
  pause(ms)
  began
}

test "reading and writing turns alternate" {
  expect play([
    Plan { mode: :read, arrives: 0 },
    Plan { mode: :write, arrives: 1 },
    Plan { mode: :read, arrives: 2 },
    Plan { mode: :write, arrives: 3 },
    Plan { mode: :write, arrives: 4 },
    Plan { mode: :read, arrives: 5 },
    Plan { mode: :read, arrives: 25 },
  ]) == ["in at 0", "in at 10", "in at 20", "in at 30", "in at 50", "in at 20", "in at 40"]
}

test "a writer that times out frees the readers that only it held back" {
  expect play([
    Plan { mode: :read, arrives: 0, stays: 50 },
    Plan { mode: :write, arrives: 1, waits: 9 },
    Plan { mode: :read, arrives: 2 },
    Plan { mode: :write, arrives: 3 },
    Plan { mode: :read, arrives: 4 },
  ]) == ["in at 0", "gave up at 10", "in at 10", "in at 50", "in at 60"]
}

test "a reader that times out doesn't hold up the next writer" {
  expect play([
    Plan { mode: :write, arrives: 0 },
    Plan { mode: :read, arrives: 1, waits: 4 },
    Plan { mode: :write, arrives: 2 },
  ]) == ["in at 0", "gave up at 5", "in at 10"]
}

test "with no time to wait, a caller gets in at once or not at all" {
  expect play([
    Plan { mode: :read, arrives: 0, waits: 0 },
    Plan { mode: :write, arrives: 1, waits: each(0, -1) },
    Plan { mode: :read, arrives: 2, waits: 0 },
    Plan { mode: :write, arrives: 20, waits: 0 },
    Plan { mode: :read, arrives: 21, waits: 0 },
  ]) == ["in at 0", "gave up at 1", "in at 2", "in at 20", "gave up at 21"]
}

test "an upgrade waits for the readers inside, and goes before a later writer" {
  expect play([
    Plan { mode: :upgrade, arrives: 0 },
    Plan { mode: :read, arrives: 1 },
    Plan { mode: :read, arrives: 6 },
    Plan { mode: :write, arrives: 7 },
  ]) == ["in at 11", "in at 1", "in at 21", "in at 31"]
}

test "two upgraders take turns, in line with the writers" {
  expect play([
    Plan { mode: :upgrade, arrives: 0 },
    Plan { mode: :write, arrives: 1 },
    Plan { mode: :upgrade, arrives: 2 },
    Plan { mode: :write, arrives: 3 },
  ]) == ["in at 5", "in at 15", "in at 30", "in at 40"]
}

// What happened while a waiter waited stands, even once it has given up.
test "an upgrade that passed a reader stays in, though the writer that held the reader gives up" {
  upgrader = Plan { mode: :upgrade, arrives: 0 }
  reader = Plan { mode: :read, arrives: 2 }
  expect play([upgrader, reader]) == ["in at 12", "in at 2"]
  expect play([upgrader, reader, Plan { mode: :write, arrives: 1, waits: 6 }])
    == ["in at 5", "in at 15", "gave up at 7"]
}

test "a downgrade lets in the waiting readers, and keeps the next writer out" {
  expect play([
    Plan { mode: :downgrade, arrives: 0, stays: 20 },
    Plan { mode: :write, arrives: 1 },
    Plan { mode: :read, arrives: 2 },
  ]) == ["in at 5", "in at 25", "in at 5"]
}

test "an upgrade that times out keeps its right, and can be tried again" {
  gate = Gate.new()
  other_reader = gate.read(0)
  :gave_up(reading, why) =
    gate.read_upgradable().upgrade(each(0s, 5ms)) else panic("it upgraded beside a reader")
  expect why == :timed_out
  expect gate.read(0, 0s) succeeds
  expect gate.read_upgradable(0s) fails :timed_out

  other_reader.leave()
  :upgraded(_writing) = reading.upgrade(0s) else panic("it didn't upgrade when it was alone")
  expect gate.read(0, 0s) fails :timed_out
}

test "an upgrader that gives up its right is still a reader" {
  gate = Gate.new()
  reading = gate.read_upgradable().downgrade()
  gate.read_upgradable(0s).leave()
  expect gate.write(0s) fails :timed_out
  reading.leave()
  expect gate.write(0s) succeeds
}

test "work that panics while it waits to upgrade gives up both the wait and the right" {
  sim.allow_panics(1)
  gate = Gate.new()
  reading = gate.read(0)
  expect tasks.isolated(() => tasks.each_index(2, task => {
    pause(100 * task)
    if task == 1 { panic("on purpose") }
    _ = gate.read_upgradable().upgrade()
  })) fails tasks.StopReport { .. }

  expect gate.read(0, 0s) succeeds
  reading.leave()
  expect gate.write(0s) succeeds
}

test "a deadline or a cancel ends a wait, and takes the waiter out of line" {
  gate = Gate.new()
  reading = gate.read(0)
  expect tasks.limit_waits(5ms, () => gate.write().leave()) fails :timed_out
  expect tasks.cancel_when(() => gate.write().leave(), () => pause(5)) fails :canceled
  expect gate.read(0, 0s) succeeds
  reading.leave()
  expect gate.write(0s) succeeds
}

test "a task that's past its deadline doesn't enter an empty gate" {
  gate = Gate.new()
  expect tasks.limit_waits(0s, () => gate.read(0).leave()) fails :timed_out
}

test "work that panics gives up its place, whether it's inside or waiting" {
  sim.allow_panics(1)
  gate = Gate.new()
  is_writing = each(false, true)
  expect tasks.isolated(() => tasks.each_index(4, task => {
    pause(100 * task)
    match task {
      0 => _ = follow(gate, Plan {
        mode: if is_writing { :write } else { :read },
        arrives: 0,
        stays: 1000,
      })
      1 => gate.write().leave()
      2 => gate.read(0).leave()
      else => panic("on purpose")
    }
  })) fails tasks.StopReport { .. }

  expect gate.write(0s) succeeds
}

test "gates are independent, even when one reuses another's memory" {
  first = Gate.new()
  _writing = first.write()
  for _ in 0..3 {
    second = Gate.new()
    second.read(0, 0s).leave()
    _also_writing = second.write(0s)
    expect first.read(0, 0s) fails :timed_out
  }
}

test "a writer waits for the readers on every stripe, whatever their threads' numbers" {
  gate = Gate.new()
  var passes = List<phasegate.ReadPass>()
  for _ in 0..2 {
    for thread in [0, 1, 2, -1, Int.min_value(), Int.max_value()] { passes.push(gate.read(thread)) }
  }

  while passes.size > 0 {
    expect gate.write(0s) fails :timed_out
    expect gate.read(passes.size, 0s) succeeds
    _ = passes.pop()
  }

  expect gate.write(0s) succeeds
}

test "a reader that the desk took over doesn't leave in place of a later one on its stripe" {
  gate = Gate.new()
  gate.read(0).leave()  // This opens the stripe.
  earlier = gate.read(0)
  expect gate.write(0s) fails :timed_out
  gate.read(0).leave()
  later = gate.read(0)
  earlier.leave()
  expect gate.write(0s) fails :timed_out
  later.leave()
  expect gate.write(0s) succeeds
}

test "while no writer comes, readers don't touch the desk" {
  gate = Gate.new()
  gate.read(0).leave()
  for _ in 0..5 { gate.read(0).leave() }
  expect Gates.arrive_to_read.calls.size == 1 and Gates.leave.calls.size == 1
}

test "readers that wait for a writer don't touch the desk either" {
  gate = Gate.new()
  for thread in [0, 1, 0, 1] { gate.read(thread).leave() }
  tasks.each_index(5, task => {
    pause(10 * task)
    if task == 0 {
      _writing = gate.write()
      pause(100)
    } else {
      gate.read(task).leave()
    }
  })

  expect Gates.arrive_to_read.calls.size == 2 and Gates.leave.calls.size == 2
}

test "writers stop going round the stripes once the readers have stopped coming" {
  gate = Gate.new()
  for _ in 0..2 { gate.read(0).leave() }
  for _ in 0..2 { gate.write().leave() }
  follows = Gates.follow.calls.size
  for _ in 0..5 { gate.write().leave() }
  expect Gates.follow.calls.size == follows
}

test "a trace has each step once, whether it was on a stripe or at the desk" {
  gate = Gate.new(is_traced: true)
  gate.read(0).leave()
  reading = gate.read(0)
  expect gate.write(0s) fails :timed_out
  reading.leave()
  :upgraded(writing) = gate.read_upgradable().upgrade() else panic("it was alone")
  writing.downgrade().leave()

  steps: List<(Int, Int, Action)> = [
    (0, 0, :asked(:read)),
    (0, 0, :admitted),
    (0, 0, :left),
    (1, 0, :asked(:read)),
    (1, 0, :admitted),
    (0, 1, :asked(:write)),
    (0, 1, :gave_up),
    (1, 0, :left),
    (0, 2, :asked(:upgradable)),
    (0, 2, :admitted),
    (0, 2, :asked_to_upgrade),
    (0, 2, :admitted),
    (0, 2, :downgraded),
    (0, 2, :left),
  ]
  expect trace_of(gate).map(event => (event.visit.stripe, event.visit.number, event.action))
    == steps
  expect trace_of(gate).is_empty()
}

test "a new gate has its own trace or none, whatever the gate before it had" {
  for is_traced in [true, false, true] {
    gate = Gate.new(is_traced)
    for _ in 0..2 { gate.read(0).leave() }
    expect gate.take_trace()?.size == if is_traced { 6 } else { none }
    for _ in 0..2 { gate.read(0).leave() }
  }
}

test "a task that's past its deadline doesn't write or upgrade, even if it could at once" {
  gate = Gate.new()
  tasks.limit_waits(5ms, () => {
    reading = gate.read_upgradable()
    pause(10)
    :gave_up(still_reading, why) = reading.upgrade() else panic("it upgraded too late")
    expect "{why}" == "timed out waiting at the gate"
    still_reading.leave()
    expect gate.write() fails :timed_out
  })
}

test "a first read goes by the desk, and the second by the stripe that its thread's number picks" {
  (thread, stripe) = each((-1, 4), (4, 1), (6, 3), (-7, 2))
  with Gates = phasegate.new_locks(stripes: 4) {
    gate = Gate.new(is_traced: true)
    for _ in 0..2 { gate.read(thread).leave() }
    expect trace_of(gate).map(event => (event.visit.stripe, event.visit.number))
      == List.filled(3, (0, 0)) + List.filled(3, (stripe, 0))
  }
}

test "a closed stripe that has run out of seats learns that the door is open as it books more" {
  gate = Gate.new(is_traced: true)
  gate.read(0).leave()
  passes = List.filled_by(4, _ => gate.read(0))
  expect gate.write(0s) fails :timed_out
  _ = take passes
  gate.read(1).leave()  // This opens the door, and shows only its own stripe.
  gate.read(0).leave()
  expect trace_of(gate).last()?.visit == events.Visit { stripe: 1, number: 4 }
}

test "a reader can read again while it's inside, but not once a writer is waiting for it" {
  sim.set_max_delay(0ms)
  with Gates = phasegate.new_locks(stripes: 4) {
    gate = Gate.new(is_traced: each(false, true))
    start = Clock.monotonic()
    tasks.each_index(2, task => {
      if task == 0 {
        _first = gate.read(0)
        gate.read(0, 0s).leave()
        pause(10)
        expect gate.read(0, 5ms) fails :timed_out
        expect Clock.monotonic() - start == 15ms
        pause(5)
      } else {
        pause(5)
        _writing = gate.write()
        expect Clock.monotonic() - start == 20ms
      }
    })
  }
}

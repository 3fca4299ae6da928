// Callers of `enter_all` that come and go at set times, on a simulated clock.

import phasegate { Gate, Gates, HeldUp, Request }
import sim
import tasks
import phasegate/fairness { Summary }
import ./helpers { pause, trace_of }

with Gates = phasegate.new_locks(stripes: 2)

// A gate's number says when it was made.
const a = 0
const b = 1

data Want { gate: Size, is_write: Bool }

fn reads(gate: Size) -> Want { Want { gate, is_write: false } }

fn writes(gate: Size) -> Want { Want { gate, is_write: true } }

// `one` uses the single-gate calls.
type Call = one(Want) | all(List<Want>)

// The times are in milliseconds.
data Plan { call: Call, arrives: Int, stays: Int = 10, waits: Duration = forever }

fn new_gates(count: Size) -> List<Gate> {
  sim.set_max_delay(0ms)
  is_traced = [each(false, true), each(false, true)]
  gates = List.filled_by(count, at => Gate.new(is_traced[at % 2]))
  if each(false, true) { open_stripes(gates) }
  gates
}

fn open_stripes(gates: [Gate]) {
  for gate in gates {
    for thread in 0..2 { gate.read(thread).leave() }
  }
}

fn requests(gates: [Gate], wants: [Want]) -> List<Request> {
  from gates

  wants.map(want => if want.is_write {
    gates[want.gate].to_write()
  } else {
    gates[want.gate].to_read()
  })
}

// Runs each plan in a task, and returns when each got in or gave up, as in "in at 10".
fn play(gates: [Gate], plans: [Plan]) -> List<Text> {
  start = Clock.monotonic()
  tasks.map(plans, plan => {
    pause(plan.arrives)
    entered = follow(gates, plan) catch e {
      return match e {
        HeldUp(held_up) => "at {ms_since(start)}, {held_up}"
        phasegate.GaveUp(_) => "gave up at {ms_since(start)}"
      }
    }

    "in at {(entered - start).ms()}"
  })
}

fn follow(gates: [Gate], plan: Plan) -> MonotonicTime {
  match plan.call {
    :one(want) if want.is_write => stay(gates[want.gate].write(plan.waits), plan.stays)
    :one(want) => stay(gates[want.gate].read(plan.arrives, plan.waits), plan.stays)
    :all(wants) =>
      stay(phasegate.enter_all(requests(gates, wants), plan.arrives, plan.waits), plan.stays)
  }
}

// Returns when the stay began.
fn stay<Pass>(_pass: Pass, ms: Int) -> MonotonicTime {
  began = Clock.monotonic()
  pause(ms)
  began
}

fn ms_since(start: MonotonicTime) -> Int { (Clock.monotonic() - start).ms() }

fn expect_fair_and_empty(gates: [Gate]) {
  for gate in gates {
    expect gate.write(0s) succeeds
    if gate.take_trace() is some(events) { expect fairness.check(events) succeeds }
  }
}

test "readers that list two gates in opposite orders don't deadlock with waiting writers" {
  gates = new_gates(2)
  expect play(gates, [
    Plan { call: :one(writes(a)), arrives: 0, stays: 30 },
    Plan { call: :one(writes(b)), arrives: 0, stays: 40 },
    Plan { call: :all([reads(a), reads(b)]), arrives: 10 },
    Plan { call: :all([reads(b), reads(a)]), arrives: 11 },
    Plan { call: :one(writes(a)), arrives: 20 },
    Plan { call: :one(writes(b)), arrives: 21 },
  ]) == ["in at 0", "in at 0", "in at 40", "in at 40", "in at 50", "in at 50"]
  expect_fair_and_empty(gates)
}

test "a gate that reuses a dropped one's slot is still entered after those made before it" {
  var gates = new_gates(2)
  _ = gates.remove(0)
  gates.push(Gate.new(is_traced: true))
  (earlier, later) = (0, 1)
  expect play(gates, [
    Plan { call: :one(writes(later)), arrives: 0, stays: 50 },
    Plan { call: :all([writes(later), writes(earlier)]), arrives: 10 },
    Plan { call: :one(reads(earlier)), arrives: 20, waits: 0s },
  ]) == ["in at 0", "in at 50", "gave up at 20"]
  expect_fair_and_empty(gates)
}

test "one timeout covers the call, and giving up ends a writing turn at the gate that it held" {
  sim.set_max_delay(0ms)
  gates = List.filled_by(2, _ => Gate.new(is_traced: true))
  expect play(gates, [
    Plan { call: :one(writes(a)), arrives: 0, stays: 30 },
    Plan { call: :one(writes(b)), arrives: 0, stays: 100 },
    Plan { call: :all([writes(b), writes(a)]), arrives: 10, waits: 50ms },
    Plan { call: :one(writes(a)), arrives: 40 },
    Plan { call: :one(reads(a)), arrives: 45 },
  ])
    == [
      "in at 0",
      "in at 0",
      "at 60, timed out waiting at the gate at place 0 in the list",
      "in at 70",
      "in at 60",
    ]
  expect fairness.check(trace_of(gates[a]))
    == Summary { admitted: 4, gave_up: 0, writing_turns_ended: 3 }
  expect fairness.check(trace_of(gates[b]))
    == Summary { admitted: 1, gave_up: 1, writing_turns_ended: 1 }
}

test "a gate that's listed twice is entered once, to write if either mention says so" {
  gates = List.filled_by(2, _ => Gate.new(is_traced: true))
  start = Clock.monotonic()
  pass = phasegate.enter_all(requests(gates, [reads(a), reads(b), writes(a)]), 0)
  expect Clock.monotonic() == start
  so_far = trace_of(gates[a])
  expect so_far.map(event => event.action) == [:asked(:write), :admitted]
  expect gates[a].read(0, 0s) fails :timed_out
  expect gates[b].read(0, 0s) succeeds

  pass.leave()
  expect fairness.check(so_far + trace_of(gates[a])) succeeds
  expect_fair_and_empty(gates[b..])
}

test "an empty list gets a pass at once" {
  start = Clock.monotonic()
  expect phasegate.enter_all([], 0, each(forever, 1s, 0s, -1s)) succeeds
  expect Clock.monotonic() == start
}

test "a caller that's canceled as it waits leaves the gate that it had entered" {
  gates = new_gates(2)
  start = Clock.monotonic()
  writing = gates[b].write()
  pause(10)
  expect tasks.cancel_when(
    () => phasegate.enter_all(requests(gates, [writes(a), writes(b)]), 0).leave(),
    () => pause(20),
  ) fails HeldUp { why: :canceled, place: some(1) }
  expect ms_since(start) == 30

  pause(1)
  expect gates[a].write(0s) succeeds
  pause(69)
  writing.leave()
  expect_fair_and_empty(gates)
}

test "a task that's already canceled or past its deadline arrives nowhere, whatever the list" {
  gates = List.filled_by(2, _ => Gate.new(is_traced: true))
  list = requests(gates, [reads(b), writes(a), reads(a)][..each(0..=3)])
  place: Size? = if list.is_empty() { none } else { min(list.size - 1, 1) }
  timeout = each(forever, 1s, 0s)
  expect tasks.limit_waits(0s, () => phasegate.enter_all(list, 0, timeout).leave()) fails HeldUp {
    why: :timed_out,
    place: (place),
  }

  expect tasks.cancel_when(
    () => {
      pause(10)
      phasegate.enter_all(list, 0, timeout).leave()
    },
    () => pause(5),
  ) fails HeldUp { why: :canceled, place: (place) }
  for gate in gates { expect trace_of(gate).is_empty() }
}

test "a failure with no place is shown as a single call's is" {
  expect "{HeldUp { why: :canceled, place: none }}" == "canceled while waiting at the gate"
}

test "10,000 gates are all entered, or all left" {
  gates = List.filled_by(10_000, _ => Gate.new())
  list = gates.map(gate => gate.to_write()).reversed()
  expect phasegate.enter_all(list, 0, 0s) succeeds

  _reading = gates[9_999].read(0)
  expect phasegate.enter_all(list, 0, 0s) fails HeldUp { why: :timed_out, place: some(0) }
  for gate in gates[..9_999] { expect gate.write(0s) succeeds }
}

test "a pass downgrades one gate and leaves another, and keeps the rest" {
  gates = new_gates(2)
  (_, outcomes) = tasks.all(
    () => {
      var pass = phasegate.enter_all(requests(gates, [writes(a), writes(b)]), 0)
      pause(10)
      expect pass.downgrade(gates[a])
      pause(15)
      expect pass.leave_gate(gates[b])
      pause(1)
      expect not pass.leave_gate(gates[b]) and not pass.downgrade(gates[b])
      expect gates[b].read(0, 0s) fails :timed_out
      pause(14)
    },
    () => play(gates, [
      Plan { call: :one(writes(a)), arrives: 5 },
      Plan { call: :one(reads(a)), arrives: 6 },
      Plan { call: :one(writes(b)), arrives: 7 },
    ]),
  )

  expect outcomes == ["in at 40", "in at 10", "in at 25"]
  expect_fair_and_empty(gates)
}

type Number = Int where 0 <= it < 4
type Step = leave(Number) | downgrade(Number)
type Held = nothing | to_read | to_write

// Finds out how a gate is held by trying to get in.
fn probe(gate: Gate) -> Held {
  gate.read(1, 0s).leave() catch _ { return :to_write }
  gate.write(0s).leave() catch _ { return :to_read }
  :nothing
}

test "a pass holds just what was listed, less what it has left or downgraded" (
  listed: List<(Number, Bool)>,
  steps: List<Step>,
) {
  gates = new_gates(4)
  var expected = List.filled(4, Held.nothing)
  for (gate, is_write) in listed {
    if expected[gate] is not :to_write {
      expected[gate] = if is_write { :to_write } else { :to_read }
    }
  }

  wants = listed.map(((gate, is_write)) => Want { gate, is_write })
  var pass = phasegate.enter_all(requests(gates, wants), 0)
  expect gates.map(probe) == expected
  for step in steps {
    match step {
      :leave(gate) => {
        expect pass.leave_gate(gates[gate]) == (expected[gate] is not :nothing)
        expected[gate] = :nothing
      }
      :downgrade(gate) => {
        expect pass.downgrade(gates[gate]) == (expected[gate] is not :nothing)
        if expected[gate] is :to_write { expected[gate] = :to_read }
      }
    }

    expect gates.map(probe) == expected
  }

  pass.leave()
  expect_fair_and_empty(gates)
}

test "downgrading a gate that's held to read leaves no mark in its trace" {
  gate = Gate.new(is_traced: true)
  var pass = phasegate.enter_all([gate.to_read()], 0)
  expect pass.downgrade(gate)
  pass.leave()
  expect trace_of(gate).map(event => event.action) == [:asked(:read), :admitted, :left]
}

test "a pass doesn't take a gate under other locks for its own" {
  gate = Gate.new()
  with Gates = phasegate.new_locks(stripes: 2) {
    own = Gate.new()
    var pass = phasegate.enter_all([own.to_write()], 0)
    expect not pass.leave_gate(gate) and not pass.downgrade(gate)
    expect probe(own) == :to_write
  }
}

test "a caller that's stopped by a limit while it holds two gates leaves both" {
  sim.allow_panics(1)
  gates = new_gates(2)
  expect tasks.isolated(tasks.Limits { memory: 256 << 10 }, () => {
    _pass = phasegate.enter_all(requests(gates, [writes(a), writes(b)]), 0)
    expect gates.map(probe) == [:to_write, :to_write]
    var ballast = List<Int>()
    for number in 0..1_000_000 { ballast.push(number) }
    pause(ballast.size)
  }) fails tasks.StopReport { reason: :memory, .. }

  expect_fair_and_empty(gates)
}

test "a caller that's stopped as it waits at its second gate leaves the first, and the line" {
  sim.allow_panics(1)
  gates = new_gates(3)
  writing = gates[b].write()
  is_write = each(false, true)
  expect tasks.isolated(() => tasks.each_index(2, task => {
    pause(10 * task)
    if task == 1 { panic("on purpose") }
    wants = List.filled_by(3, gate => Want { gate, is_write })
    phasegate.enter_all(requests(gates, wants), 0).leave()
  })) fails tasks.StopReport { .. }

  expect gates.map(probe) == [:nothing, :to_write, :nothing]
  writing.leave()
  expect_fair_and_empty(gates)
}

// Someone is inside a gate from the start, for this many tens of milliseconds.
data Blocker { is_write: Bool, tens: Number }

// A timeout ends at 5 ms past a ten, so it never ties with a blocker's leaving.
test "a call arrives at each gate once it's inside the last, until one outlasts its timeout" (
  blockers: [Blocker?; 4],
  listed: List<(Number, Bool)>,
  timeout_tens: Number,
  patience: Patience,
) {
  sim.set_max_delay(0ms)
  gates = List.filled_by(4, _ => Gate.new(is_traced: true))
  timeout = match patience {
    :negative => -5
    :zero => 0
    :limited => timeout_tens * 10 + 5
    :endless => forever.ms()
  }

  // The call is made at 10.
  var now = 10, failure: Text? = none, visits = List.filled(4, 0), plans = List<Plan>()
  for gate, blocker in blockers {
    if blocker is some(other) {
      call = Call.one(Want { gate, is_write: other.is_write })
      plans.push(Plan { call, arrives: 0, stays: 20 + other.tens * 10 })
      visits[gate] += 1
    }

    place = listed.find_where(item => item.0 == gate) else continue
    if failure is not none { continue }
    visits[gate] += 1
    other = blocker else continue
    if not other.is_write and not listed.has((gate, true)) { continue }
    now = max(now, 20 + other.tens * 10)
    if now > 10 + timeout {
      failure = "at {10 + max(timeout, 0)}, {HeldUp { why: :timed_out, place }}"
    }
  }

  wants = listed.map(((gate, is_write)) => Want { gate, is_write })
  plans.push(Plan { call: :all(wants), arrives: 10, waits: Duration.from_ms(timeout) })
  expect play(gates, plans).last() == (failure else "in at {now}")
  for at, gate in gates {
    summary = fairness.check(trace_of(gate))
    expect summary.admitted + summary.gave_up == visits[at]
    expect probe(gate) == :nothing
  }
}

type Patience = negative | zero | limited | endless

// A second goes by between its readings, as it might on a busy machine.
shared type SlowClock { start: MonotonicTime, readings: Int = 0 }

SlowClock is Clock {
  forward now, monotonic_micros

  fn monotonic(edit self) -> MonotonicTime {
    @readings += 1
    @start + 1s * @readings
  }
}

test "once its timeout is used up, a call still gets into the gates that are free" {
  gates = new_gates(3)
  start = Clock.monotonic()
  list = requests(gates, [writes(2), reads(b), writes(a)])
  timeout = each(500ms, 1s, 1500ms, 2500ms)
  with Clock = SlowClock { start } {
    expect phasegate.enter_all(list, 0, timeout) succeeds
    _reading = gates[2].read(0)
    expect phasegate.enter_all(list, 0, timeout) fails HeldUp { why: :timed_out, place: some(0) }
  }

  expect ms_since(start) == 0
  expect_fair_and_empty(gates)
}

test "threads that read the same gates together touch only their own stripes" {
  gates = new_gates(2)
  open_stripes(gates)
  list = requests(gates, [reads(a), reads(b)])
  before = Gates.arrive_to_read.calls.size
  for thread in 0..2 { phasegate.enter_all(list, thread).leave() }
  expect Gates.arrive_to_read.calls.size == before and Gates.leave.calls.size == before
  expect Gates.enter_stripe.calls.last_items(4).map(call => call.args.lock) == [2, 2, 3, 3]
}

test "someone who already holds a listed gate times out, and keeps just the pass that they had" {
  gates = new_gates(3)
  reading = gates[b].read(0)
  expect phasegate.enter_all(
    requests(gates, [writes(2), writes(b), writes(a)]),
    0,
    5ms,
  ) fails HeldUp { why: :timed_out, place: some(1) }
  expect gates.map(probe) == [:nothing, :to_read, :nothing]
  reading.leave()
  expect_fair_and_empty(gates)
}

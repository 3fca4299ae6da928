// Threads that race for one gate, which the simulator interleaves at every lock. They aren't in
// tests/, as they watch the port's internal operations.

import cores
import tasks
import ./desk { Errand, Report, Standing, UpgradeAnswer }
import ./events { Event, Mode, Visit }
import ./fairness
import ./phasegate { Approach, Gate, GateId, Gates, Slot }
import ./stripe { Notice }
import ./tests/helpers { Deed, Span, trace_of }

// What the threads themselves see inside the gate. `version` counts the writes.
type Room { readers: Int = 0, upgraders: Int = 0, writers: Int = 0, version: Int = 0 }

locked port Inside = Room { add, version_now, writers_gone }

fn Room.add(edit self, readers: Int, upgraders: Int, writers: Int) {
  @readers += readers
  @upgraders += upgraders
  @writers += writers
  @version += max(writers, 0)
  expect @upgraders <= 1
  expect @writers == 0 or @readers + @upgraders + @writers == 1
}

fn Room.version_now(self) -> Int { @version }

fn Room.writers_gone(self) -> Int { @version - @writers }

// When a thread's latest request reached the gate. Each is noted just before or just after the real
// moment, on the side that can't blame the gate unfairly.
data Request { asked_at: Int = 0, arrived_at: Int = 0, writers_gone: Int = 0 }

type Logbook {
  now: Int = 0,
  requests: Map<Int, Request> = Map(),
  latest_to_hold: Int = 0,
  admitted: Int = 0,
}

locked port Order = Logbook {
  asks,
  arrives,
  begins_waiting,
  gets_right,
  gets_to_read,
  upgrades,
  admitted_so_far,
}

fn Logbook.asks(edit self, thread: Int) {
  @now += 1
  @requests[thread] = Request { asked_at: @now }
}

fn Logbook.arrives(edit self, thread: Int) {
  @now += 1
  @requests[thread].arrived_at = @now
}

// Nobody who asked after this one had arrived has had the right to write before it.
fn Logbook.gets_right(edit self, thread: Int) {
  expect @latest_to_hold < @requests[thread].arrived_at
  @latest_to_hold = max(@latest_to_hold, @requests[thread].asked_at)
  @admitted += 1
}

fn Logbook.begins_waiting(edit self, thread: Int, writers_gone: Int) {
  @requests[thread] = Request { writers_gone }
}

fn Logbook.gets_to_read(edit self, thread: Int, writers_gone: Int) {
  expect writers_gone - @requests[thread].writers_gone <= 1
  @admitted += 1
}

fn Logbook.upgrades(edit self) { @admitted += 1 }

fn Logbook.admitted_so_far(self) -> Int { @admitted }

// Notes when its thread reaches a stripe or the desk, which an untraced gate doesn't tell.
type Spy { thread: Int }

Spy is Gates {
  forward ring, add_desk, remove_desk, downgrade, is_waiting, give_up, leave, release
  forward unfinished_notice, count, begin_closing, end_closing, upgrade, cut_trace, leave_stripe
  forward is_waiting_on_stripe, give_up_on_stripe, follow, hand_over, reset_stripe
  forward measure_trace, peek_trace, remove_trace, label, is_held_by, collect, book_seats
  forward add_seats, latest_notice, catch_up

  fn enter_stripe(self, lock: Int, slot: Slot, is_traced: Bool, can_wait: Bool) -> Approach {
    approach = Gates.enter_stripe(lock, slot, is_traced, can_wait)
    if approach is :arrived(:inside(_) | :waiting(_)) {
      Order.begins_waiting(@thread, Inside.writers_gone())
    }

    approach
  }

  fn arrive_to_read(self, lock: Int, gate: GateId, can_wait: Bool) -> (Int, Standing, Notice?) {
    answer = Gates.arrive_to_read(lock, gate, can_wait)
    Order.begins_waiting(@thread, Inside.writers_gone())
    answer
  }

  fn arrive(
    self,
    lock: Int,
    gate: GateId,
    mode: Mode,
    can_wait: Bool,
    report: Report?,
  ) -> (Int, Standing, Errand)? {
    Order.asks(@thread)
    answer = Gates.arrive(lock, gate, mode, can_wait, report)
    Order.arrives(@thread)
    answer
  }

  fn upgrade_reader(
    self,
    lock: Int,
    gate: GateId,
    visit: Visit,
    can_wait: Bool,
    report: Report?,
  ) -> UpgradeAnswer? {
    Order.asks(@thread)
    answer = Gates.upgrade_reader(lock, gate, visit, can_wait, report)
    Order.arrives(@thread)
    answer
  }
}

with Gates = phasegate.new_locks(stripes: 2), Inside = Room {}, Order = Logbook {}

data Plan { deed: Deed, stays: Span, waits: Span? }

type Plans = List<Plan> where it.size <= 4

// Runs each list on a thread. A lost wake would leave one of them waiting forever. One more thread
// takes `pieces` of the trace meanwhile.
fn race(threads: [List<Plan>], is_traced: Bool, pieces: Int = 0) {
  gate = Gate.new(is_traced)
  gate.read(0).leave()  // One stripe starts out open.
  numbers = List.filled_by(threads.size + Int(pieces > 0), thread => thread)
  taken = simulate(only: [], () => cores.map(numbers, thread => {
    if thread == threads.size { return List.filled_by(pieces, _ => trace_of(gate)).flatten() }

    for plan in threads[thread] {
      with Gates = Spy { thread } {
        run(gate, thread, plan) catch why { expect why == :timed_out and plan.waits is not none }
      }
    }

    List<Event>()
  }))

  // The checker can't tell if whole reads are lost or repeated, so they're counted too.
  if gate.take_trace() is some(rest) {
    summary = fairness.check(taken.flatten() + rest)
    expect summary.writing_turns_ended == Inside.version_now()
    expect summary.admitted == 1 + Order.admitted_so_far()
  }

  // Nobody is still counted as inside or in line.
  expect gate.write(0s) succeeds
  expect gate.read_upgradable(0s) succeeds
  expect gate.read(0, 0s) succeeds
}

fn run(gate: Gate, thread: Int, plan: Plan) {
  timeout = plan.waits?.time else forever
  match plan.deed {
    :read => {
      _pass = gate.read(thread, timeout)
      Order.gets_to_read(thread, Inside.writers_gone())
      _ = stay(plan, readers: 1)
    }
    :write => {
      _pass = gate.write(timeout)
      Order.gets_right(thread)
      _ = stay(plan, writers: 1)
    }
    :upgrade => {
      reading = gate.read_upgradable(timeout)
      Order.gets_right(thread)
      seen = stay(plan, upgraders: 1)
      match reading.upgrade(timeout) {
        :upgraded(_writing) => {
          Order.upgrades()
          expect stay(plan, writers: 1) == seen + 1
        }
        :gave_up(_reading, why) => {
          expect stay(plan, upgraders: 1) == seen
          fail why
        }
      }
    }
    :write_then_read => {
      writing = gate.write(timeout)
      Order.gets_right(thread)
      written = stay(plan, writers: 1)
      _reading = writing.downgrade()
      expect stay(plan, readers: 1) == written
    }
    :give_up_right => {
      upgradable = gate.read_upgradable(timeout)
      Order.gets_right(thread)
      seen = stay(plan, upgraders: 1)
      _reading = upgradable.downgrade()
      expect stay(plan, readers: 1) == seen
    }
    :read_then_write => {
      var reading = gate.read(thread, timeout)
      Order.gets_to_read(thread, Inside.writers_gone())
      var seen = stay(plan, readers: 1)
      for _ in 0..2 {
        reading = match reading.upgrade(timeout) {
          :upgraded(writing) => {
            Order.gets_right(thread)
            seen += 1
            expect stay(plan, writers: 1) == seen
            writing.downgrade()
          }
          :gave_up(still_reading, why) => {
            expect why is :writer_ahead or (why is :timed_out and plan.waits is not none)
            still_reading
          }
        }

        expect stay(plan, readers: 1) == seen
      }
    }
  }
}

// Spends some time in the room, and returns the version at the end of it.
fn stay(plan: Plan, readers: Int = 0, upgraders: Int = 0, writers: Int = 0) -> Int {
  Inside.add(readers, upgraders, writers)
  if plan.stays is not :instant { _ = tasks.sleep(plan.stays.time) }
  version = Inside.version_now()
  Inside.add(-readers, -upgraders, -writers)
  version
}

test "threads on any errands keep the rules" (
  a: Plans,
  b: Plans,
  c: Plans,
  d: Plans,
  is_traced: Bool,
) {
  race([a, b, c, d], is_traced)
}

test "readers that open and use stripes race with a writer that closes them" {
  reader = Plan { deed: :read, stays: :instant, waits: none }
  writer = Plan { deed: each(:write, :upgrade), stays: :instant, waits: each(none, :instant) }
  race([[reader, reader, reader], [reader, reader, reader], [writer, writer]], each(false, true))
}

test "several threads close the stripes at once, while readers leave them and reopen them" {
  reader = Plan { deed: :read, stays: :instant, waits: none }
  writer = Plan { deed: :write, stays: :instant, waits: each(none, :instant) }
  upgrader = Plan { ..writer, deed: :upgrade }
  race(
    [[reader, reader, reader], [reader, writer, reader], [writer, reader], [upgrader, reader]],
    each(false, true),
  )
}

test "a trace that's taken during a race has each visit once" {
  reader = Plan { deed: :read, stays: :instant, waits: each(none, :instant) }
  writer = Plan { deed: each(:write, :upgrade), stays: :instant, waits: :instant }
  race([List.filled(4, reader), List.filled(4, reader), [writer]], is_traced: true, pieces: 3)
}

test "readers wait on their stripes while a line of writers takes turns" {
  reader = Plan { deed: :read, stays: each(:instant, :short), waits: none }
  writer = Plan { deed: each(:write, :upgrade, :write_then_read), stays: :short, waits: none }
  race(
    [List.filled(3, reader), List.filled(3, reader), [writer, writer], [writer, writer], [writer]],
    is_traced: false,
  )
}

test "a turn races with a timeout" {
  holder = Plan { deed: each(:read, :write), stays: :short, waits: none }
  impatient = Plan { deed: each(:read, :write, :upgrade), stays: :instant, waits: :short }
  race(
    [[holder, holder], [impatient, impatient], [Plan { ..holder, deed: :write }]],
    each(false, true),
  )
}

test "writers give up while their notices are on the way, and an upgrade waits for the readers" {
  reader = Plan { deed: :read, stays: each(:instant, :short), waits: each(none, :short) }
  impatient = Plan { deed: :write, stays: :instant, waits: :short }
  upgrader = Plan { deed: :upgrade, stays: :short, waits: each(none, :instant) }
  race(
    [[reader, reader], [reader, reader], [reader], [impatient, impatient], [impatient], [upgrader]],
    is_traced: false,
  )
}

test "a reader that's turned away finishes a round, while others close and open the stripes" {
  reader = Plan { deed: :read, stays: :instant, waits: :instant }
  writer = Plan { deed: :write, stays: :instant, waits: none }
  race([List.filled(4, reader), List.filled(4, reader), List.filled(3, writer)], each(false, true))
}

test "plain readers upgrade against each other, and against a writer or a holder" {
  reader = Plan { deed: :read, stays: :instant, waits: none }
  upgrader = Plan { deed: :read_then_write, stays: each(:instant, :short), waits: none }
  rival = Plan { ..upgrader, deed: each(:write, :upgrade, :give_up_right) }
  race([[reader, reader], [upgrader, upgrader], [upgrader], [rival, rival]], each(false, true))
}

test "a plain reader's upgrade times out just as its turn comes, or as it has to give way" {
  impatient = Plan { deed: :read_then_write, stays: :instant, waits: each(:instant, :short) }
  other = Plan { deed: each(:read, :upgrade), stays: :short, waits: none }
  writer = Plan { deed: :write, stays: :instant, waits: :short }
  race([[impatient, impatient], [other, other], [writer]], each(false, true))
}

test "a trace that's taken while plain readers upgrade has each visit once" {
  upgrader = Plan { deed: :read_then_write, stays: :instant, waits: each(none, :instant) }
  reader = Plan { ..upgrader, deed: :read }
  race([[reader, upgrader], [upgrader, reader], [reader, reader]], is_traced: true, pieces: 3)
}

test "once a waiting writer has kept a reader out, no later reader gets in ahead of it" {
  gate = Gate.new()
  for thread in 0..2 { gate.read(thread).leave() }
  _reading = gate.read(0)
  _ = simulate(only: [], () => cores.map([0, 1], thread => {
    if thread == 0 {
      expect gate.write(1s) fails :timed_out
    } else {
      gate.read(0, 0s).leave() catch :timed_out { expect gate.read(1, 0s) fails :timed_out }
    }

    true
  }))
}

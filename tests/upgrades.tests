// Plain readers that upgrade, at set times on a simulated clock.

import phasegate { Gate, Gates, ReadPass, ReadUpgrade }
import sim
import tasks
import phasegate/events { Action, Visit }
import phasegate/fairness { Summary }
import ./helpers { trace_of }

with Gates = phasegate.new_locks(stripes: 2)

// What a task does, with its times in milliseconds. It stays for 10 after the last thing it asks.
type Role =
  | reader(Int, Duration)
  | writer(Int, Duration)
  // A reader that enters at 0, and stays until this time.
  | lingerer(Int)
  // A reader that enters at 0, and tries each of these until it writes.
  | upgrader(List<Try>)
  // A writer that enters at 0, downgrades at this time, and then does the same.
  | downgrader(Int, List<Try>)
  // Asks for the right to upgrade at this time, and uses it or doesn't.
  | holder(Int, Try?)

data Try { at: Int, timeout: Duration = forever, canceled_at: Int? = none }

// Runs each role in a task, and returns what became of it. The trace has to be fair, and to count
// `writing_turns`.
fn play(roles: [Role], writing_turns: Int) -> List<Text> {
  sim.set_max_delay(0ms)
  gate = Gate.new(is_traced: each(false, true))
  for thread in 0..each(0, 1, 2) { gate.read(thread).leave() }  // This opens the stripes.
  start = Clock.monotonic()
  stories = tasks.map_index(roles.size, thread => {
    actor = Actor { thread, start }
    actor.play(gate, roles[thread]) catch why { actor.note(why.name) }
  })

  if gate.take_trace() is some(events) {
    expect fairness.check(events).writing_turns_ended == writing_turns
  }

  expect gate.write(0s) succeeds
  stories
}

data Actor { thread: Int, start: MonotonicTime }

fn Actor.play(self, gate: Gate, role: Role) -> Text fails phasegate.GaveUp {
  match role {
    :reader(at, timeout) => {
      @sleep_until(at)
      _pass = gate.read(@thread, timeout)
      @stay("reads")
    }
    :writer(at, timeout) => {
      @sleep_until(at)
      _pass = gate.write(timeout)
      @stay("writes")
    }
    :lingerer(until) => {
      _pass = gate.read(@thread)
      @sleep_until(until)
      @note("leaves")
    }
    :upgrader(tries) => @try_upgrades(gate.read(@thread), tries)
    :downgrader(at, tries) => {
      writing = gate.write()
      @sleep_until(at)
      @try_upgrades(writing.downgrade(), tries)
    }
    :holder(at, plan) => {
      @sleep_until(at)
      reading = gate.read_upgradable()
      next = plan else return @stay("holds")
      @sleep_until(next.at)
      match reading.upgrade(next.timeout) {
        :upgraded(_writing) => @stay("writes")
        :gave_up(_reading, why) => @stay(why.name)
      }
    }
  }
}

fn Actor.try_upgrades(self, take pass: ReadPass, tries: [Try]) -> Text {
  var story = "", reading = pass
  for next in tries {
    @sleep_until(next.at)
    match @upgrade(reading, next) {
      :upgraded(_writing) => return story + @stay("writes")
      :gave_up(still_reading, why) => {
        story.add("{@note(why.name)}, ")
        reading = still_reading
      }
    }
  }

  _ = tasks.sleep(10ms)
  story + @note("leaves")
}

fn Actor.upgrade(self, take reading: ReadPass, next: Try) -> ReadUpgrade {
  canceled_at = next.canceled_at else return reading.upgrade(next.timeout)
  var pass = some(reading)
  tasks.cancel_when(
    () => (pass.take() else panic("it's called once")).upgrade(next.timeout),
    () => @sleep_until(canceled_at),
  )
}

fn Actor.stay(self, what: Str) -> Text {
  began = @note(what)
  _ = tasks.sleep(10ms)
  began
}

fn Actor.stay_until(self, ms: Int, what: Str) -> Text {
  began = @note(what)
  @sleep_until(ms)
  began
}

fn Actor.note(self, what: Str) -> Text { "{what} at {(Clock.monotonic() - @start).ms()}" }

fn Actor.sleep_until(self, ms: Int) {
  _ = tasks.sleep(@start + Duration.from_ms(ms) - Clock.monotonic())
}

test "a reader that's alone upgrades at once" {
  roles: List<Role> = [
    :upgrader([Try { at: 5, timeout: each(0s, -1ms) }]),
    :reader(6, 0s),
    :writer(16, 0s),
  ]
  expect play(roles[..2], writing_turns: 1) == ["writes at 5", "timed_out at 6"]
  expect play(roles, writing_turns: 2) == ["writes at 5", "timed_out at 6", "writes at 16"]
}

test "an upgrade holds back new readers, and waits for those inside" {
  expect play([:upgrader([Try { at: 10 }]), :lingerer(30), :reader(20, forever)], writing_turns: 1)
    == ["writes at 30", "leaves at 30", "reads at 40"]
}

test "an upgrade that times out frees the readers behind it, stays inside, and can try again" {
  tries = [Try { at: 10, timeout: 15ms }, Try { at: 40 }]
  expect play([:upgrader(tries), :lingerer(30), :reader(20, forever), :writer(37, 0s)], 1)
    == ["timed_out at 25, writes at 40", "leaves at 30", "reads at 25", "timed_out at 37"]
}

test "an upgrade goes before a later writer, and the waiting readers come between them" {
  roles: List<Role> = [
    :upgrader([Try { at: 10 }]),
    :lingerer(30),
    :reader(20, forever),
    :writer(15, forever),
  ]
  expect play(roles, writing_turns: 2)
    == ["writes at 30", "leaves at 30", "reads at 40", "writes at 50"]
}

test "an upgrade that can't wait or is canceled hands back a read pass" {
  tries = [Try { at: 5, timeout: each(0s, -1ms) }, Try { at: 10, canceled_at: 20 }]
  expect play([:upgrader(tries), :lingerer(100), :reader(15, 0s), :reader(21, 0s)], 0) == [
    "timed_out at 5, canceled at 20, leaves at 30",
    "leaves at 100",
    "timed_out at 15",
    "reads at 21",
  ]
}

test "a pass that came from a downgrade can upgrade" {
  expect play([:downgrader(10, [Try { at: 15 }]), :reader(5, forever)], writing_turns: 2)
    == ["writes at 20", "reads at 10"]
}

test "of two readers that upgrade, the later gives up at once, and is still inside" {
  second = Try { at: 6, timeout: each(forever, 1s, 0s) }
  expect play([:upgrader([Try { at: 5 }]), :upgrader([second])], writing_turns: 1)
    == ["writes at 16", "writer_ahead at 6, leaves at 16"]
}

test "an upgrade doesn't pass a writer who's already waiting, or free the readers behind it" {
  expect play([:upgrader([Try { at: 10 }]), :writer(5, forever), :reader(6, forever)], 1)
    == ["writer_ahead at 10, leaves at 20", "writes at 20", "reads at 30"]
}

test "it can try again once that writer has given up" {
  expect play([:upgrader([Try { at: 10 }, Try { at: 16 }]), :writer(5, 10ms)], writing_turns: 1)
    == ["writer_ahead at 10, writes at 16", "timed_out at 15"]
}

test "an upgrade waits for those who have or await the right to upgrade, and not for later ones" {
  roles: List<Role> = [
    :upgrader([Try { at: 5 }]),
    :holder(1, none),
    :holder(2, none),
    :holder(6, none),
    :reader(7, forever),
  ]
  expect play(roles, writing_turns: 1)
    == ["writes at 21", "holds at 1", "holds at 11", "holds at 31", "reads at 31"]
}

test "it gives way to the holder's upgrade, whichever is asked for first" {
  expect play([:upgrader([Try { at: 10 }]), :holder(1, Try { at: 5 })], writing_turns: 1)
    == ["writer_ahead at 10, leaves at 20", "writes at 20"]

  // The reader that only waited for it gets in, and a later one waits for the holder.
  roles: List<Role> = [
    :upgrader([Try { at: 5 }]),
    :holder(1, Try { at: 10 }),
    :reader(6, 1s),
    :reader(11, 1s),
  ]
  expect play(roles, writing_turns: 1)
    == ["writer_ahead at 10, leaves at 20", "writes at 20", "reads at 10", "reads at 30"]
}

test "it doesn't give way to a holder's upgrade that can't wait" {
  expect play([:upgrader([Try { at: 5 }]), :holder(1, Try { at: 10, timeout: 0s })], 1)
    == ["writes at 20", "timed_out at 10"]
}

test "the writer behind an upgrade that gives up still waits for that reader" {
  tries = [Try { at: 5, timeout: 10ms }, Try { at: 25 }]
  expect play([:upgrader(tries), :lingerer(20), :writer(6, forever)], writing_turns: 1)
    == ["timed_out at 15, writer_ahead at 25, leaves at 35", "leaves at 20", "writes at 35"]
}

test "readers that keep upgrading can't starve a writer" {
  sim.set_max_delay(0ms)
  gate = Gate.new(is_traced: each(false, true))
  tasks.each_index(4, task => {
    _ = tasks.sleep(1ms * task)
    if task == 3 {
      expect gate.write(10ms) succeeds
      return
    }

    for _ in 0..20 {
      _outcome = gate.read(task).upgrade()
      _ = tasks.sleep(5ms)
    }
  })
}

test "a task that's past its deadline or canceled doesn't upgrade, even if it could at once" {
  gate = Gate.new()
  is_canceled = each(false, true)
  why = if is_canceled {
    tasks.cancel_when(() => upgrade_late(gate), () => _ = tasks.sleep(5ms))
  } else {
    tasks.limit_waits(5ms, () => upgrade_late(gate))
  }

  expect why
    == if is_canceled {
      "canceled while waiting at the gate"
    } else {
      "timed out waiting at the gate"
    }

  expect gate.write(0s) succeeds
}

fn upgrade_late(gate: Gate) -> Text {
  reading = gate.read(0)
  _ = tasks.sleep(10ms)
  :gave_up(_reading, why) = reading.upgrade() else panic("it upgraded too late")
  "{why}"
}

test "work that panics while its upgrade waits gives up the wait, and leaves" {
  sim.allow_panics(1)
  gate = Gate.new(is_traced: each(false, true))
  reading = gate.read(0)
  expect tasks.isolated(() => tasks.each_index(2, task => {
    _ = tasks.sleep(100ms * task)
    if task == 1 { panic("on purpose") }
    _ = gate.read(0).upgrade()
  })) fails tasks.StopReport { .. }

  expect gate.read(0, 0s) succeeds
  expect gate.write(0s) fails :timed_out
  reading.leave()
  expect gate.write(0s) succeeds
  if gate.take_trace() is some(events) { expect fairness.check(events) succeeds }
}

test "in a trace, a reader keeps its visit through its upgrades and downgrades" {
  gate = Gate.new(is_traced: true)
  other = gate.read(0)
  :gave_up(reading, _) = gate.read(0).upgrade(0s) else panic("it upgraded beside a reader")
  other.leave()
  :upgraded(writing) = reading.upgrade() else panic("it was alone")
  :upgraded(writing_again) = writing.downgrade().upgrade() else panic("it was alone")
  writing_again.leave()

  events = trace_of(gate)
  actions: List<Action> = [
    :asked(:read),
    :admitted,
    :asked_to_upgrade,
    :gave_up,
    :asked_to_upgrade,
    :admitted,
    :downgraded,
    :asked_to_upgrade,
    :admitted,
    :left,
  ]
  visit = Visit { stripe: 1, number: 0 }
  expect events.filter(event => event.visit == visit).map(event => event.action) == actions
  expect events.size == actions.size + 3
}

// Runs a reader beside a writer that asks at 5. Returns when the writer got in, and the trace.
fn beside_writer(reader: concurrent fn(Gate)) -> (Duration, List<events.Event>) {
  sim.set_max_delay(0ms)
  gate = Gate.new(is_traced: true)
  start = Clock.monotonic()
  (_, wrote_at) = tasks.all(
    () => reader(gate),
    () => {
      _ = tasks.sleep(5ms)
      _writing = gate.write()
      Clock.monotonic() - start
    },
  )

  (wrote_at, trace_of(gate))
}

test "an upgrade behind a writer says why it gave up, and is traced as asking and giving up" {
  with Gates = phasegate.new_locks(stripes: 4) {
    (wrote_at, trace) = beside_writer(gate => {
      reading = gate.read(0)
      _ = tasks.sleep(10ms)
      :gave_up(_still_reading, why) = reading.upgrade() else panic("it passed the writer")
      expect "{why}" == "another writer is waiting for this reader to leave the gate"
      _ = tasks.sleep(10ms)
    })

    expect wrote_at == 20ms
    expect trace.filter(event => event.visit == trace[0].visit).map(event => event.action)
      == [:asked(:read), :admitted, :asked_to_upgrade, :gave_up, :left]
    expect fairness.check(trace) == Summary { admitted: 2, gave_up: 1, writing_turns_ended: 1 }
  }
}

test "a task that's canceled or past its deadline says so, even with a writer ahead" {
  is_canceled = each(false, true)
  with Gates = phasegate.new_locks(stripes: 4) {
    (wrote_at, trace) = beside_writer(gate => {
      if is_canceled {
        expect tasks.cancel_when(() => upgrade_late(gate), () => _ = tasks.sleep(8ms))
          == "{phasegate.NotUpgraded.canceled}"
      } else {
        expect tasks.limit_waits(8ms, () => upgrade_late(gate))
          == "{phasegate.NotUpgraded.timed_out}"
      }
    })

    expect wrote_at == 8ms
    expect fairness.check(trace) == Summary { admitted: 2, gave_up: 0, writing_turns_ended: 1 }
  }
}

test "an upgrade that gave way to the holder's isn't brought back when that one times out" {
  sim.set_max_delay(0ms)
  with Gates = phasegate.new_locks(stripes: 4) {
    gate = Gate.new(is_traced: each(false, true))
    start = Clock.monotonic()
    stories = tasks.map_index(4, thread => {
      actor = Actor { thread, start }
      match thread {
        0 => {
          reading = gate.read(thread)
          actor.sleep_until(5)
          :gave_up(_reading, why) = reading.upgrade() else panic("the plain reader wrote")
          actor.stay_until(30, why.name)
        }
        1 => {
          actor.sleep_until(1)
          holding = gate.read_upgradable()
          actor.sleep_until(10)
          :gave_up(_holding, why) = holding.upgrade(5ms) else panic("the holder wrote")
          actor.stay_until(20, why.name)
        }
        else => actor.play(gate, :reader(if thread == 2 { 6 } else { 12 }, forever))
      }
    })

    expect stories == ["writer_ahead at 10", "timed_out at 15", "reads at 10", "reads at 15"]
    if gate.take_trace() is some(trace) {
      expect fairness.check(trace) == Summary { admitted: 4, gave_up: 2, writing_turns_ended: 0 }
    }
  }
}

// Plain readers that upgrade, at set times on a simulated clock.

import phasegate { Gate, Gates, ReadPass, ReadUpgrade }
import sim
import tasks
import phasegate/fairness

with Gates = phasegate.new_locks(stripes: 2)

// What a task does, with its times in milliseconds. It stays for 10 after the last thing it asks.
type Role =
  | reader(Int, Duration)
  | writer(Int, Duration)
  // A reader that enters at 0, and stays until this time.
  | lingerer(Int)
  // A reader that enters at 0, and tries each of these until it writes.
  | upgrader(List<Try>)
  // A writer that enters at 0, downgrades at this time, and then does the same.
  | downgrader(Int, List<Try>)

data Try { at: Int, timeout: Duration = forever, canceled_at: Int? = none }

// Runs each role in a task, and returns what became of it. The trace has to be fair, and to count
// `writing_turns`.
fn play(roles: [Role], writing_turns: Int) -> List<Text> {
  sim.set_max_delay(0ms)
  gate = Gate.new(is_traced: each(false, true))
  for thread in 0..each(0, 1, 2) { gate.read(thread).leave() }  // This opens the stripes.
  start = Clock.monotonic()
  stories = tasks.map_index(roles.size, thread => {
    actor = Actor { thread, start }
    actor.play(gate, roles[thread]) catch why { actor.note(why.name) }
  })

  if gate.take_trace() is some(events) {
    expect fairness.check(events).writing_turns_ended == writing_turns
  }

  expect gate.write(0s) succeeds
  stories
}

data Actor { thread: Int, start: MonotonicTime }

fn Actor.play(self, gate: Gate, role: Role) -> Text fails phasegate.GaveUp {
  match role {
    :reader(at, timeout) => {
      @sleep_until(at)
      _pass = gate.read(@thread, timeout)
      @stay("reads")
    }
    :writer(at, timeout) => {
      @sleep_until(at)
      _pass = gate.write(timeout)
      @stay("writes")
    }
    :lingerer(until) => {
      _pass = gate.read(@thread)
      @sleep_until(until)
      @note("leaves")
    }
    :upgrader(tries) => @try_upgrades(gate.read(@thread), tries)
    :downgrader(at, tries) => {
      writing = gate.write()
      @sleep_until(at)
      @try_upgrades(writing.downgrade(), tries)
    }
  }
}

fn Actor.try_upgrades(self, take pass: ReadPass, tries: [Try]) -> Text {
  var story = "", reading = pass
  for next in tries {
    @sleep_until(next.at)
    match @upgrade(reading, next) {
      :upgraded(_writing) => return story + @stay("writes")
      :gave_up(still_reading, why) => {
        story.add("{@note(why.name)}, ")
        reading = still_reading
      }
    }
  }

  _ = tasks.sleep(10ms)
  story + @note("leaves")
}

fn Actor.upgrade(self, take reading: ReadPass, next: Try) -> ReadUpgrade {
  canceled_at = next.canceled_at else return reading.upgrade(next.timeout)
  var pass = some(reading)
  tasks.cancel_when(
    () => (pass.take() else panic("it's called once")).upgrade(next.timeout),
    () => @sleep_until(canceled_at),
  )
}

fn Actor.stay(self, what: Str) -> Text {
  began = @note(what)
  _ = tasks.sleep(10ms)
  began
}

fn Actor.note(self, what: Str) -> Text { "{what} at {(Clock.monotonic() - @start).ms()}" }

fn Actor.sleep_until(self, ms: Int) {
  _ = tasks.sleep(@start + Duration.from_ms(ms) - Clock.monotonic())
}

test "a reader that's alone upgrades at once" {
  roles: List<Role> = [
    :upgrader([Try { at: 5, timeout: each(0s, -1ms) }]),
    :reader(6, 0s),
    :writer(16, 0s),
  ]
  expect play(roles[..2], writing_turns: 1) == ["writes at 5", "timed_out at 6"]
  expect play(roles, writing_turns: 2) == ["writes at 5", "timed_out at 6", "writes at 16"]
}

test "an upgrade holds back new readers, and waits for those inside" {
  expect play([:upgrader([Try { at: 10 }]), :lingerer(30), :reader(20, forever)], writing_turns: 1)
    == ["writes at 30", "leaves at 30", "reads at 40"]
}

test "an upgrade that times out frees the readers behind it, stays inside, and can try again" {
  tries = [Try { at: 10, timeout: 15ms }, Try { at: 40 }]
  expect play([:upgrader(tries), :lingerer(30), :reader(20, forever), :writer(37, 0s)], 1)
    == ["timed_out at 25, writes at 40", "leaves at 30", "reads at 25", "timed_out at 37"]
}

test "an upgrade goes before a later writer, and the waiting readers come between them" {
  roles: List<Role> = [
    :upgrader([Try { at: 10 }]),
    :lingerer(30),
    :reader(20, forever),
    :writer(15, forever),
  ]
  expect play(roles, writing_turns: 2)
    == ["writes at 30", "leaves at 30", "reads at 40", "writes at 50"]
}

test "an upgrade that can't wait or is canceled hands back a read pass" {
  tries = [Try { at: 5, timeout: each(0s, -1ms) }, Try { at: 10, canceled_at: 20 }]
  expect play([:upgrader(tries), :lingerer(100), :reader(15, 0s), :reader(21, 0s)], 0) == [
    "timed_out at 5, canceled at 20, leaves at 30",
    "leaves at 100",
    "timed_out at 15",
    "reads at 21",
  ]
}

test "a pass that came from a downgrade can upgrade" {
  expect play([:downgrader(10, [Try { at: 15 }]), :reader(5, forever)], writing_turns: 2)
    == ["writes at 20", "reads at 10"]
}

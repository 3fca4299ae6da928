// Threads that race for one gate, which the simulator interleaves at every lock.

import cores
import phasegate { Gate, Gates }
import tasks
import phasegate/fairness

// What the threads themselves see inside the gate. `version` counts the writes.
type Room { readers: Int = 0, upgraders: Int = 0, writers: Int = 0, version: Int = 0 }

locked port Inside = Room { add, version_now }

fn Room.add(edit self, readers: Int, upgraders: Int, writers: Int) {
  @readers += readers
  @upgraders += upgraders
  @writers += writers
  @version += max(writers, 0)
  expect @upgraders <= 1
  expect @writers == 0 or @readers + @upgraders + @writers == 1
}

fn Room.version_now(self) -> Int { @version }

with Gates = phasegate.new_locks(stripes: 2), Inside = Room {}

type Deed = read | write | upgrade | write_then_read | give_up_right

// A wait of 1 ms can end at the same moment as a stay of 1 ms.
table Span | time: Duration {
  instant  | 0s
  short    | 1ms
  long     | 3ms
}

data Errand { deed: Deed, stays: Span, waits: Span? }

type Errands = List<Errand> where it.size <= 4

// Runs each list on a thread. A lost wake would leave one of them waiting forever.
fn race(threads: [List<Errand>], is_traced: Bool) {
  gate = Gate.new(is_traced)
  gate.read(0).leave()  // One stripe starts out open.
  _ = simulate(only: [], () => cores.map(List.filled_by(threads.size, thread => thread), thread => {
    for errand in threads[thread] {
      run(gate, thread, errand) catch why { expect why == :timed_out and errand.waits is not none }
    }

    true
  }))

  if gate.take_trace() is some(events) {
    expect fairness.check(events).writing_turns_ended == Inside.version_now()
  }

  // Nobody is still counted as inside or in line.
  expect gate.write(0s) succeeds
  expect gate.read_upgradable(0s) succeeds
  expect gate.read(0, 0s) succeeds
}

fn run(gate: Gate, thread: Int, errand: Errand) {
  timeout = errand.waits?.time else forever
  match errand.deed {
    :read => {
      _pass = gate.read(thread, timeout)
      _ = stay(errand, readers: 1)
    }
    :write => {
      _pass = gate.write(timeout)
      _ = stay(errand, writers: 1)
    }
    :upgrade => {
      reading = gate.read_upgradable(timeout)
      seen = stay(errand, upgraders: 1)
      match reading.upgrade(timeout) {
        :upgraded(_writing) => expect stay(errand, writers: 1) == seen + 1
        :gave_up(_reading, why) => {
          expect stay(errand, upgraders: 1) == seen
          fail why
        }
      }
    }
    :write_then_read => {
      writing = gate.write(timeout)
      written = stay(errand, writers: 1)
      _reading = writing.downgrade()
      expect stay(errand, readers: 1) == written
    }
    :give_up_right => {
      upgradable = gate.read_upgradable(timeout)
      seen = stay(errand, upgraders: 1)
      _reading = upgradable.downgrade()
      expect stay(errand, readers: 1) == seen
    }
  }
}

// Spends some time in the room, and returns the version at the end of it.
fn stay(errand: Errand, readers: Int = 0, upgraders: Int = 0, writers: Int = 0) -> Int {
  Inside.add(readers, upgraders, writers)
  if errand.stays is not :instant { _ = tasks.sleep(errand.stays.time) }
  version = Inside.version_now()
  Inside.add(-readers, -upgraders, -writers)
  version
}

test "threads on any errands keep the rules" (
  a: Errands,
  b: Errands,
  c: Errands,
  d: Errands,
  is_traced: Bool,
) {
  race([a, b, c, d], is_traced)
}

test "readers that open and use stripes race with a writer that closes them" {
  reader = Errand { deed: :read, stays: :instant, waits: none }
  writer = Errand { deed: each(:write, :upgrade), stays: :instant, waits: each(none, :instant) }
  race([[reader, reader, reader], [reader, reader, reader], [writer, writer]], each(false, true))
}

test "several threads close the stripes at once, while readers leave them and reopen them" {
  reader = Errand { deed: :read, stays: :instant, waits: none }
  writer = Errand { deed: :write, stays: :instant, waits: each(none, :instant) }
  upgrader = Errand { ..writer, deed: :upgrade }
  race(
    [[reader, reader, reader], [reader, writer, reader], [writer, reader], [upgrader, reader]],
    each(false, true),
  )
}

test "a turn races with a timeout" {
  holder = Errand { deed: each(:read, :write), stays: :short, waits: none }
  impatient = Errand { deed: each(:read, :write, :upgrade), stays: :instant, waits: :short }
  race(
    [[holder, holder], [impatient, impatient], [Errand { ..holder, deed: :write }]],
    each(false, true),
  )
}

test "writers give up while their notices are on the way, and an upgrade waits for the readers" {
  reader = Errand { deed: :read, stays: each(:instant, :short), waits: each(none, :short) }
  impatient = Errand { deed: :write, stays: :instant, waits: :short }
  upgrader = Errand { deed: :upgrade, stays: :short, waits: each(none, :instant) }
  race(
    [[reader, reader], [reader, reader], [reader], [impatient, impatient], [impatient], [upgrader]],
    is_traced: false,
  )
}

test "a reader that's turned away finishes a round, while others close and open the stripes" {
  reader = Errand { deed: :read, stays: :instant, waits: :instant }
  writer = Errand { deed: :write, stays: :instant, waits: none }
  race([List.filled(4, reader), List.filled(4, reader), List.filled(3, writer)], each(false, true))
}

test "once a waiting writer has kept a reader out, no later reader gets in ahead of it" {
  gate = Gate.new()
  for thread in 0..2 { gate.read(thread).leave() }
  _reading = gate.read(0)
  _ = simulate(only: [], () => cores.map([0, 1], thread => {
    if thread == 0 {
      expect gate.write(1s) fails :timed_out
    } else {
      gate.read(0, 0s).leave() catch :timed_out { expect gate.read(1, 0s) fails :timed_out }
    }

    true
  }))
}

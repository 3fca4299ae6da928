// A reader-writer gate that alternates reading and writing turns: all the waiting readers together,
// and then one writer.
//
//     with phasegate.Gates = phasegate.new_locks() {
//       gate = phasegate.Gate.new()
//       cores.each(4, _ => {
//         _pass = gate.read(1s)  // The thread is inside until the pass is dropped.
//         …
//       })
//     }

pub module

part locks

import tasks { Notify }
import ./desk { Desk, Standing }
import ./line { Ticket }
import ./turns { Mode }

// Threads and tasks borrow a gate, and so do its passes.
pub unique type Gate { id: GateId } cleanup Gates.remove_desk(id)

// Why a waiter didn't get in. `timed_out` covers both its own timeout and its task's deadline.
pub type GaveUp = timed_out | canceled

GaveUp is Shown {
  fn text(self) -> Text {
    match self {
      :timed_out => "timed out waiting at the gate"
      :canceled => "canceled while waiting at the gate"
    }
  }
}

// Its owner is inside with no writer, until it's dropped.
pub unique type ReadPass { gate: read Gate, stay: Stay }

// Its owner is inside with no writer, and is the only one who may upgrade, until it's dropped.
pub unique type UpgradablePass { gate: read Gate, stay: Stay }

// Its owner is alone inside, until it's dropped.
pub unique type WritePass { gate: read Gate, stay: Stay }

// How an upgrade ended. One that gave up is still reading, and may try again.
pub type Upgrade = upgraded(WritePass) | gave_up(UpgradablePass, GaveUp)

// A place inside or in line. Its cleanup also runs if a panic or a limit stops its owner.
unique type Stay { gate: GateId, ticket: Ticket } cleanup Gates.leave(gate, ticket)

pub fn Gate.new() -> Gate uses Gates { Gate { id: Gates.add_desk() } }

// Enters as a reader, after at most one writer. With a `timeout` of 0s it doesn't wait at all.
//
// Careful: a second `read` by someone who's already inside waits behind any waiting writer, who in
// turn waits for the first to end.
pub fn Gate.read(self, timeout: Duration = forever) -> ReadPass fails GaveUp uses Gates, tasks {
  ReadPass { gate: self, stay: @enter(:read, timeout) }
}

// Enters as a reader that has the right to upgrade. Only one can, so this waits in the writers'
// line. Plain readers come and go beside it.
pub fn Gate.read_upgradable(self, timeout: Duration = forever) -> UpgradablePass fails GaveUp
    uses Gates, tasks {
  UpgradablePass { gate: self, stay: @enter(:upgradable, timeout) }
}

// Enters as the only one inside, after the writers that came earlier. With a `timeout` of 0s it
// doesn't wait at all.
pub fn Gate.write(self, timeout: Duration = forever) -> WritePass fails GaveUp uses Gates, tasks {
  WritePass { gate: self, stay: @enter(:write, timeout) }
}

// Holds back new readers, and becomes the writer once those inside have left. No other writer gets
// in first, so what was read under this pass is still true.
pub fn UpgradablePass.upgrade(take self, timeout: Duration = forever) -> Upgrade uses Gates, tasks {
  is_upgraded = tasks.may_wait()
    and @stay.gets_in(Gates.upgrade(@stay.gate, @stay.ticket, timeout > 0s), timeout)
  if not is_upgraded { return :gave_up(self, why_wait_ended()) }

  UpgradablePass { gate, stay } = take self
  :upgraded(WritePass { gate, stay })
}

// Gives the right to upgrade to the next in line, and stays inside as a plain reader.
pub fn UpgradablePass.downgrade(take self) -> ReadPass uses Gates {
  UpgradablePass { gate, stay } = take self
  Gates.downgrade(stay.gate)
  ReadPass { gate, stay }
}

// Ends the writing turn, and stays inside with the readers that were waiting. No other writer gets
// in between, so what was written is still there.
pub fn WritePass.downgrade(take self) -> ReadPass uses Gates {
  WritePass { gate, stay } = take self
  Gates.downgrade(stay.gate)
  ReadPass { gate, stay }
}

// Leaves now, and not at the end of the block.
pub fn UpgradablePass.leave(take self) uses Gates {}

// Leaves now, and not at the end of the block.
pub fn ReadPass.leave(take self) uses Gates {}

// Leaves now, and not at the end of the block.
pub fn WritePass.leave(take self) uses Gates {}

fn Gate.enter(self, mode: Mode, timeout: Duration) -> Stay fails GaveUp {
  if not tasks.may_wait() { fail why_wait_ended() }

  (ticket, standing) = Gates.arrive(@id, mode, timeout > 0s)
  stay = Stay { gate: @id, ticket }
  if not stay.gets_in(standing, timeout) {
    stay.cancel_cleanup()
    fail why_wait_ended()
  }

  stay
}

// Waits for a request to be granted. If this returns false, the request has been withdrawn.
fn Stay.gets_in(self, standing: Standing, timeout: Duration) -> Bool {
  match standing {
    :inside => true
    :turned_away => false
    // The desk decides a race between the turn and the timeout, so a turn is never thrown away.
    :waiting(bell) => bell.wait_until(timeout, () => not Gates.is_waiting(@gate, @ticket))
      or not Gates.give_up(@gate, @ticket)
  }
}

fn why_wait_ended() -> GaveUp {
  match tasks.cancel_reason() {
    none | some(:timed_out) => :timed_out
    some(:disconnected | :shutdown | :by_sibling) => :canceled
  }
}

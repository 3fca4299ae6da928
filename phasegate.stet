// A reader-writer gate that alternates reading and writing turns: all the waiting readers together,
// and then one writer.
//
//     with phasegate.Gates = phasegate.new_locks(stripes: 4) {
//       gate = phasegate.Gate.new()
//       cores.each(4, thread => {
//         _pass = gate.read(thread, 1s)  // The thread is inside until the pass is dropped.
//         …
//       })
//     }

pub module

part joint, locks, rounds

import tasks { Notify }
import ./desk { Desk, Errand, Report, Standing, UpgradeAnswer }
import ./events { Event, Mode, Visit }
import ./line { Ticket }
import ./outbox { Extent }
import ./recorder { Batch }
import ./route { Mention, Rank }
import ./stripe { Arrival, Notice, Reply, Stripe, Tally }

// Threads and tasks borrow a gate, and so do its passes.
pub unique type Gate { id: GateId, rank: Rank } cleanup remove_gate(id)

// Why a waiter didn't get in. `timed_out` covers both its own timeout and its task's deadline.
pub type GaveUp = timed_out | canceled

GaveUp is Shown {
  fn text(self) -> Text {
    match self {
      :timed_out => "timed out waiting at the gate"
      :canceled => "canceled while waiting at the gate"
    }
  }
}

// Its owner is inside with no writer, until it's dropped.
pub unique type ReadPass { stay: Stay }

// Its owner is inside with no writer, and is the only one who may upgrade, until it's dropped.
pub unique type UpgradablePass { turn: Turn }

// Its owner is alone inside, until it's dropped.
pub unique type WritePass { turn: Turn }

// How an upgrade ended. One that gave up is still reading, and may try again.
pub type Upgrade = upgraded(WritePass) | gave_up(UpgradablePass, GaveUp)

// How a plain reader's upgrade ended. One that gave up is still reading, and may try again.
pub type ReadUpgrade = upgraded(WritePass) | gave_up(ReadPass, NotUpgraded)

// Why a plain reader didn't get to write. The first two are as in `GaveUp`. With `writer_ahead`, a
// writer or another upgrade goes first, and is waiting for this reader to leave.
pub type NotUpgraded = timed_out | canceled | writer_ahead

NotUpgraded is Shown {
  fn text(self) -> Text {
    match self {
      :timed_out => "{GaveUp.timed_out}"
      :canceled => "{GaveUp.canceled}"
      :writer_ahead => "another writer is waiting for this reader to leave the gate"
    }
  }
}

// A reader's place, inside or waiting. Its cleanup also runs if a panic or a limit stops its owner.
//
// The borrow keeps the gate from being dropped before then. It has to be here, as one that's beside
// this in a pass would end at the pass's last use. A cleanup can't read it, so it has the slot too.
unique type Stay { gate: read Gate, slot: Slot, visit: Visit } cleanup leave(slot, visit)

// The same for a place in the writers' line, and the right to write that it leads to.
unique type Turn { gate: read Gate, id: GateId, ticket: Ticket } cleanup release(id, ticket)

// A plain reader's upgrade that's under way. If its owner is stopped, this makes it a plain reader
// again, so that its `Stay` can leave.
unique type Attempt { id: GateId, ticket: Ticket } cleanup go_back_to_reading(id, ticket)

// A traced gate records everything that happens at it, and its memory grows until `take_trace` is
// called.
pub fn Gate.new(is_traced: Bool = false) -> Gate uses Gates {
  check_locks()
  (id, rank) = Gates.add_desk(desk_lock, is_traced)
  Gate { id, rank }
}

// Returns the events since the last call, for phasegate/fairness to check, or none if the gate
// isn't traced. It can be called while the gate is in use. A call that's stopped before it returns
// takes nothing, and calls that overlap each get different events.
//
// The events are in the order that they happened, except that those of a stripe come in a batch, at
// some point before the next writer's request.
pub fn Gate.take_trace(self) -> List<Event>? uses Gates {
  if not @id.is_traced { return none }

  end = closing_stripes_if_needed(@id, report => Gates.cut_trace(desk_lock, @id, report))
  loop {
    Extent { first, event_count } = Gates.measure_trace(desk_lock, @id, end)
    var trace = recorder.list_with_room(event_count)

    // The batches come one at a time, so that only the events need memory.
    for number in first..end {
      if Gates.peek_trace(desk_lock, @id, number) is some(batch) { batch.spell_out(edit trace) }
    }

    // A stop after the removal would lose the events, so nothing is left to do by then.
    if first >= end or Gates.remove_trace(desk_lock, @id, first, end - first) { return trace }
  }
}

// Enters as a reader, after at most one writer. With a `timeout` of 0s it doesn't wait at all.
//
// `thread` picks a stripe. Any number works, but threads that pass different ones don't contend, so
// pass the number that `cores.each` gave this thread.
//
// Careful: a second `read` by someone who's already inside waits behind any waiting writer, who in
// turn waits for the first to end.
pub inline fn Gate.read(self, thread: Int, timeout: Duration = forever) -> ReadPass fails GaveUp
    uses Gates, tasks {
  if not tasks.may_wait() { fail why_wait_ended() }

  count = @id.stripe_count
  stripe = 1 + if 0 <= thread < count { thread } else { thread.floor_mod(count) }
  loop {
    stay = match Gates.enter_stripe(lock_of(stripe), @id.slot, @id.is_traced, timeout > 0s) {
      :arrived(:inside(number)) => Stay {
        gate: self,
        slot: @id.slot,
        visit: Visit { stripe, number },
      }
      :arrived(:waiting(number)) => @wait_on_stripe(Visit { stripe, number }, timeout)
      :arrived(:sent_to_desk) => @enter_by_desk(stripe, timeout)
      :unready(unready) => {
        prepare_stripe(@id, stripe, unready.seats_wanted)
        if not unready.is_new { continue }
        @enter_by_desk(stripe, timeout)  // A stripe's first reader always does.
      }
    }

    return ReadPass { stay }
  }
}

// Enters as a reader that has the right to upgrade. Only one can, so this waits in the writers'
// line. Plain readers come and go beside it.
pub fn Gate.read_upgradable(self, timeout: Duration = forever) -> UpgradablePass fails GaveUp
    uses Gates, tasks {
  UpgradablePass { turn: @enter_in_line(:upgradable, timeout) }
}

// Enters as the only one inside, after the writers that came earlier. With a `timeout` of 0s it
// doesn't wait at all.
pub fn Gate.write(self, timeout: Duration = forever) -> WritePass fails GaveUp uses Gates, tasks {
  WritePass { turn: @enter_in_line(:write, timeout) }
}

// Holds back new readers, and becomes the writer once those inside have left. No other writer gets
// in first, so what was read under this pass is still true.
pub fn UpgradablePass.upgrade(take self, timeout: Duration = forever) -> Upgrade uses Gates, tasks {
  if not tasks.may_wait() { return :gave_up(self, why_wait_ended()) }

  (standing, errand) = closing_stripes_if_needed(
    @turn.id,
    report => Gates.upgrade(desk_lock, @turn.id, @turn.ticket, timeout > 0s, report),
  )
  run_errand(@turn.id, errand)
  if not gets_in(@turn.id, @turn.ticket, standing, timeout) {
    return :gave_up(self, why_wait_ended())
  }

  :upgraded(WritePass { turn: take @turn })
}

// Holds back new readers, and becomes the writer once the others inside have left. It stays inside
// throughout, so what was read under this pass is still true.
//
// Careful: this can give up as `:writer_ahead` even with no timeout. That writer can't go on until
// this reader has left, so don't just ask again. Leave, ask to write, and read afresh.
pub fn ReadPass.upgrade(take self, timeout: Duration = forever) -> ReadUpgrade uses Gates, tasks {
  if not tasks.may_wait() { return :gave_up(self, why_upgrade_ended()) }

  gate = @stay.gate
  answer = closing_stripes_if_needed(
    gate.id,
    report => Gates.upgrade_reader(desk_lock, gate.id, @stay.visit, timeout > 0s, report),
  )
  :took_place(ticket, standing, errand) = answer else return :gave_up(self, :writer_ahead)

  stay = (take @stay).move_to_desk(ticket)
  attempt = Attempt { id: gate.id, ticket }
  run_errand(gate.id, errand)
  is_answered = gets_in(gate.id, ticket, standing, timeout)
  is_writing = is_answered and Gates.is_held_by(desk_lock, gate.id, ticket)
  attempt.cancel_cleanup()
  if not is_writing {
    return :gave_up(
      ReadPass { stay },
      if is_answered { :writer_ahead } else { why_upgrade_ended() },
    )
  }

  turn = Turn { gate: stay.gate, id: gate.id, ticket }
  stay.cancel_cleanup()
  :upgraded(WritePass { turn })
}

// Gives the right to upgrade to the next in line, and stays inside as a plain reader.
pub fn UpgradablePass.downgrade(take self) -> ReadPass uses Gates {
  ReadPass { stay: (take @turn).downgrade() }
}

// Ends the writing turn, and stays inside with the readers that were waiting. No other writer gets
// in between, so what was written is still there.
pub fn WritePass.downgrade(take self) -> ReadPass uses Gates {
  ReadPass { stay: (take @turn).downgrade() }
}

// Leaves now, and not at the end of the block.
pub fn UpgradablePass.leave(take self) uses Gates {}

// Leaves now, and not at the end of the block.
pub fn ReadPass.leave(take self) uses Gates {}

// Leaves now, and not at the end of the block.
pub fn WritePass.leave(take self) uses Gates {}

fn Gate.wait_on_stripe(self, visit: Visit, timeout: Duration) -> Stay fails GaveUp {
  stay = Stay { gate: self, slot: @id.slot, visit }
  lock = lock_of(visit.stripe)
  if @id.bell.wait_until(timeout, () => not Gates.is_waiting_on_stripe(lock, @id, visit.number)) {
    return stay
  }

  finish_round(@id)
  if not Gates.give_up_on_stripe(lock, @id, visit.number) { return stay }
  stay.cancel_cleanup()
  fail why_wait_ended()
}

// A reader's way in when its stripe can't take it. If no writer is in the way, it opens the stripe.
fn Gate.enter_by_desk(self, stripe: Int, timeout: Duration) -> Stay fails GaveUp {
  (ticket, standing, opening) = Gates.arrive_to_read(desk_lock, @id, timeout > 0s)
  stay = Stay { gate: self, slot: @id.slot, visit: Visit.at_desk(ticket) }
  if not gets_in(@id, ticket, standing, timeout) {
    stay.cancel_cleanup()
    finish_round(@id)
    fail why_wait_ended()
  }

  if opening is some(notice) { show(@id, stripe, notice) }
  stay
}

fn Gate.enter_in_line(self, mode: Mode, timeout: Duration) -> Turn fails GaveUp {
  if not tasks.may_wait() { fail why_wait_ended() }

  (ticket, standing, errand) = closing_stripes_if_needed(
    @id,
    report => Gates.arrive(desk_lock, @id, mode, timeout > 0s, report),
  )
  turn = Turn { gate: self, id: @id, ticket }
  run_errand(@id, errand)
  if not gets_in(@id, ticket, standing, timeout) { fail why_wait_ended() }
  turn
}

fn Turn.downgrade(take self) -> Stay {
  errand = Gates.downgrade(desk_lock, @id, @ticket)
  stay = Stay { gate: @gate, slot: @id.slot, visit: Visit.at_desk(@ticket) }
  @cancel_cleanup()
  run_errand(stay.gate.id, errand)
  stay
}

fn Stay.move_to_desk(take self, ticket: Ticket) -> Stay {
  moved = Stay { gate: @gate, slot: @slot, visit: Visit.at_desk(ticket) }
  @cancel_cleanup()
  moved
}

// Waits for a request to be granted. If this returns false, the request has been withdrawn.
fn gets_in(gate: GateId, ticket: Ticket, standing: Standing, timeout: Duration) -> Bool {
  match standing {
    :inside => true
    :turned_away => false
    // The desk decides a race between the turn and the timeout, so a turn is never thrown away.
    :waiting(bell) => bell.wait_until(timeout, () => not Gates.is_waiting(desk_lock, gate, ticket))
      or not give_up(gate, ticket)
  }
}

// Returns false if it's too late, as the waiter has been let in.
fn give_up(gate: GateId, ticket: Ticket) -> Bool {
  errand = Gates.give_up(desk_lock, gate, ticket) else return false
  run_errand(gate, errand)
  true
}

fn why_wait_ended() -> GaveUp {
  match tasks.cancel_reason() {
    none | some(:timed_out) => :timed_out
    some(:disconnected | :shutdown | :by_sibling) => :canceled
  }
}

fn why_upgrade_ended() -> NotUpgraded {
  match why_wait_ended() {
    :timed_out => :timed_out
    :canceled => :canceled
  }
}

// A gate's front desk, which applies the turns and wakes those whom they let in.

import tasks { Notify }
import ./bells { Bells }
import ./events { Action, Mode, Visit }
import ./line { Ticket }
import ./recorder { Entry, Recorder }
import ./stripe { Handover, Round }
import ./turns { Turns }

// How a request stands. A waiter gets the bell to wait for.
internal type Standing = inside | waiting(Notify) | turned_away

// While they're `closing`, some may still be open, and others have readers that the desk hasn't
// taken over yet.
type Stripes = closed | open | closing

internal type Desk {
  turns: Turns = Turns.new(),
  bells: Bells = Bells.new(),
  recorder: Recorder,
  stripes: Stripes = :closed,
  round: Round = 0,
  // No stripe opens while anyone is closing them, so a writer only has to go around once.
  closers: Size = 0,
  // Readers from the stripes that left while those were closing, and so may not be counted yet.
  left_early: List<Visit> = [],
}
  // While there may be readers that the turns haven't counted, no writer is inside or waiting.
  claim if @stripes is not :closed { @turns.is_free_to_read() }
  // A closing that has begun has someone to end it.
  claim if @stripes is :closing { @closers > 0 }

internal fn Desk.new(is_traced: Bool) -> Desk { Desk { recorder: Recorder.new(is_traced) } }

// Returns the round in which a stripe may be opened, or none if a writer is in the way.
internal fn Desk.allow_stripes(edit self) -> Round? {
  claim if result is some(round) { @stripes is :open and round == @round }

  if @closers > 0 or not @turns.is_free_to_read() { return none }
  if @stripes is :closed { @round += 1 }
  @stripes = :open
  @round
}

// The caller has to close every stripe for the round that this returns, and call `end_closing`.
internal fn Desk.begin_closing(edit self) -> Round {
  @closers += 1
  if @stripes is :open { @stripes = :closing }
  @round
}

// Takes over the readers of the stripes, unless another closer was quicker. Their events are
// recorded late, but no writer came or went in the meantime, so they could have happened in this
// order.
internal fn Desk.end_closing(edit self, take handover: Handover) {
  @closers -= 1
  if @stripes is not :closing { return }

  @stripes = :closed
  @turns.add_readers(handover.readers)
  @recorder.append(take handover.entries)
  while @left_early.pop() is some(visit) { @leave(visit) }
}

// Returns none if the stripes have to be closed first.
internal fn Desk.take_trace(edit self) -> List<Entry>? {
  if @stripes is :closed { @recorder.take_entries() } else { none }
}

// Returns none if it's a writer, and the stripes have to be closed first.
internal fn Desk.arrive(edit self, mode: Mode, can_wait: Bool) -> (Ticket, Standing)? {
  if mode is :write and @stripes is not :closed { return none }

  ticket = @turns.arrive(mode)
  @announce(Visit.at_desk(ticket), :asked(mode))
  (ticket, @standing(ticket, mode, can_wait))
}

// Returns none if the stripes have to be closed first.
internal fn Desk.upgrade(edit self, ticket: Ticket, can_wait: Bool) -> Standing? {
  if @stripes is not :closed { return none }

  @turns.upgrade()
  @announce(Visit.at_desk(ticket), :asked_to_upgrade)
  @standing(ticket, :write, can_wait)
}

internal fn Desk.downgrade(edit self, ticket: Ticket) {
  @turns.downgrade()
  @announce(Visit.at_desk(ticket), :downgraded)
}

internal fn Desk.is_waiting(self, ticket: Ticket) -> Bool { @bells.has(ticket) }

// Call this after a departure, a downgrade or a withdrawal, and ring the bell with no lock held.
internal fn Desk.take_due_bell(edit self) -> Notify? { @bells.take_due() }

// Returns false if it's too late, as the waiter has been let in.
internal fn Desk.give_up(edit self, ticket: Ticket) -> Bool {
  if not @turns.withdraw(ticket) { return false }
  @bells.remove(ticket)
  @announce(Visit.at_desk(ticket), :gave_up)
  true
}

// Ends a plain reader's visit. It may still be waiting, if its task was stopped.
internal fn Desk.leave(edit self, visit: Visit) {
  if @stripes is :closing and not visit.is_at_desk() { return @left_early.push(visit) }
  if visit.is_at_desk() and @is_waiting(visit.number) and @give_up(visit.number) { return }

  @turns.leave_reading()
  @announce(visit, :left)
}

// Gives up a place in the writers' line, and the right to write. It's safe to repeat.
internal fn Desk.release(edit self, ticket: Ticket) {
  if @is_waiting(ticket) { _ = @give_up(ticket) }
  if not @turns.is_held_by(ticket) { return }

  @turns.release()
  @announce(Visit.at_desk(ticket), :left)
}

// Answers the request that was just made. One that can't wait is withdrawn before the lock is let
// go, so nobody ever stands behind it.
fn Desk.standing(edit self, ticket: Ticket, mode: Mode, can_wait: Bool) -> Standing {
  if @turns.admitted.has(ticket) { return :inside }
  if not can_wait and @give_up(ticket) { return :turned_away }
  :waiting(@bells.add(ticket, mode))
}

// Records the latest change, and whom it let in.
fn Desk.announce(edit self, visit: Visit, action: Action) {
  @recorder.record(visit, action)
  for ticket in @turns.admitted {
    @recorder.record(Visit.at_desk(ticket), :admitted)
    @bells.admit(ticket)
  }
}

// A gate's front desk, which applies the turns and tells those whom they let in.

import tasks { Notify }
import ./bells { Bells }
import ./board { Board }
import ./events { Action, Mode, Visit }
import ./line { Ticket }
import ./recorder { Entry, Recorder }
import ./stripe { Notice, Tally }
import ./turns { Turns }

// How a request stands. A waiter gets the bell to wait for.
internal type Standing = inside | waiting(Notify) | turned_away

// What a step leaves for its caller to do with no lock held: to carry a notice round the stripes,
// and to ring a bell.
internal data Errand { notice: Notice?, bell: Notify? }

// What someone found by carrying the notice with this serial round the stripes.
internal data Report { serial: Int, tally: Tally }

internal type Desk {
  turns: Turns = Turns.new(),
  bells: Bells = Bells.new(),
  board: Board = Board.new(),
  recorder: Recorder,
  // Readers from the stripes that left while those were closing, whose entries may be still to
  // come.
  left_early: List<Visit> = [],
}

internal fn Desk.new(is_traced: Bool) -> Desk { Desk { recorder: Recorder.new(is_traced) } }

// The notice is for the reader's own stripe, if that may open.
internal fn Desk.arrive_to_read(edit self, can_wait: Bool) -> (Ticket, Standing, Notice?) {
  ticket = @turns.arrive(:read)
  @announce(Visit.at_desk(ticket), :asked(:read))
  standing = @standing(ticket, :read, can_wait)
  is_open = @board.open(edit @turns)
  (ticket, standing, if is_open { @board.notice } else { none })
}

// Joins the writers' line. Returns none if the stripes have to be closed first.
internal fn Desk.arrive(edit self, mode: Mode, can_wait: Bool) -> (Ticket, Standing, Errand)? {
  if mode is :write and @needs_closing(can_wait) { return none }

  ticket = @turns.arrive(mode)
  @announce(Visit.at_desk(ticket), :asked(mode))
  standing = @standing(ticket, mode, can_wait)
  (ticket, standing, @errand(has_new_writer: mode is :write and standing is not :turned_away))
}

// Returns none if the stripes have to be closed first.
internal fn Desk.upgrade(edit self, ticket: Ticket, can_wait: Bool) -> (Standing, Errand)? {
  if @needs_closing(can_wait) { return none }

  @turns.upgrade()
  @announce(Visit.at_desk(ticket), :asked_to_upgrade)
  standing = @standing(ticket, :write, can_wait)
  (standing, @errand(has_new_writer: standing is not :turned_away))
}

internal fn Desk.downgrade(edit self, ticket: Ticket) -> Errand {
  @turns.downgrade()
  @announce(Visit.at_desk(ticket), :downgraded)
  @errand()
}

internal fn Desk.is_waiting(self, ticket: Ticket) -> Bool { @bells.has(ticket) }

// Returns none if it's too late, as the waiter has been let in.
internal fn Desk.give_up(edit self, ticket: Ticket) -> Errand? {
  if @withdraw(ticket) { @errand() } else { none }
}

// Ends a plain reader's visit, and returns a bell to ring. The reader may still be waiting, if its
// task was stopped.
internal fn Desk.leave(edit self, visit: Visit) -> Notify? {
  if not visit.is_at_desk() {
    is_closing = @board.notice.door is :closed and not @board.is_counted()
    if is_closing { @left_early.push(visit) } else { @recorder.record(visit, :left) }
    @board.leave()
    @dismiss_stand_ins()
  } else if not (@is_waiting(visit.number) and @withdraw(visit.number)) {
    @turns.leave_reading()
    @announce(visit, :left)
  }

  @bells.take_due()
}

// Gives up a place in the writers' line, and the right to write. It's safe to repeat.
internal fn Desk.release(edit self, ticket: Ticket) -> Errand {
  if @is_waiting(ticket) { _ = @withdraw(ticket) }
  if @turns.is_held_by(ticket) {
    @turns.release()
    @announce(Visit.at_desk(ticket), :left)
  }

  @errand()
}

// Returns the notice, unless every stripe is known to have let in whom it should, and nobody else.
internal fn Desk.unfinished_notice(self) -> Notice? {
  if @board.is_counted() { none } else { @board.notice }
}

// Takes over the readers of the stripes, and returns a bell to ring. Their events are recorded
// late, but no writer came or went in the meantime, so they could have happened in this order.
internal fn Desk.count(edit self, take report: Report) -> Notify? {
  if not @board.count(report.serial, report.tally) { return none }

  @recorder.append(take report.tally.entries)
  while @left_early.pop() is some(visit) { @recorder.record(visit, :left) }
  @dismiss_stand_ins()
  @bells.take_due()
}

// The caller has to carry the notice round, and call `end_closing`.
internal fn Desk.begin_closing(edit self) -> Notice {
  @board.begin_closing()
  @board.notice
}

// A closer seldom finds anyone waiting, so this rings under the lock.
internal fn Desk.end_closing(edit self, take report: Report) {
  @board.end_closing()
  if @count(report) is some(bell) { bell.wake_all() }
}

// Returns none if the stripes have to be closed first.
internal fn Desk.take_trace(edit self) -> List<Entry>? {
  if @board.is_counted() { @recorder.take_entries() } else { none }
}

// A writer usually arrives first, and then has the readers counted. But one that can't wait needs
// its answer at once, and a trace needs the readers' events before the writer's. So the readers of
// a traced gate always wait at the desk.
fn Desk.needs_closing(self, can_wait: Bool) -> Bool {
  (@recorder.is_on or not can_wait) and not @board.is_counted()
}

// Answers the request that was just made. One that can't wait is withdrawn before the lock is let
// go, so nobody ever stands behind it.
fn Desk.standing(edit self, ticket: Ticket, mode: Mode, can_wait: Bool) -> Standing {
  if @turns.admitted.has(ticket) { return :inside }
  if not can_wait and @withdraw(ticket) { return :turned_away }
  :waiting(@bells.add(ticket, mode))
}

fn Desk.withdraw(edit self, ticket: Ticket) -> Bool {
  if not @turns.withdraw(ticket) { return false }
  @bells.remove(ticket)
  @announce(Visit.at_desk(ticket), :gave_up)
  true
}

fn Desk.dismiss_stand_ins(edit self) {
  for _ in 0..@board.take_finished_stand_ins() {
    @turns.leave_reading()
    @tell_admitted()
  }
}

// Records the latest change, and whom it let in.
fn Desk.announce(edit self, visit: Visit, action: Action) {
  @recorder.record(visit, action)
  @tell_admitted()
}

fn Desk.tell_admitted(edit self) {
  for ticket in @turns.admitted {
    @recorder.record(Visit.at_desk(ticket), :admitted)
    @bells.admit(ticket)
    @board.admit(ticket)
  }
}

fn Desk.errand(edit self, has_new_writer: Bool = false) -> Errand {
  is_new = @board.update(edit @turns, has_new_writer)
  Errand { notice: if is_new { @board.notice } else { none }, bell: @bells.take_due() }
}

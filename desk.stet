// A gate's front desk, which applies the turns and tells those whom they let in.

import tasks { Notify }
import ./bells { Bells }
import ./board { Board }
import ./events { Action, Mode, Visit }
import ./journal { Headcount, Journal, Source }
import ./line { Ticket }
import ./recorder { Batch }
import ./stripe { Notice, Tally }
import ./turns { Turns }

// How a request stands. A waiter gets the bell to wait for.
internal type Standing = inside | waiting(Notify) | turned_away

// What a step leaves for its caller to do with no lock held: to carry a notice round the stripes,
// and to ring a bell.
internal data Errand { notice: Notice?, bell: Notify? }

// The answer to a plain reader that asks to upgrade. One that took a place in line has that ticket
// from then on, even if it ends up still reading.
internal type UpgradeAnswer = took_place(Ticket, Standing, Errand) | writer_ahead

// What someone found by carrying the notice with this serial round the stripes.
internal data Report { serial: Int, tally: Tally }

internal type Desk {
  internal readonly turns: Turns = Turns.new(),
  bells: Bells = Bells.new(),
  internal readonly board: Board = Board.new(),
  internal readonly journal: Journal,
}
  // The stand-ins keep writers out, and the bells are those of the turns' waiters.
  claim every pub method { @is_valid() }
  // No writer is inside while the stripes may hide readers.
  claim every pub method {
    if @turns.holder is :writing(_) { @board.is_counted() and @board.notice.door is not :open }
  }
  // A writer's turn ends only by its own step.
  claim every pub method except [release, downgrade] { not @turns.has_ended_turn_since(old @turns) }
  // Groups come and go without touching the count of the desk's own readers, or anyone's place.
  claim every pub method except [
    arrive_to_read,
    arrive,
    upgrade,
    upgrade_reader,
    downgrade,
    give_up,
    leave,
    release,
  ] { @readers() == (old self).readers() }
  claim every pub method except [upgrade, downgrade, give_up, release] {
    @turns.keeps_places(old @turns, gone: none)
  }
  // Each step posts at most one notice, and only a tally or a reader that leaves or upgrades can
  // end a stand-in.
  claim every pub method { @board.is_next_after(old @board) }
  claim every pub method except [upgrade_reader, leave, count, end_closing] {
    @board.has_same_count_as(old @board)
  }

internal fn Desk.new(is_traced: Bool) -> Desk {
  claim result.is_valid()

  Desk { journal: Journal.new(is_traced) }
}

// The notice is for the reader's own stripe, if that may open.
internal fn Desk.arrive_to_read(edit self, can_wait: Bool) -> (Ticket, Standing, Notice?) {
  proved require @is_valid()
  claim @readers() == (old self).readers() + Int(result.1 is not :turned_away)
  claim (result.1 is :inside) == (old @turns).is_free_to_read()
  claim (result.1 is :waiting(_)) == @is_waiting(result.0)

  @journal.make_room(@headcount())
  ticket = @turns.arrive(:read)
  @announce(Visit.at_desk(ticket), :asked(:read))
  standing = @standing(ticket, :read, can_wait)
  is_open = @board.open(edit @turns)
  (ticket, standing, if is_open { @board.notice } else { none })
}

// Makes room in the trace for a stripe to hand over `count` more readers.
internal fn Desk.book_seats(edit self, count: Size) {
  proved require @is_valid()

  @journal.book_seats(count, @headcount())
}

// Joins the writers' line. Returns none if the stripes have to be closed first.
internal fn Desk.arrive(edit self, mode: Mode, can_wait: Bool) -> (Ticket, Standing, Errand)? {
  proved require @is_valid()
  claim if mode is not :read { @readers() == (old self).readers() }
  claim if mode is not :read and result is some((ticket, standing, _)) {
    @has_answered(ticket, mode, standing)
  }

  if mode is :write and @needs_closing(can_wait) { return none }

  @journal.make_room(@headcount())
  ticket = @turns.arrive(mode)
  @announce(Visit.at_desk(ticket), :asked(mode))
  standing = @standing(ticket, mode, can_wait)
  (ticket, standing, @errand(has_new_writer: mode is :write and standing is not :turned_away))
}

// Returns none if the stripes have to be closed first.
internal fn Desk.upgrade(edit self, ticket: Ticket, can_wait: Bool) -> (Standing, Errand)? {
  require @turns.is_held_by(ticket)
  proved require @is_valid()
  spec displaced = if can_wait and result is not none { old @turns.upgrading_reader } else { none }
  claim if result is some((standing, _)) { @has_answered(ticket, :write, standing) }
  claim @readers() == (old self).readers() + Int(displaced is not none)
  claim @turns.keeps_places(old @turns, gone: displaced)
  claim if displaced is not none { @turns.holder is not :writing(_) }

  if @needs_closing(can_wait) { return none }

  @journal.make_room(@headcount())

  // An upgrading reader asked later, so it has to give way, though not to one who can't wait.
  if @turns.upgrading_reader is some(rival) {
    if not can_wait {
      @journal.record_refused_upgrade(Visit.at_desk(ticket))
      return (:turned_away, @errand())
    }

    @bells.admit(rival)  // It wakes, and finds that it isn't writing.
    @withdraw(rival)
  }

  @turns.upgrade()
  @announce(Visit.at_desk(ticket), :asked_to_upgrade)
  standing = @standing(ticket, :write, can_wait)
  (standing, @errand(has_new_writer: standing is not :turned_away))
}

// Moves a plain reader that's inside to the writers' line. Returns none if the stripes have to be
// closed first, which also makes sure that its own has handed it over.
internal fn Desk.upgrade_reader(edit self, visit: Visit, can_wait: Bool) -> UpgradeAnswer? {
  require not visit.is_at_desk() or @turns.readers_inside > @board.stand_ins
  proved require @is_valid()
  claim (result is some(:writer_ahead)) == not (old @turns).is_free_to_read()
  claim if (old @board).is_counted() { result is not none }
  claim if result is some(:took_place(ticket, standing, _)) {
    @has_answered(ticket, :write, standing)
      and (standing is :turned_away or @turns.is_upgrading_or_writing(ticket))
      and (standing is not :turned_away or (not can_wait and @turns.holder is not :writing(_)))
      and @readers() + Int(standing is not :turned_away)
        == (old self).readers() + Int(not visit.is_at_desk())
      and (old @board).is_counted()
      and @board.has_seen_off(visit, old @board)
  } else {
    identical(@turns, old @turns) and identical(@board, old @board)
  }

  @journal.make_room(@headcount())
  if not @turns.is_free_to_read() {
    @journal.record_refused_upgrade(visit)
    return :writer_ahead
  }

  if not @board.is_counted() { return none }

  if not visit.is_at_desk() {
    @turns.add_readers(1)
    @board.leave()
    @dismiss_stand_ins()
  }

  ticket = @turns.upgrade_reader()
  @journal.pass_on_name(visit, ticket)
  @announce(Visit.at_desk(ticket), :asked_to_upgrade)
  standing = @standing(ticket, :write, can_wait)
  :took_place(ticket, standing, @errand(has_new_writer: standing is not :turned_away))
}

internal fn Desk.downgrade(edit self, ticket: Ticket) -> Errand {
  require @turns.is_held_by(ticket) and not @is_waiting(ticket)
  proved require @is_valid()
  claim @readers() == (old self).readers() + 1 and @turns.keeps_places(old @turns, gone: ticket)
  claim if @turns.has_ended_turn_since(old @turns) { @board.has_admitted_all_of(old @board) }

  @turns.downgrade()
  @announce(Visit.at_desk(ticket), :downgraded)
  @errand()
}

internal fn Desk.is_waiting(self, ticket: Ticket) -> Bool { @bells.has(ticket) }

// Returns none if it's too late, as the waiter has been let in.
internal fn Desk.give_up(edit self, ticket: Ticket) -> Errand? {
  proved require @is_valid()
  claim (result is not none) == (old self).is_waiting(ticket) and not @is_waiting(ticket)
  claim @readers() == (old self).readers_without(ticket)
  claim @turns.keeps_places(old @turns, gone: if result is none { none } else { ticket })
  claim if old @turns.upgrading_reader == ticket { @turns.holder is not :writing(_) }

  if not @is_waiting(ticket) { return none }
  @withdraw(ticket)
  @errand()
}

// Ends a plain reader's visit, and returns a bell to ring. The reader may still be waiting, if its
// task was stopped.
internal fn Desk.leave(edit self, visit: Visit) -> Notify? {
  require not visit.is_at_desk() or @may_have_reader(visit.number)
  proved require @is_valid()
  claim @readers() == (old self).readers() - Int(visit.is_at_desk())
  claim @board.has_seen_off(visit, old @board)

  if not visit.is_at_desk() {
    is_closing = @board.notice.door is :closed and not @board.is_counted()
    if is_closing { @journal.hold_exit(visit) } else { @journal.record(visit, :left) }
    @board.leave()
    @dismiss_stand_ins()
  } else if @is_waiting(visit.number) {
    @withdraw(visit.number)
  } else {
    @turns.leave_reading()
    @announce(visit, :left)
  }

  // Saying these first keeps the search short.
  prove @board.notice == old @board.notice and @turns.has_no_new_waiter_since(old @turns)
  prove (old @board.groups).is_within(@board.groups)
  prove not @turns.has_ended_turn_since(old @turns)
  @bells.take_due()
}

// Gives up a place in the writers' line, and the right to write. It's safe to repeat.
internal fn Desk.release(edit self, ticket: Ticket) -> Errand {
  proved require @is_valid()
  claim @readers() == (old self).readers_without(ticket)
  claim @turns.keeps_places(old @turns, gone: ticket)
  claim if @turns.has_ended_turn_since(old @turns) { @board.has_admitted_all_of(old @board) }

  if @is_waiting(ticket) { @withdraw(ticket) }
  if @turns.is_held_by(ticket) {
    @turns.release()
    @announce(Visit.at_desk(ticket), :left)
  }

  @errand()
}

// Returns the notice, unless every stripe is known to have let in whom it should, and nobody else.
internal fn Desk.unfinished_notice(self) -> Notice? {
  if @board.is_counted() { none } else { @board.notice }
}

// Takes the trace that a stripe gave to the round with this serial. Its events are recorded late,
// but no writer came or went in the meantime, so they could have happened in this order.
internal fn Desk.collect(edit self, serial: Int, stripe: Int, take batch: Batch) {
  proved require @is_valid()

  if serial == @board.notice.serial { @journal.collect(Source { serial, stripe }, batch) }
}

// Takes over the readers of the stripes, and returns a bell to ring.
internal fn Desk.count(edit self, report: Report) -> Notify? {
  proved require @is_valid()
  claim @board.has_taken(report.serial, report.tally.handed_over, old @board)

  if not @board.count(report.serial, report.tally) { return none }

  @journal.record_held_exits()
  @dismiss_stand_ins()
  @bells.take_due()
}

// The caller has to carry the notice round, and call `end_closing`.
internal fn Desk.begin_closing(edit self) -> Notice {
  proved require @is_valid()

  @board.begin_closing()
  @board.notice
}

// A closer seldom finds anyone waiting, so this rings under the lock.
internal fn Desk.end_closing(edit self, report: Report) {
  proved require @is_valid()
  claim @board.has_taken(report.serial, report.tally.handed_over, old @board)

  @board.end_closing()
  if @count(report) is some(bell) { bell.wake_all() }
}

// Moves the trace so far to the outbox, and returns where it ends there. Returns none if the
// stripes have to be closed first.
internal fn Desk.cut_trace(edit self) -> Size? {
  proved require @is_valid()

  if @board.is_counted() { @journal.cut(@headcount()) } else { none }
}

internal fn Desk.remove_trace(edit self, first: Size, count: Size) -> Bool {
  proved require @is_valid()

  @journal.remove_taken(first, count)
}

// A writer usually arrives first, and then has the readers counted. But one that can't wait needs
// its answer at once, and a trace needs the readers' events before the writer's. So the readers of
// a traced gate always wait at the desk.
fn Desk.needs_closing(self, can_wait: Bool) -> Bool {
  (@journal.is_on() or not can_wait) and not @board.is_counted()
}

fn Desk.headcount(self) -> Headcount {
  Headcount {
    waiters: @bells.waiter_count(),
    readers_inside: @turns.readers_inside,
    seats_vacated: @board.left,
  }
}

// A reader that left twice could otherwise take a stand-in's place with it.
fn Desk.may_have_reader(self, ticket: Ticket) -> Bool {
  if @is_waiting(ticket) {
    @turns.readers.has(ticket)
  } else {
    @turns.readers_inside > @board.stand_ins
  }
}

// Answers the request that was just made. One that can't wait is withdrawn before the lock is let
// go, so nobody ever stands behind it.
fn Desk.standing(edit self, ticket: Ticket, mode: Mode, can_wait: Bool) -> Standing {
  proved require @is_steady() and @has_bells_except_for(ticket) and not @is_waiting(ticket)
  proved require @turns.admitted.has(ticket) != @turns.is_waiting(ticket)
  proved require not @board.has_group(ticket)
  claim @is_steady() and @has_bells() and @board.has_only_admitted_since(old @board)
  claim @turns.has_no_new_waiter_since(old @turns) and not @turns.has_ended_turn_since(old @turns)
  claim old @turns.holder is :nobody or @turns.holder.ticket() == old @turns.holder.ticket()
  claim @turns.keeps_places(old @turns, gone: ticket)
  claim @readers()
    == if result is :turned_away {
      (old self).readers_without(ticket)
    } else {
      (old self).readers()
    }

  claim if result is :turned_away and old @turns.upgrading_reader == ticket {
    @turns.holder is not :writing(_)
  }

  claim (result is :inside) == (old @turns.admitted).has(ticket)
  claim (result is :waiting(_)) == @turns.is_waiting(ticket)
  claim if result is :turned_away { not can_wait } else { identical(@turns, old @turns) }
  claim if result is not :turned_away or (old @turns).is_in_line(ticket, :read) {
    @board.stand_ins == old @board.stand_ins
  }

  if @turns.admitted.has(ticket) { return :inside }
  if can_wait { return :waiting(@bells.add(ticket, mode)) }
  @withdraw(ticket)
  :turned_away
}

fn Desk.withdraw(edit self, ticket: Ticket) {
  proved require @is_steady() and @has_bells_except_for(ticket) and @is_visitor_waiting(ticket)
  claim @is_steady() and @has_bells() and @board.has_only_admitted_since(old @board)
  claim not @turns.is_waiting(ticket) and @turns.keeps_places(old @turns, gone: ticket)
  claim @readers() == (old self).readers_without(ticket)
  claim if old @turns.upgrading_reader == ticket { @turns.readers_inside > 0 }
  claim @turns.has_no_new_waiter_since(old @turns) and not @turns.has_ended_turn_since(old @turns)
  claim old @turns.holder is :nobody or @turns.holder.ticket() == old @turns.holder.ticket()
  claim if (old @turns).is_in_line(ticket, :read) { @board.stand_ins == old @board.stand_ins }

  _ = @turns.withdraw(ticket)
  @bells.remove(ticket)
  @announce(Visit.at_desk(ticket), :gave_up)
}

// Each writer that gave up may have left one, so they all go in a single step.
fn Desk.dismiss_stand_ins(edit self) {
  proved require @is_valid()
  claim @is_valid() and @board.has_only_dismissed_since(old @board)
  claim @readers() == (old self).readers() and @turns.keeps_places(old @turns, gone: none)
  claim @turns.has_no_new_waiter_since(old @turns) and not @turns.has_ended_turn_since(old @turns)

  count = @board.take_finished_stand_ins()
  if count == 0 { return }
  @turns.leave_reading(count)
  @tell_admitted()
}

// Records the latest change, and whom it let in.
fn Desk.announce(edit self, visit: Visit, action: Action) {
  proved require @is_due_to_tell()
  claim @is_steady() and @has_told_since(old self)

  @journal.record(visit, action)
  @tell_admitted()
}

inline fn Desk.tell_admitted(edit self) {
  proved require @is_due_to_tell()
  claim @is_steady() and @has_told_since(old self)

  @board.admit(@turns)
  for at, ticket in @turns.admitted {
    invariant every other: Ticket {
      @bells.has(other) == ((old @bells).has(other) and not @turns.admitted[..at].has(other))
    }

    @journal.record(Visit.at_desk(ticket), :admitted)
    @bells.admit(ticket)
  }
}

fn Desk.errand(edit self, has_new_writer: Bool = false) -> Errand {
  proved require @is_steady() and @has_bells()
  proved require if has_new_writer {
    not @turns.is_free_to_read()
  } else {
    @board.is_behind_writers(@turns)
  }

  claim @is_valid() and @board.has_only_posted_since(old @board)
  claim result.notice
    == if @board.notice.serial > old @board.notice.serial { @board.notice } else { none }
  claim @turns.holder == old @turns.holder
  claim @readers() == (old self).readers() and @turns.keeps_places(old @turns, gone: none)
  claim every ticket: Ticket { @is_waiting(ticket) == (old self).is_waiting(ticket) }

  is_new = @board.update(edit @turns, has_new_writer)
  Errand { notice: if is_new { @board.notice } else { none }, bell: @bells.take_due() }
}

internal spec fn Desk.is_valid(self) -> Bool { @board.agrees_with(@turns) and @has_bells() }

spec fn Desk.readers(self) -> Int { @board.other_readers(@turns) }

// What that comes to if this ticket's wait is withdrawn. An upgrading reader is a reader again.
spec fn Desk.readers_without(self, ticket: Ticket) -> Int {
  is_reader_waiting = @is_visitor_waiting(ticket) and @turns.is_in_line(ticket, :read)
  @readers() - Int(is_reader_waiting) + Int(@turns.upgrading_reader == ticket)
}

// One who isn't turned away has its place, and has a bell if it has to wait.
spec fn Desk.has_answered(self, ticket: Ticket, mode: Mode, standing: Standing) -> Bool {
  (standing is :waiting(_)) == @is_waiting(ticket)
    and (standing is :turned_away or @turns.has_place(ticket, mode))
}

// What holds partway through a step, once the latest change has been announced.
spec fn Desk.is_steady(self) -> Bool {
  @board.is_counted_by(@turns) and @turns.is_settled() and @board.has_group_for_door()
}

spec fn Desk.is_due_to_tell(self) -> Bool {
  @board.is_due_to_admit(@turns) and @turns.is_settled() and @board.has_group_for_door()
}

// Those whom the turns admitted have lost their bells, or have got in as groups.
spec fn Desk.has_told_since(self, before: Desk) -> Bool {
  @board.has_only_admitted_since(before.board)
    and @board.stand_ins <= before.board.stand_ins + @turns.readers_admitted()
    and every ticket: Ticket {
      @board.has_group(ticket)
          == (before.board.has_group(ticket) and not @turns.admitted.has(ticket))
        and @bells.has(ticket) == (before.bells.has(ticket) and not @turns.admitted.has(ticket))
    }
}

spec fn Desk.is_visitor_waiting(self, ticket: Ticket) -> Bool {
  @turns.is_waiting(ticket) and not @board.has_group(ticket)
}

// A waiter enters when its bell is gone, so the bells have to be exactly those of the waiters.
spec fn Desk.has_bells(self) -> Bool {
  every ticket: Ticket { @bells.has(ticket) == @is_visitor_waiting(ticket) }
}

spec fn Desk.has_bells_except_for(self, odd: Ticket) -> Bool {
  every ticket: Ticket {
    ticket == odd or @bells.has(ticket) == @is_visitor_waiting(ticket)
  }
}

// A whole gate: a real desk and any number of real stripes, with no locks.
//
// Each method is a step that the gate takes under one lock, and they may come in any order. So any
// notice that was ever posted may reach any stripe at any time, late, twice or never.

import ../board { Board }
import ../desk { Desk, Report }
import ../events { Mode, Visit }
import ../line { Ticket }
import ../recorder { Batch }
import ./notices { Notices }
import ./roster { Answer, Roster }

// What a visitor may ask of the desk, with any ticket.
internal type Request =
  | arrive_to_read(Bool)
  | book_seats(Size)
  | arrive(Mode, Bool)
  | upgrade(Ticket, Bool)
  | upgrade_reader(Ticket, Bool)
  | downgrade(Ticket)
  | give_up(Ticket)
  | leave(Ticket)
  | release(Ticket)
  | begin_closing
  | collect(Int, Int, Batch)
  | cut_trace
  | remove_trace(Size, Size)

internal type Model {
  desk: Desk,
  rosters: List<Roster>,
  notices: Notices = Notices.new(),
  turns_ended: Int = 0,
}
  // `turns_ended` misses none.
  claim every pub method {
    @turns_ended == old @turns_ended + Int(@desk.turns.has_ended_turn_since(old @desk.turns))
  }
  // Each part is as the steps so far could have left it.
  claim @desk.is_valid() and @notices.are_from(@desk.board)
  claim every roster in @rosters { has_followed(roster, @notices, @desk.board) }
  // The desk's totals are the stripes', added up.
  claim @desk.board.left == @rosters.sum(roster => roster.left)
  claim if @desk.board.is_counted() {
    @desk.board.handed_over == @rosters.sum(roster => roster.stripe.handed_over)
      and every roster in @rosters { is_quiet(roster, @notices) }
  }
  // A stand-in stays exactly until its readers have been counted, and have left.
  claim (@desk.board.stand_ins == 0)
    == (@desk.board.is_counted() and @desk.board.left == @desk.board.handed_over)
  claim every roster in @rosters { has_waited_fairly(roster, @desk.board, @turns_ended) }

// While a writer is inside, every reader on every stripe is still waiting.
internal proof fn writer_keeps_out_stripes_readers(model: Model) {
  require model.desk.turns.holder is :writing(_)
  claim every roster in model.rosters { roster.still_in() == 0 }
  claim every roster in model.rosters {
    every reader in roster.readers { roster.stripe.is_waiting(reader.number) }
  }
}

// Once the desk has taken a tally, it's waiting for exactly the readers that the stripes have let
// in, and that haven't left by a stripe or by the desk.
internal proof fn tallies_add_up(model: Model) {
  board = model.desk.board

  require board.is_counted()

  claim board.handed_over - board.left == model.rosters.sum(roster => roster.still_in())
}

// A reader that waits on a stripe sits through at most one writer, counting any who's inside now.
internal proof fn stripes_readers_sit_through_one_writer(model: Model) {
  writers_so_far = model.turns_ended + Int(model.desk.turns.holder is :writing(_))
  claim every roster in model.rosters {
    every reader in roster.readers {
      if roster.stripe.is_waiting(reader.number) { writers_so_far - reader.turns_ended <= 1 }
    }
  }
}

// A writer that gives up leaves its group in line, and a reader may leave one empty. These three
// say that such a group delays nobody, beyond the round that counts it.
//
// A reader only waits on a stripe if it's behind a writer, or the notice that lets it in is posted.
internal proof fn groups_wait_only_for_writers(model: Model) {
  turns = model.desk.turns
  claim every roster in model.rosters {
    roster.stripe.waiting == 0
      or turns.has_writer_before(roster.stripe.group)
      or (roster.stripe.group < model.desk.board.notice.admitted_before
        and roster.stripe.serial < model.desk.board.notice.serial)
  }
}

// While a writer waits, a round with the latest notice is enough to count the stripes.
internal proof fn one_round_is_enough(model: Model) {
  board = model.desk.board
  claim if not model.desk.turns.is_free_to_read() {
    board.is_counted() or board.would_take(board.notice.serial)
  }
}

// Once they're counted, a stand-in stays only while a real reader is inside.
internal proof fn stand_ins_stay_only_for_readers(model: Model) {
  require model.desk.board.is_counted()
  claim (model.desk.board.stand_ins > 0) == any roster in model.rosters { roster.still_in() > 0 }
}

internal fn Model.new(stripes: Size, is_traced: Bool) -> Model {
  Model { desk: Desk.new(is_traced), rosters: List.filled(stripes, Roster.new(is_traced)) }
}

internal fn Model.ask_desk(edit self, request: Request) {
  spec before = @desk.board
  holder = copy @desk.turns.holder
  match request {
    :arrive_to_read(can_wait) => _ = @desk.arrive_to_read(can_wait)
    :book_seats(count) => @desk.book_seats(count)
    :arrive(mode, can_wait) => _ = @desk.arrive(mode, can_wait)
    :upgrade(ticket, can_wait) => _ = @desk.upgrade(ticket, can_wait)
    :upgrade_reader(ticket, can_wait) => _ = @desk.upgrade_reader(Visit.at_desk(ticket), can_wait)
    :downgrade(ticket) => _ = @desk.downgrade(ticket)
    :give_up(ticket) => _ = @desk.give_up(ticket)
    // allow(slow-guard): the model isn't part of any build.
    :leave(ticket) => _ = @desk.leave(Visit.at_desk(ticket))
    :release(ticket) => _ = @desk.release(ticket)
    :begin_closing => _ = @desk.begin_closing()
    :collect(serial, stripe, batch) => @desk.collect(serial, stripe, batch)
    :cut_trace => _ = @desk.cut_trace()
    :remove_trace(first, count) => _ = @desk.remove_trace(first, count)
  }

  @notices.note(@desk.board, proof_only(before))
  if holder is :writing(_) and @desk.turns.holder != holder { @turns_ended += 1 }
}

internal fn Model.enter(edit self, stripe: Size, can_wait: Bool) {
  @rosters[stripe].enter(can_wait, @turns_ended)
}

internal fn Model.give_up(edit self, stripe: Size, reader: Size) {
  @rosters[stripe].give_up(reader)
}

internal fn Model.leave(edit self, stripe: Size, reader: Size) { @rosters[stripe].leave(reader) }

// One of the readers that the stripe sent to the desk leaves there.
internal fn Model.reach_desk(edit self, stripe: Size, number: Int) {
  @rosters[stripe].reach_desk()
  _ = @desk.leave(Visit { stripe: stripe + 1, number })
}

// A reader that a stripe let in asks the desk to upgrade. The stripe isn't told.
internal fn Model.upgrade(edit self, stripe: Size, reader: Size, can_wait: Bool) {
  require not @rosters[stripe].stripe.is_waiting(@rosters[stripe].readers[reader].number)

  // The reader has a stand-in. Saying this first keeps the search short.
  prove @rosters[stripe].still_in() > 0
  prove if @desk.board.is_counted() { @desk.board.stand_ins > 0 }

  spec before = @desk.board
  visit = Visit { stripe: stripe + 1, number: @rosters[stripe].readers[reader].number }
  if @desk.upgrade_reader(visit, can_wait) is some(:took_place(_, _, _)) {
    @rosters[stripe].move_to_desk(reader)
  }

  @notices.note(@desk.board, proof_only(before))
}

internal fn Model.follow(edit self, stripe: Size, serial: Size) {
  @rosters[stripe].follow(@notices.posted[serial])
}

// A round comes back to a stripe that has followed its notice.
internal fn Model.hand_over(edit self, stripe: Size, serial: Size) {
  require serial <= @rosters[stripe].stripe.serial and @notices.posted[serial].door is not :open

  @rosters[stripe].hand_over(serial)
}

// A round ends. `shares` has what each stripe answered it, however long ago.
internal fn Model.count(edit self, report: Report, shares: [Size], ends_closing: Bool) {
  require shares.size == @rosters.size and report.tally.handed_over == shares.sum()
  require every at, share in shares {
    @rosters[at].answers.has(Answer { serial: report.serial, handed_over: share })
  }

  if ends_closing { @desk.end_closing(report) } else { _ = @desk.count(report) }
}

// The stripe is as the notices have left it, and a fresh answer of its is still true.
spec fn has_followed(roster: Roster, notices: Notices, board: Board) -> Bool {
  stripe = roster.stripe
  0 <= stripe.serial < notices.posted.size
    and stripe.door == notices.posted[stripe.serial].door
    and (stripe.waiting == 0 or notices.may_hold_for(stripe.group, stripe.serial, board))
    and every answer in roster.answers {
      answer.serial <= stripe.serial
        and if answer.serial >= notices.last_entry {
          is_quiet(roster, notices) and answer.handed_over == stripe.handed_over
        } else {
          true
        }
    }
}

// The stripe has handed over its readers, and no notice so far can let in any more.
spec fn is_quiet(roster: Roster, notices: Notices) -> Bool {
  roster.stripe.serial >= notices.last_entry
    and roster.stripe.door is not :open
    and roster.stripe.readers == 0
}

// A waiter that has sat through a writer is in a group that has got in.
spec fn has_waited_fairly(roster: Roster, board: Board, turns_ended: Int) -> Bool {
  is_admitted = roster.stripe.group < board.notice.admitted_before
  every reader in roster.readers {
    if roster.stripe.is_waiting(reader.number) {
      turns_ended - reader.turns_ended <= Int(is_admitted)
    }
  }
}

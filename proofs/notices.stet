// Every notice that a desk has posted. Any of them may still be on its way to a stripe.

import ../board { Board }
import ../line { Ticket }
import ../stripe { Notice }

internal type Notices {
  internal readonly posted: List<Notice> = [Notice {}],  // By serial.
  // The serial of the last one that let readers in.
  internal readonly last_entry: Size = 0,
}
  claim @last_entry < @posted.size
  claim every serial, notice in @posted {
    notice.serial == serial and notice.admitted_before <= @latest().admitted_before
  }
  // Since then, no group has got in, and the door hasn't opened or gone from closed to held.
  claim every serial in @last_entry..@posted.size {
    @posted[serial].admitted_before == @latest().admitted_before
      and (serial == @last_entry or @posted[serial].door is not :open)
  }
  claim every later in @last_entry..@posted.size {
    every earlier in @last_entry..later {
      if @posted[earlier].door is :closed { @posted[later].door is :closed }
    }
  }

internal fn Notices.new() -> Notices { Notices {} }

// Call this after each step of the desk.
internal fn Notices.note(edit self, board: Board, before: ProofOnly<Board>) {
  proved require @are_from(before) and board.is_next_after(before) and board.has_group_for_door()
  proved require not board.has_admitted
  claim @are_from(board)
  claim (old @posted).is_prefix_of(@posted)
  claim @last_entry == old @last_entry or @last_entry == old @posted.size
  claim if board.uncounted_since is none { @last_entry == old @last_entry }
  claim every group: Ticket, serial: Int {
    if (old self).may_hold_for(group, serial, before) { @may_hold_for(group, serial, board) }
  }

  if board.notice.serial < @posted.size { return }
  if board.uncounted_since == @posted.size { @last_entry = @posted.size }
  @posted.push(board.notice)
}

internal spec fn Notices.latest(self) -> Notice { @posted.last() else Notice {} }

internal spec fn Notices.are_from(self, board: Board) -> Bool {
  board.notice == @latest()
    and (board.uncounted_since is none or board.uncounted_since == @last_entry)
    and every serial, notice in @posted {
      if notice.door is :held(group) { @may_hold_for(group, serial, board) }
    }
}

// Whether a stripe that has followed this serial may have readers waiting in this group. The group
// is in line or has got in since, and it got in before the door next opened.
internal spec fn Notices.may_hold_for(self, group: Ticket, serial: Int, board: Board) -> Bool {
  0 <= serial < @posted.size
    and group >= @posted[serial].admitted_before
    and (board.has_group(group) or group < board.notice.admitted_before)
    and every later in serial + 1..@posted.size {
      if @posted[later].door is :open { group < @posted[later].admitted_before }
    }
}

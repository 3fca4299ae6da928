// What a desk knows about its stripes, and the notice that it has posted for them.
//
// The turns don't see the stripes' readers one by one. Those who come between two writers are a
// group, with a stand-in that waits in line as one reader. The stand-ins leave once every stripe
// has been counted, and the readers that it handed over have left.

import ./events { Visit }
import ./line { Line, Ticket }
import ./stripe { Door, Notice, Tally }
import ./turns { Turns }

// Each writer in line has to go round the stripes to start a group. In a line this long, it's less
// work to send the readers to the desk, and writers that gave up leave no more groups behind.
const most_groups = 64

internal type Board {
  internal readonly notice: Notice = Notice {},
  internal readonly groups: Line = Line.new(),  // The ones that are waiting.
  internal readonly stand_ins: Size = 0,        // The ones that are inside.
  // The serial of the last notice that let readers in, until there's a tally from then or later.
  internal readonly uncounted_since: Int? = none,
  internal readonly handed_over: Size = 0,
  // Of those that were handed over, even if they aren't in a tally yet.
  internal readonly left: Size = 0,
  // The door stays closed while anyone needs it to, so that they only have to go round once.
  closers: Size = 0,
  visits: Int = 0,
  // Whether the last tally had no new visits. If so, a writer closes the door, which takes one
  // round where holding and opening it would take two.
  is_idle: Bool = false,
  // Whether a group has got in since the notice was posted.
  internal readonly has_admitted: Bool = false,
}
  // While there may be readers that the desk hasn't counted, a stand-in is inside for them.
  claim if @uncounted_since is not none or @has_admitted { @stand_ins > 0 }
  // No tally that was made before the door opened can count the readers who come through it.
  claim if @notice.door is :open { @uncounted_since == @notice.serial }
  claim if @closers > 0 { @notice.door is :closed }
  // No notice lets in a group that's still waiting.
  claim @groups.has_none_before(@notice.admitted_before)
  // However many writers give up, they can leave only so many groups behind.
  claim @groups.all().size <= most_groups

internal fn Board.new() -> Board { Board {} }

// Whether the desk knows of every reader that's inside.
internal fn Board.is_counted(self) -> Bool { @uncounted_since is none and not @has_admitted }

// Call this after each change to the turns, to move the groups that it let in.
internal fn Board.admit(edit self, turns: Turns) {
  proved require @is_due_to_admit(turns)
  claim @is_counted_by(turns) and @has_only_admitted_since(old self)
  claim @stand_ins <= old @stand_ins + turns.readers_admitted()
  claim if (old self).has_group_for_door() { @has_group_for_door() }
  claim every ticket: Ticket {
    @has_group(ticket) == ((old self).has_group(ticket) and not turns.admitted.has(ticket))
  }

  for at, ticket in turns.admitted {
    invariant @has_only_admitted_since(old self) and @notice.admitted_before <= turns.next_ticket
    invariant @stand_ins <= old @stand_ins + min(at, turns.readers_admitted())
    invariant every group: Ticket {
      @has_group(group) == ((old self).has_group(group) and not turns.admitted[..at].has(group))
    }

    if @groups.first() != ticket { continue }
    @groups.remove_first()
    @stand_ins += 1
    @notice.admitted_before = ticket + 1
    @has_admitted = true
  }
}

// Brings the notice into line with the turns. Returns true if there's a new one to carry round.
internal fn Board.update(edit self, edit turns: Turns, has_new_writer: Bool) -> Bool {
  proved require @is_counted_by(turns) and turns.is_settled()
  proved require if has_new_writer {
    not turns.is_free_to_read()
  } else {
    @is_behind_writers(turns)
  }

  proved require @has_group_for_door()
  claim @agrees_with(turns)
  claim turns.holder == old turns.holder and turns.readers_inside == old turns.readers_inside
  claim every ticket: Ticket {
    (turns.is_waiting(ticket) and not @has_group(ticket))
      == ((old turns).is_waiting(ticket) and not (old self).has_group(ticket))
  }

  claim @has_only_posted_since(old self) and result == (@notice.serial > old @notice.serial)
  claim @other_readers(turns) == (old self).other_readers(old turns)
    and turns.keeps_places(old turns, gone: none)

  // The door doesn't open, or stay open for a new writer, while a writer is inside or waiting.
  claim if @notice.door is :open and (has_new_writer or old @notice.door is not :open) {
    turns.is_free_to_read()
  }

  // A group that has got in needs a new notice, and a tally from then or later.
  claim if old @has_admitted {
    result and @notice.serial > old @notice.serial and @uncounted_since == @notice.serial
  }

  // The readers who come after a writer mustn't get in with those before it.
  needs_group = has_new_writer or (@has_admitted and @groups.size() == 0)
  var door = @notice.door
  if door is :closed or not needs_group {
    if not @has_admitted { return false }
  } else if @is_idle or @groups.size() >= most_groups {
    door = :closed
  } else if @has_admitted and turns.is_free_to_read() {
    door = :open
  } else {
    group = turns.arrive(:read)
    @groups.join(group)
    door = :held(group)
  }

  @post(door)
  true
}

// Opens the door if it can, and returns whether it's open.
internal fn Board.open(edit self, edit turns: Turns) -> Bool {
  proved require @agrees_with(turns)
  claim @agrees_with(turns)
  claim if result and old @notice.door is not :open { old turns.is_free_to_read() }
  claim @other_readers(turns) == (old self).other_readers(old turns)
    and turns.keeps_places(old turns, gone: none)
  claim every ticket: Ticket { turns.is_waiting(ticket) == (old turns).is_waiting(ticket) }

  if @notice.door is :closed and @closers == 0 and turns.is_free_to_read() {
    turns.add_readers(1)
    @stand_ins += 1
    @has_admitted = true
    @post(:open)
  }

  @notice.door is :open
}

// The caller has to carry the notice round, and then call `count` and `end_closing`.
internal fn Board.begin_closing(edit self) {
  if @notice.door is not :closed { @post(:closed) }
  @closers += 1
}

internal fn Board.end_closing(edit self) { @closers -= 1 }

// Takes the tally of all the stripes, made with a notice that didn't leave the door open. Returns
// false if it isn't needed, or readers have been let in since.
internal fn Board.count(edit self, serial: Int, tally: Tally) -> Bool {
  // A tally from before readers were last let in is never taken for a full count.
  claim result == (old self).would_take(serial)
  claim if result {
    @handed_over == tally.handed_over
  } else {
    @uncounted_since == old @uncounted_since
  }

  if @notice.door is :open { return false }
  if not (@uncounted_since is some(since) and serial >= since) { return false }
  @uncounted_since = none
  @handed_over = tally.handed_over
  @is_idle = tally.visits == @visits
  @visits = tally.visits
  true
}

// A reader that was handed over leaves.
internal fn Board.leave(edit self) { @left += 1 }

// Returns how many stand-ins have to leave now.
internal fn Board.take_finished_stand_ins(edit self) -> Size {
  claim if result > 0 {
    @notice.door is not :open and @is_counted() and @left == @handed_over
  }

  if @is_counted() and @left == @handed_over { replace(edit @stand_ins, 0) } else { 0 }
}

fn Board.post(edit self, door: Door) {
  proved require door is not :open or @has_admitted
  proved require door is :closed or @closers == 0

  @notice.serial += 1
  @notice.door = door
  if @has_admitted { @uncounted_since = @notice.serial }
  @has_admitted = false
}

internal spec fn Board.has_group(self, ticket: Ticket) -> Bool { @groups.all().has(ticket) }

// The readers that the turns count, inside or waiting, who came by the desk.
internal spec fn Board.other_readers(self, turns: Turns) -> Int {
  turns.reader_count() - @stand_ins - @groups.all().size
}

// What holds between any two steps of the desk.
internal spec fn Board.agrees_with(self, turns: Turns) -> Bool {
  @is_counted_by(turns)
    and turns.is_settled()
    and @is_behind_writers(turns)
    and @has_group_for_door()
    and not @has_admitted
}

// Each stand-in is among the readers inside, and each waiting group is in the readers' line.
internal spec fn Board.is_counted_by(self, turns: Turns) -> Bool {
  @stand_ins <= turns.readers_inside
    and @notice.admitted_before <= turns.next_ticket
    and every group in @groups.all() { turns.is_in_line(group, :read) }
}

// A reader who follows the notice can't get in ahead of a writer who's already here.
internal spec fn Board.is_behind_writers(self, turns: Turns) -> Bool {
  match @notice.door {
    :open => turns.is_free_to_read()
    :held(group) => turns.writers.is_before(group)
      and if turns.holder is :upgrading(_, since) { since < group } else { true }
    :closed => true
  }
}

// A door is held for the last group in line, and an open one leaves none waiting.
internal spec fn Board.has_group_for_door(self) -> Bool {
  match @notice.door {
    :open => @groups.all().is_empty() and not @has_admitted
    :held(group) => @groups.is_before(group + 1)
      and (@has_group(group) or (@has_admitted and @groups.all().is_empty()))
    :closed => true
  }
}

// The turns have just changed, and the board has yet to move the groups that they let in.
internal spec fn Board.is_due_to_admit(self, turns: Turns) -> Bool {
  turns.is_admitted_in_order()
    and @stand_ins + turns.readers_admitted() <= turns.readers_inside
    and @notice.admitted_before <= turns.next_ticket
    and every group in @groups.all() {
      group < turns.next_ticket
        and turns.holder.ticket() != group
        and turns.is_in_line(group, :read) != turns.admitted.has(group)
    }
}

// Nothing has changed, except that the first few groups have got in.
internal spec fn Board.has_only_admitted_since(self, before: Board) -> Bool {
  @stand_ins >= before.stand_ins
    and @stand_ins + @groups.all().size == before.stand_ins + before.groups.all().size
    and @has_admitted == (before.has_admitted or @stand_ins > before.stand_ins)
    and @notice.serial == before.notice.serial
    and @notice.door == before.notice.door
    and @notice.admitted_before >= before.notice.admitted_before
    and (@stand_ins > before.stand_ins or @notice == before.notice)
    and every group: Ticket {
      @has_group(group) == (before.has_group(group) and group >= @notice.admitted_before)
    }
}

// Nothing has changed, except that there may be a new group, and a new notice.
internal spec fn Board.has_only_posted_since(self, before: Board) -> Bool {
  is_new = @notice.serial == before.notice.serial + 1
  is_right_notice = if before.has_admitted {
    is_new and @uncounted_since == @notice.serial
  } else {
    @uncounted_since == before.uncounted_since
      and (@notice == before.notice or (is_new and @notice.lets_nobody_in_after(before.notice)))
  }

  is_right_notice
    and @notice.admitted_before == before.notice.admitted_before
    and @stand_ins == before.stand_ins
    and before.groups.is_within(@groups)
}

// How one step of the desk may change the board, as the stripes see it.
internal spec fn Board.is_next_after(self, before: Board) -> Bool {
  is_news_of_readers = @uncounted_since == before.notice.serial + 1
  (if @notice.serial == before.notice.serial {
    @notice == before.notice
  } else {
    @notice.serial == before.notice.serial + 1
      and (is_news_of_readers or @notice.lets_nobody_in_after(before.notice))
  })
    and (@uncounted_since is none
      or @uncounted_since == before.uncounted_since
      or (is_news_of_readers and @notice.serial > before.notice.serial))
    and @notice.admitted_before >= before.notice.admitted_before
    and every group in before.groups.all() { @has_group(group) or group < @notice.admitted_before }
}

internal spec fn Board.has_admitted_all_of(self, before: Board) -> Bool {
  before.groups.is_before(@notice.admitted_before)
}

// It hasn't had a tally or lost a stand-in.
internal spec fn Board.has_same_count_as(self, before: Board) -> Bool {
  @handed_over == before.handed_over
    and @left == before.left
    and (@stand_ins == before.stand_ins or (@stand_ins > before.stand_ins and not @is_counted()))
    and (@uncounted_since is not none or before.uncounted_since is none)
}

// A tally is taken exactly when it's from after the last readers were let in.
internal spec fn Board.would_take(self, serial: Int) -> Bool {
  @notice.door is not :open and @uncounted_since is some(since) and serial >= since
}

internal spec fn Board.has_taken(self, serial: Int, handed_over: Int, before: Board) -> Bool {
  @notice == before.notice
    and @left == before.left
    and if before.would_take(serial) {
      @uncounted_since is none
        and @handed_over == handed_over
        and @stand_ins == @still_needed(before.stand_ins)
    } else {
      @uncounted_since == before.uncounted_since
        and @has_same_count_as(before)
        and @stand_ins == before.stand_ins
    }
}

// The count is as it was, except that this visit is no longer in it, if it came by a stripe.
internal spec fn Board.has_seen_off(self, visit: Visit, before: Board) -> Bool {
  @left == before.left + Int(not visit.is_at_desk())
    and @handed_over == before.handed_over
    and @uncounted_since == before.uncounted_since
    and @stand_ins
      == if visit.is_at_desk() { before.stand_ins } else { @still_needed(before.stand_ins) }
}

// The stand-ins all leave when their readers have been counted, and have all left.
internal spec fn Board.still_needed(self, stand_ins: Int) -> Int {
  if @is_counted() and @left == @handed_over { 0 } else { stand_ins }
}

// Nothing has changed, except that the stand-ins have left if all their readers have.
internal spec fn Board.has_only_dismissed_since(self, before: Board) -> Bool {
  @stand_ins == before.still_needed(before.stand_ins)
    and @notice == before.notice
    and @groups.all().size == before.groups.all().size
    and before.groups.is_within(@groups)
}

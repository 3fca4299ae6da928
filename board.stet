// What a desk knows about its stripes, and the notice that it has posted for them.
//
// The turns don't see the stripes' readers one by one. Those who come between two writers are a
// group, with a stand-in that waits in line as one reader. The stand-ins leave once every stripe
// has been counted, and the readers that it handed over have left.

import ./line { Ticket }
import ./stripe { Door, Notice, Tally }
import ./turns { Turns }

// Each writer in line has to go round the stripes to start a group. In a line this long, it's less
// work to send the readers to the desk, and writers that gave up leave no more groups behind.
const most_groups = 64

internal type Board {
  internal readonly notice: Notice = Notice {},
  groups: Deque<Ticket> = Deque(),  // The ones that are waiting.
  stand_ins: Size = 0,              // The ones that are inside.
  // The serial of the last notice that let readers in, until there's a tally from then or later.
  uncounted_since: Int? = none,
  handed_over: Size = 0,
  left: Size = 0,  // Of those that were handed over, even if they aren't in a tally yet.
  // The door stays closed while anyone needs it to, so that they only have to go round once.
  closers: Size = 0,
  visits: Int = 0,
  // Whether the last tally had no new visits. If so, a writer closes the door, which takes one
  // round where holding and opening it would take two.
  is_idle: Bool = false,
  has_admitted: Bool = false,  // Whether a group has got in since the notice was posted.
}
  // While there may be readers that the desk hasn't counted, a stand-in is inside for them.
  claim if @uncounted_since is not none or @has_admitted { @stand_ins > 0 }
  // No tally that was made before the door opened can count the readers who come through it.
  claim if @notice.door is :open { @uncounted_since == @notice.serial }
  claim if @closers > 0 { @notice.door is :closed }

internal fn Board.new() -> Board { Board {} }

// Whether the desk knows of every reader that's inside.
internal fn Board.is_counted(self) -> Bool { @uncounted_since is none and not @has_admitted }

// Call this for each ticket that the turns admit.
internal fn Board.admit(edit self, ticket: Ticket) {
  claim if old @groups.first() == ticket { @has_admitted and @stand_ins > 0 }

  if @groups.first() != ticket { return }
  @groups.pop_front()
  @stand_ins += 1
  @notice.admitted_before = ticket + 1
  @has_admitted = true
}

// Brings the notice into line with the turns. Returns true if there's a new one to carry round.
internal fn Board.update(edit self, edit turns: Turns, has_new_writer: Bool) -> Bool {
  // The door doesn't open, or stay open for a new writer, while a writer is inside or waiting.
  claim if @notice.door is :open and (has_new_writer or old @notice.door is not :open) {
    turns.is_free_to_read()
  }

  // A group that has got in needs a new notice, and a tally from then or later.
  claim if old @has_admitted {
    result and @notice.serial > old @notice.serial and @uncounted_since == @notice.serial
  }

  // The readers who come after a writer mustn't get in with those before it.
  needs_group = has_new_writer or (@has_admitted and @groups.is_empty())
  var door = @notice.door
  if door is :closed or not needs_group {
    if not @has_admitted { return false }
  } else if @is_idle or @groups.size >= most_groups {
    door = :closed
  } else if @has_admitted and turns.is_free_to_read() {
    door = :open
  } else {
    group = turns.arrive(:read)
    @groups.push_back(group)
    door = :held(group)
  }

  @post(door)
  true
}

// Opens the door if it can, and returns whether it's open.
internal fn Board.open(edit self, edit turns: Turns) -> Bool {
  claim if result and old @notice.door is not :open { old turns.is_free_to_read() }

  if @notice.door is :closed and @closers == 0 and turns.is_free_to_read() {
    turns.add_readers(1)
    @stand_ins += 1
    @has_admitted = true
    @post(:open)
  }

  @notice.door is :open
}

// The caller has to carry the notice round, and then call `count` and `end_closing`.
internal fn Board.begin_closing(edit self) {
  if @notice.door is not :closed { @post(:closed) }
  @closers += 1
}

internal fn Board.end_closing(edit self) { @closers -= 1 }

// Takes the tally of all the stripes, made with a notice that didn't leave the door open. Returns
// false if it isn't needed, or readers have been let in since.
internal fn Board.count(edit self, serial: Int, tally: Tally) -> Bool {
  // A tally from before readers were last let in is never taken for a full count.
  claim result
    == (@notice.door is not :open and old @uncounted_since is some(since) and serial >= since)
  claim if result {
    @handed_over == tally.handed_over
  } else {
    @uncounted_since == old @uncounted_since
  }

  if @notice.door is :open { return false }
  if not (@uncounted_since is some(since) and serial >= since) { return false }
  @uncounted_since = none
  @handed_over = tally.handed_over
  @is_idle = tally.visits == @visits
  @visits = tally.visits
  true
}

// A reader that was handed over leaves.
internal fn Board.leave(edit self) { @left += 1 }

// Returns how many stand-ins have to leave now.
internal fn Board.take_finished_stand_ins(edit self) -> Size {
  claim if result > 0 {
    @notice.door is not :open and @is_counted() and @left == @handed_over
  }

  if @is_counted() and @left == @handed_over { replace(edit @stand_ins, 0) } else { 0 }
}

fn Board.post(edit self, door: Door) {
  proved require door is not :open or @has_admitted
  proved require door is :closed or @closers == 0

  @notice.serial += 1
  @notice.door = door
  if @has_admitted { @uncounted_since = @notice.serial }
  @has_admitted = false
}

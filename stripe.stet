// A count of readers with a lock of its own, where they enter, wait and leave without going to the
// desk.
//
// A stripe follows the desk's notices, which whoever caused them carries round. Several may be on
// their way at once, and any may come twice, so it keeps the latest and reports running totals.

import ./events { Visit }
import ./line { Ticket }
import ./recorder { Batch, Recorder }

// What a new reader does. When the door is `held`, it waits on its stripe, in a group that has that
// one ticket in the desk's line. When it's `closed`, it goes to the desk.
internal type Door = open | held(Ticket) | closed

// The groups with tickets below `admitted_before` have been let in.
internal data Notice { serial: Int = 0, door: Door = :closed, admitted_before: Ticket = 0 }

internal spec fn Notice.lets_nobody_in_after(self, earlier: Notice) -> Bool {
  @admitted_before == earlier.admitted_before
    and @door is not :open
    and (@door is :closed or earlier.door is not :closed)
}

// Each visit has the stripe's next number.
internal type Arrival = inside(Int) | waiting(Int) | sent_to_desk

// A stripe books at least this many seats at a time.
const least_booking = 4

// Totals since the gate was made.
internal data Tally { visits: Int = 0, handed_over: Size = 0 }

internal fn Tally.add(edit self, other: Tally) {
  @visits += other.visits
  @handed_over += other.handed_over
}

// What a stripe says when it's shown a notice. The defaults are for one that isn't made yet.
internal data Reply {
  tally: Tally? = Tally {},    // It gives none if it's busy, with readers for `hand_over` to take.
  has_admitted: Bool = false,  // Whether it let waiters in, who now have to be woken.
  trace: Batch? = none,        // What it recorded, if it has closed.
}

internal type Stripe {
  internal readonly door: Door = :closed,
  internal readonly next_number: Int = 0,
  // The readers with lower numbers have been handed to the desk.
  internal readonly first_number: Int = 0,
  internal readonly readers: Size = 0,
  // Those who are waiting are all in one group, and have the highest numbers.
  internal readonly waiting: Size = 0,
  recorder: Recorder,
  internal readonly first_waiting: Int = 0,
  internal readonly group: Ticket = 0,
  internal readonly serial: Int = 0,
  internal readonly handed_over: Size = 0,
  // Rounds pass over a stripe that isn't made yet, and a late one could then open it past a writer.
  // So it takes no readers until it has followed a notice that was the latest after it was made.
  is_caught_up: Bool = false,
  // How many readers it may have inside or handed over, in all, if the gate is traced. The desk
  // keeps room to record that each has left.
  seats: Size = 0,
  // The trace that ended when the door closed. It's kept until the next notice, as several may go
  // round to collect it, and be stopped.
  batch: Batch? = none,
}
  // A closed stripe hides no reader from the desk.
  claim if @door is :closed { @readers == 0 }

internal fn Stripe.new(is_traced: Bool) -> Stripe {
  claim result.door is :closed

  Stripe { recorder: Recorder.new(is_traced) }
}

// Whether it can be asked to let another reader in.
internal inline fn Stripe.is_ready(self) -> Bool { @is_caught_up and not @is_out_of_seats() }

// Follows a notice that the desk gave after this stripe was made. Returns whether that let waiters
// in.
internal fn Stripe.catch_up(edit self, latest: Notice) -> Bool {
  @is_caught_up = true
  @follow(latest)
}

// Returns how many seats to book, or 0 if it can do without.
internal fn Stripe.seats_wanted(self) -> Size {
  if @is_out_of_seats() { max(@readers, least_booking) } else { 0 }
}

// The desk has to have booked them first.
internal fn Stripe.add_seats(edit self, count: Size) { @seats += count }

inline fn Stripe.is_out_of_seats(self) -> Bool {
  @recorder.is_on and @readers + @handed_over >= @seats
}

// Follows a notice.
internal inline fn Stripe.answer(edit self, notice: Notice) -> Reply {
  // A notice that comes twice changes nothing, so closing a stripe again reports the same.
  claim if notice.serial <= old @serial { identical(self, old self) }
  claim if result.tally is some(tally) { tally.handed_over == @handed_over }
  claim (result.tally is none) == (notice.door is :held(_) and @readers > 0)

  has_admitted = @follow(notice)
  is_busy = notice.door is :held(_) and @readers > 0
  Reply { tally: if is_busy { none } else { @tally() }, has_admitted, trace: @batch }
}

// Returns whether it let any waiters in.
fn Stripe.follow(edit self, notice: Notice) -> Bool {
  // A notice that comes late can't undo a later one.
  claim @door == if notice.serial > old @serial { notice.door } else { old @door }
  claim @serial == max(notice.serial, old @serial)

  // The waiters get in together, exactly when their group has been let in.
  claim result
    == (old @waiting > 0 and notice.serial > old @serial and old @group < notice.admitted_before)
  claim @waiting == if result { 0 } else { old @waiting }
  claim @readers + @waiting + @handed_over == old (@readers + @waiting + @handed_over)

  if notice.serial <= @serial { return false }

  if @door is :closed { @recorder = Recorder.new(@recorder.is_on) }  // This frees its room.
  @batch = if notice.door is :closed { @recorder.take_batch() } else { none }
  admitted = if @group < notice.admitted_before { replace(edit @waiting, 0) } else { 0 }
  if notice.door is :closed {
    @hand_over()
    @handed_over += admitted
  } else {
    @readers += admitted
  }

  @serial = notice.serial
  @door = notice.door
  admitted > 0
}

// `stripe` is this one's number, for the trace.
internal inline fn Stripe.enter(edit self, stripe: Int, can_wait: Bool) -> Arrival {
  // Nobody gets in at once unless the door is open, and everyone who stays is counted.
  claim (result is :inside(_)) == (@door is :open) and @door == old @door
  claim @readers == old @readers + Int(result is :inside(_))
  claim @waiting == old @waiting + Int(result is :waiting(_))
  claim if result is :waiting(_) { @door == :held(@group) }
  claim if old @waiting > 0 { @group == old @group }

  number = @next_number
  if @door is :open {
    @readers += 1
    @next_number += 1
    @recorder.make_room(@readers + 1)  // For each to leave, and for the run that this may end.
    @recorder.record_entry(Visit { stripe, number })
    return :inside(number)
  }

  :held(group) = @door else return :sent_to_desk
  if not can_wait or (@waiting > 0 and group != @group) { return :sent_to_desk }
  if @waiting == 0 { @first_waiting = number }
  @group = group
  @waiting += 1
  @next_number += 1
  :waiting(number)
}

internal fn Stripe.is_waiting(self, number: Int) -> Bool {
  @waiting > 0 and number >= @first_waiting
}

// Returns false if it's too late, as the waiter has been let in.
internal fn Stripe.give_up(edit self, number: Int) -> Bool {
  claim result == (old self).is_waiting(number)
  claim @waiting == old @waiting - Int(result) and @readers == old @readers

  if not @is_waiting(number) { return false }
  @waiting -= 1
  true
}

// Returns false if the reader has to leave by the desk. It may still be waiting, if its task was
// stopped.
internal inline fn Stripe.leave(edit self, visit: Visit) -> Bool {
  claim @readers + @waiting == old (@readers + @waiting) - Int(result) and @door == old @door

  if visit.number < @first_number { return false }
  if @give_up(visit.number) { return true }
  if @readers == 0 { panic("a reader left a stripe that had none") }
  @readers -= 1
  @recorder.record_exit(visit)
  true
}

// Makes the readers inside leave by the desk, so that it knows when they've gone.
internal fn Stripe.hand_over(edit self) {
  claim @readers == 0 and @handed_over == old (@handed_over + @readers)
  claim @waiting == old @waiting and @door == old @door

  // Those who are still waiting will leave by this stripe.
  claim if @waiting > 0 { @first_number <= @first_waiting }

  @handed_over += @readers
  @readers = 0
  @first_number = if @waiting > 0 { @first_waiting } else { @next_number }
}

internal fn Stripe.tally(self) -> Tally {
  claim result.handed_over == @handed_over

  Tally { visits: @next_number, handed_over: @handed_over }
}

// The desk's bookkeeping for a gate's trace. It has no say in who gets in, and at an untraced gate
// it records nothing.
//
// No step of a visit after its request may allocate, for the reason that locks.stet gives. So the
// desk calls `make_room` before each request, and `events_to_come` has to cover all that the other
// methods can record before the next one.

import ./events { Action, Visit }
import ./line { Ticket }
import ./names { Names }
import ./outbox { Outbox }
import ./recorder { Batch, Recorder }

// Who is at the desk. `seats_vacated` counts the readers from the stripes that have left by it, or
// have become its own.
internal data Headcount { waiters: Size, readers_inside: Size, seats_vacated: Size }

// Where a stripe's batch comes from: the round with this serial found it on this stripe.
internal data Source { serial: Int, stripe: Int }

Source is Ordered

internal type Journal {
  recorder: Recorder,
  internal readonly names: Names = Names.new(),
  internal readonly outbox: Outbox = Outbox.new(),
  last_collected: Source = Source { serial: 0, stripe: 0 },
  // How many readers the stripes may hand over, in all.
  seats: Size = 0,
  // Readers from the stripes that have left, and whose entries may be still to come.
  left_early: List<Visit> = [],
}

internal fn Journal.new(is_on: Bool) -> Journal { Journal { recorder: Recorder.new(is_on) } }

internal fn Journal.is_on(self) -> Bool { @recorder.is_on }

// Every event at the desk goes through here.
internal inline fn Journal.record(edit self, visit: Visit, action: Action) {
  if not @is_on() { return }
  @recorder.record(@names.of(visit), action)
  if action is :left { @names.forget(visit) }
}

internal fn Journal.record_refused_upgrade(edit self, visit: Visit) {
  @record(visit, :asked_to_upgrade)
  @record(visit, :gave_up)
}

// A plain reader's visit goes on under the ticket that it drew to upgrade.
internal fn Journal.pass_on_name(edit self, visit: Visit, ticket: Ticket) {
  if @is_on() { @names.pass_on(visit, ticket) }
}

// Holds back the exit of a reader whose stripe's batch, with its entry, may not be here yet.
internal fn Journal.hold_exit(edit self, visit: Visit) {
  if @is_on() { @left_early.push(visit) }
}

// Call this once every stripe's batch has been collected.
internal fn Journal.record_held_exits(edit self) {
  while @left_early.pop() is some(visit) { @record(visit, :left) }
}

// Several rounds may bring the same batch. Each takes the stripes in order, so whatever isn't
// beyond the last one has been collected already.
internal fn Journal.collect(edit self, source: Source, take batch: Batch) {
  if source <= @last_collected { return }
  @last_collected = source
  @recorder.append(batch)
}

// Makes room for a stripe to hand over `count` more readers.
internal fn Journal.book_seats(edit self, count: Size, present: Headcount) {
  @seats += count
  @make_room(present)
}

// Makes room for one more request, and for the rest of every visit.
internal fn Journal.make_room(edit self, present: Headcount) {
  if not @is_on() { return }
  @recorder.make_room(@events_to_come(present) + 4)  // It asks, and may then be a waiter.
  @left_early.reserve(@seats - present.seats_vacated)
}

// The most that can be recorded before the next request. A waiter may be admitted, downgrade and
// leave, the holder may do the last two, and a reader can only leave. So can whoever has a seat on
// a stripe, and that stripe may also have a batch to collect.
fn Journal.events_to_come(self, present: Headcount) -> Int {
  seats_in_use = @seats - present.seats_vacated + @left_early.size
  3 * present.waiters + 2 + present.readers_inside + 2 * seats_in_use
}

// Moves the trace so far to the outbox, and returns where it ends there.
internal fn Journal.cut(edit self, present: Headcount) -> Size {
  if @recorder.cut(@events_to_come(present)) is some(batch) { @outbox.add(batch) }
  @outbox.end()
}

// Returns false, and removes nothing, if another taker has removed the first of these batches.
internal fn Journal.remove_taken(edit self, first: Size, count: Size) -> Bool {
  @outbox.remove(first, count)
}

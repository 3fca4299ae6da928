// Keeps the part of a gate's trace that happened under one lock.
//
// Nearly all of a trace is readers that come and go one after another on a stripe, so a run of
// those is kept as a count. It's only spelled out when the trace is taken, with no lock held.
//
// Whoever arrives makes room for the events that their visit may still have, so that no later step
// of it allocates. locks.stet says why.

import ./events { Action, Event, Visit }

// Readers with rising numbers that each ask, are admitted and leave, cut off after `events` events.
data Run { first: Visit, events: Size }

type Entry = event(Event) | run(Run) | batch(Batch)

internal type Record { entries: List<Entry> = [], internal readonly event_count: Size = 0 }

// What a stripe recorded while it was open, or the desk between two takers. It's shared and never
// copied, as it may be a cleanup that carries it to the desk.
internal type Batch = Frozen<Record>

internal type Recorder {
  internal readonly is_on: Bool,
  // The latest events, which come after all of `earlier`.
  run: Run = Run { first: Visit.at_desk(0), events: 0 },
  earlier: Record = Record {},
  // An empty batch, for `take_batch` to fill.
  next_batch: Batch? = none,
}

internal fn Recorder.new(is_on: Bool) -> Recorder { Recorder { is_on } }

// Makes room for this many more events or batches, and for taking them all.
internal fn Recorder.make_room(edit self, count: Int) {
  if not @is_on { return }
  @earlier.entries.reserve(count + 1)  // The run may have to end first.
  if @next_batch is none { @next_batch = Frozen.of(Record {}) }
}

internal fn Recorder.record(edit self, visit: Visit, action: Action) {
  if not @is_on { return }
  @end_run()
  @earlier.add(:event(Event { visit, action }))
}

// Records that a reader asked, and was admitted at once.
internal fn Recorder.record_entry(edit self, visit: Visit) {
  if not @is_on { return }
  if not @run.is_at(visit, step: 0) {
    @end_run()
    @run.first = visit
  }

  @run.events += 2
}

// Records that a reader left.
internal fn Recorder.record_exit(edit self, visit: Visit) {
  if not @is_on { return }
  if @run.is_at(visit, step: 2) { @run.events += 1 } else { @record(visit, :left) }
}

// A batch takes the room of one event. It's often just one run, which is kept without the batch.
internal fn Recorder.append(edit self, take batch: Batch) {
  @end_run()
  @earlier.add(if batch.entries is [only] { only } else { :batch(batch) })
}

// Returns none if there's nothing to take. Any spare room goes with it.
internal fn Recorder.take_batch(edit self) -> Batch? {
  @end_run()
  if @earlier.event_count == 0 { return none }

  var batch = @next_batch.take() else Frozen.of(Record {})
  batch.edit_value(record => swap(edit record, edit @earlier))
  batch
}

// The same, but it's left with room for `count` more. A short record is copied out of its room, or
// every taker that's stopped would leave that much in the outbox.
internal fn Recorder.cut(edit self, count: Int) -> Batch? {
  @end_run()
  if 0 < @earlier.entries.size < count {
    short = Frozen.of(copy @earlier)
    @earlier.entries.clear()
    @earlier.event_count = 0
    return short
  }

  batch = @take_batch()
  @make_room(count)
  batch
}

// With only a few sizes of block, the next piece of a trace can reuse the last one's memory. They
// waste at most an eighth, which README.md's allowance includes.
internal fn list_with_room(event_count: Size) -> List<Event> {
  var events = List<Event>()
  events.reserve_exact(event_count.round_up(1 << u64(event_count / 16).bit_width()))
  events
}

// Adds the events that it stands for.
internal fn Record.spell_out(self, edit events: List<Event>) {
  for entry in @entries {
    match entry {
      :event(event) => events.push(event)
      :run(run) => run.spell_out(edit events)
      :batch(batch) => batch.spell_out(edit events)
    }
  }
}

fn Record.add(edit self, take entry: Entry) {
  @event_count += match entry {
    :event(_) => 1
    :run(run) => run.events
    :batch(batch) => batch.event_count
  }

  @entries.push(entry)
}

fn Recorder.end_run(edit self) {
  if @run.events > 0 { @earlier.add(:run(@run)) }
  @run.events = 0
}

// Whether the run's next event would be this one of the visit's three.
fn Run.is_at(self, visit: Visit, step: Int) -> Bool {
  visit.stripe == @first.stripe and @events == 3 * (visit.number - @first.number) + step
}

fn Run.spell_out(self, edit events: List<Event>) {
  for offset in 0..@events.ceil_div(3) {
    visit = Visit { ..@first, number: @first.number + offset }
    events.push(Event { visit, action: :asked(:read) })
    events.push(Event { visit, action: :admitted })
    if 3 * offset + 2 < @events { events.push(Event { visit, action: :left }) }
  }
}

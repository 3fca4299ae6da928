// Keeps the part of a gate's trace that happened under one lock.
//
// Nearly all of a trace is readers that come and go one after another on a stripe, so a run of
// those is kept as a count. It's only spelled out when the trace is taken, with no lock held.

import ./events { Action, Event, Visit }

// Readers with rising numbers that each ask, are admitted and leave, cut off after `events` events.
data Run { first: Visit, events: Size }

type Entry = event(Event) | run(Run)

internal type Record { entries: List<Entry> = [], internal readonly event_count: Size = 0 }

// What a stripe recorded while it was open. It's shared and not copied, as whoever carries it to
// the desk may have a limit on memory, and so may the cleanup that finishes their round.
internal type Batch = Frozen<Record>

internal type Recorder {
  internal readonly is_on: Bool,
  // The latest events, which come after all of `earlier`.
  run: Run = Run { first: Visit.at_desk(0), events: 0 },
  earlier: Record = Record {},
}

internal fn Recorder.new(is_on: Bool) -> Recorder { Recorder { is_on } }

internal fn Recorder.record(edit self, visit: Visit, action: Action) {
  if not @is_on { return }
  @end_run()
  @earlier.add(:event(Event { visit, action }))
}

// Records that a reader asked, and was admitted at once.
internal fn Recorder.record_entry(edit self, visit: Visit) {
  if not @is_on { return }
  if not @run.is_at(visit, step: 0) {
    @end_run()
    @run.first = visit
  }

  @run.events += 2
}

// Records that a reader left.
internal fn Recorder.record_exit(edit self, visit: Visit) {
  if not @is_on { return }
  if @run.is_at(visit, step: 2) { @run.events += 1 } else { @record(visit, :left) }
}

internal fn Recorder.append(edit self, batch: Batch) {
  @end_run()
  for entry in batch.entries { @earlier.add(entry) }
}

// Returns none if there's nothing to take.
internal fn Recorder.take_batch(edit self) -> Batch? {
  @end_run()
  if @earlier.event_count == 0 { none } else { Frozen.of(replace(edit @earlier, Record {})) }
}

// With only a few sizes of block, the next piece of a trace can reuse the last one's memory. They
// waste at most an eighth, which README.md's allowance includes.
internal fn list_with_room(event_count: Size) -> List<Event> {
  var events = List<Event>()
  events.reserve_exact(event_count.round_up(1 << u64(event_count / 16).bit_width()))
  events
}

// Adds the events that it stands for.
internal fn Record.spell_out(self, edit events: List<Event>) {
  for entry in @entries {
    match entry {
      :event(event) => events.push(event)
      :run(run) => run.spell_out(edit events)
    }
  }
}

fn Record.add(edit self, take entry: Entry) {
  @event_count += if entry is :run(run) { run.events } else { 1 }
  @entries.push(entry)
}

fn Recorder.end_run(edit self) {
  if @run.events > 0 { @earlier.add(:run(@run)) }
  @run.events = 0
}

// Whether the run's next event would be this one of the visit's three.
fn Run.is_at(self, visit: Visit, step: Int) -> Bool {
  visit.stripe == @first.stripe and @events == 3 * (visit.number - @first.number) + step
}

fn Run.spell_out(self, edit events: List<Event>) {
  for offset in 0..@events.ceil_div(3) {
    visit = Visit { ..@first, number: @first.number + offset }
    events.push(Event { visit, action: :asked(:read) })
    events.push(Event { visit, action: :admitted })
    if 3 * offset + 2 < @events { events.push(Event { visit, action: :left }) }
  }
}

// Keeps the part of a gate's trace that happened under one lock.
//
// Nearly all of a trace is readers that come and go one after another on a stripe, so a run of
// those is kept as a count. It's only spelled out when the trace is taken, with no lock held.

import ./events { Action, Event, Visit }

// Readers with rising numbers that each ask, are admitted and leave, cut off after `events` events.
data Run { first: Visit, events: Size }

internal type Entry = event(Event) | run(Run)

// What a stripe recorded while it was open. It's shared and not copied, as whoever carries it to
// the desk may have a limit on memory, and so may the cleanup that finishes their round.
internal type Batch = Frozen<List<Entry>>

internal type Recorder {
  internal readonly is_on: Bool,
  // The latest events, which come after all of `entries`.
  run: Run = Run { first: Visit.at_desk(0), events: 0 },
  entries: List<Entry> = [],
}

internal fn Recorder.new(is_on: Bool) -> Recorder { Recorder { is_on } }

internal fn Recorder.record(edit self, visit: Visit, action: Action) {
  if not @is_on { return }
  @end_run()
  @entries.push(:event(Event { visit, action }))
}

// Records that a reader asked, and was admitted at once.
internal fn Recorder.record_entry(edit self, visit: Visit) {
  if not @is_on { return }
  if not @run.is_at(visit, step: 0) {
    @end_run()
    @run.first = visit
  }

  @run.events += 2
}

// Records that a reader left.
internal fn Recorder.record_exit(edit self, visit: Visit) {
  if not @is_on { return }
  if @run.is_at(visit, step: 2) { @run.events += 1 } else { @record(visit, :left) }
}

internal fn Recorder.append(edit self, entries: [Entry]) {
  @end_run()
  @entries.extend(entries)
}

// Returns none if there's nothing to take.
internal fn Recorder.take_batch(edit self) -> Batch? {
  @end_run()
  if @entries.is_empty() { none } else { Frozen.of(replace(edit @entries, [])) }
}

// Returns the events that the batches stand for.
internal fn spell_out(batches: [Batch]) -> List<Event> {
  count =
    batches.sum(batch => batch.value.sum(entry => if entry is :run(run) { run.events } else { 1 }))

  // With only a few sizes of block, the next piece of a trace can reuse the last one's memory.
  var events = List<Event>()
  events.reserve(1 << u64(count).bit_width())
  for batch in batches {
    for entry in batch.value {
      match entry {
        :event(event) => events.push(event)
        :run(run) => run.spell_out(edit events)
      }
    }
  }

  events
}

fn Recorder.end_run(edit self) {
  if @run.events > 0 { @entries.push(:run(@run)) }
  @run.events = 0
}

// Whether the run's next event would be this one of the visit's three.
fn Run.is_at(self, visit: Visit, step: Int) -> Bool {
  visit.stripe == @first.stripe and @events == 3 * (visit.number - @first.number) + step
}

fn Run.spell_out(self, edit events: List<Event>) {
  for offset in 0..@events.ceil_div(3) {
    visit = Visit { ..@first, number: @first.number + offset }
    events.push(Event { visit, action: :asked(:read) })
    events.push(Event { visit, action: :admitted })
    if 3 * offset + 2 < @events { events.push(Event { visit, action: :left }) }
  }
}

// Keeps the part of a gate's trace that happened under one lock.

import ./events { Action, Event, Visit }

internal type Recorder { is_on: Bool, events: List<Event> = [] }

internal fn Recorder.new(is_on: Bool) -> Recorder { Recorder { is_on } }

internal fn Recorder.record(edit self, visit: Visit, action: Action) {
  if @is_on { @events.push(Event { visit, action }) }
}

internal fn Recorder.append(edit self, take events: List<Event>) { @events.append(events) }

internal fn Recorder.take_events(edit self) -> List<Event> { replace(edit @events, []) }

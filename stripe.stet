// A count of readers with a lock of its own, which lets them in without going to the desk.
//
// A stripe is open only while no writer is inside or waiting. Before a writer can arrive, all the
// stripes are closed, and the desk takes over their readers.

import ./events { Event, Visit }
import ./recorder { Recorder }

internal type Stripe {
  stripe: Int,
  internal readonly is_open: Bool = false,
  internal readonly readers: Size = 0,
  next_number: Int = 0,
  // The readers with lower numbers have been handed to the desk.
  first_number: Int = 0,
  recorder: Recorder = Recorder.new(false),
}
  // A closed stripe hides no reader from the desk.
  claim @is_open or @readers == 0

// What closed stripes leave to the desk.
internal data Handover { readers: Size = 0, events: List<Event> = [] }

internal fn Stripe.new(stripe: Int) -> Stripe {
  claim not result.is_open

  Stripe { stripe }
}

internal fn Stripe.open(edit self, is_traced: Bool) {
  claim @is_open and @readers == old @readers

  if not @is_open { @recorder = Recorder.new(is_traced) }
  @is_open = true
}

// Returns the reader's visit, or none if it has to go to the desk.
internal fn Stripe.enter(edit self) -> Visit? {
  claim (result is not none) == @is_open and @is_open == old @is_open
  claim @readers == old @readers + Int(@is_open)

  if not @is_open { return none }
  visit = Visit { stripe: @stripe, number: @next_number }
  @readers += 1
  @next_number += 1
  @recorder.record(visit, :asked(:read))
  @recorder.record(visit, :admitted)
  visit
}

// Returns false if the reader has to leave by the desk.
internal fn Stripe.leave(edit self, visit: Visit) -> Bool {
  claim @readers == old @readers - Int(result) and @is_open == old @is_open

  if visit.number < @first_number { return false }
  if @readers == 0 { panic("a reader left a stripe that had none") }
  @readers -= 1
  @recorder.record(visit, :left)
  true
}

internal fn Stripe.close(edit self) -> Handover {
  claim result.readers == old @readers and not @is_open

  handover = Handover { readers: @readers, events: @recorder.take_events() }
  @readers = 0
  @is_open = false
  @first_number = @next_number
  handover
}

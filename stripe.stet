// A count of readers with a lock of its own, which lets them in without going to the desk.
//
// A stripe is open only while no writer is inside or waiting. Before a writer can arrive, all the
// stripes are closed, and the desk takes over their readers.

import ./events { Visit }
import ./recorder { Entry, Recorder }

// Counts the times that a desk has allowed its stripes to open.
internal type Round = Int

// What closed stripes leave to the desk.
internal data Handover { readers: Size = 0, entries: List<Entry> = [] }

internal type Stripe {
  stripe: Int,
  round: Round = 0,  // The latest in which it was opened or closed.
  is_open: Bool = false,
  readers: Size = 0,
  next_number: Int = 0,
  // The readers with lower numbers have been handed to the desk.
  first_number: Int = 0,
  recorder: Recorder = Recorder.new(false),
  // It's kept until the next round, as several writers may close a stripe, and any may be stopped.
  handover: Handover = Handover {},
}
  // A closed stripe hides no reader from the desk.
  claim @is_open or @readers == 0

internal fn Stripe.new(stripe: Int) -> Stripe {
  claim not result.is_open

  Stripe { stripe }
}

internal fn Stripe.open(edit self, round: Round, is_traced: Bool) {
  // A reader that comes late with the desk's permission can't undo a writer's closing.
  claim @is_open == (old @is_open or round > old @round)
  claim @readers == old @readers

  if round <= @round { return }
  @round = round
  @is_open = true
  @recorder = Recorder.new(is_traced)
  @handover = Handover {}
}

// Returns the reader's visit, or none if it has to go to the desk.
internal fn Stripe.enter(edit self) -> Visit? {
  claim (result is not none) == @is_open and @is_open == old @is_open
  claim @readers == old @readers + Int(@is_open)

  if not @is_open { return none }
  visit = Visit { stripe: @stripe, number: @next_number }
  @readers += 1
  @next_number += 1
  @recorder.record_entry(visit)
  visit
}

// Returns false if the reader has to leave by the desk.
internal fn Stripe.leave(edit self, visit: Visit) -> Bool {
  claim @readers == old @readers - Int(result) and @is_open == old @is_open

  if visit.number < @first_number { return false }
  if @readers == 0 { panic("a reader left a stripe that had none") }
  @readers -= 1
  @recorder.record_exit(visit)
  true
}

// Returns what the stripe had when this round ended.
internal fn Stripe.close(edit self, round: Round) -> Handover {
  claim not @is_open and @round == round and result == @handover
  claim if old @is_open {
    result.readers == old @readers
  } else if old @round == round {
    result == old @handover
  } else {
    result.readers == 0
  }

  if @is_open {
    @handover = Handover { readers: @readers, entries: @recorder.take_entries() }
    @readers = 0
    @is_open = false
    @first_number = @next_number
  } else if round != @round {
    @handover = Handover {}
  }

  @round = round
  @handover
}

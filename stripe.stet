// A count of readers with a lock of its own, which lets them in without going to the desk.
//
// A stripe is open only while no writer is inside or waiting. Before a writer can arrive, all the
// stripes are closed, and the desk takes over their readers.

internal type Stripe {
  internal readonly is_open: Bool = false,
  internal readonly readers: Size = 0,
  next_number: Int = 0,
  // The readers with lower numbers have been handed to the desk.
  first_number: Int = 0,
}
  // A closed stripe hides no reader from the desk.
  claim @is_open or @readers == 0

internal fn Stripe.new() -> Stripe {
  claim not result.is_open

  Stripe {}
}

internal fn Stripe.open(edit self) {
  claim @is_open and @readers == old @readers

  @is_open = true
}

// Returns the reader's number, or none if it has to go to the desk.
internal fn Stripe.enter(edit self) -> Int? {
  claim (result is not none) == @is_open and @is_open == old @is_open
  claim @readers == old @readers + Int(@is_open)

  if not @is_open { return none }
  @readers += 1
  @next_number += 1
  @next_number - 1
}

// Returns false if the reader has to leave by the desk.
internal fn Stripe.leave(edit self, number: Int) -> Bool {
  claim @readers == old @readers - Int(result) and @is_open == old @is_open

  if number < @first_number { return false }
  if @readers == 0 { panic("a reader left a stripe that had none") }
  @readers -= 1
  true
}

// Returns how many readers the desk has to take over.
internal fn Stripe.close(edit self) -> Size {
  claim result == old @readers and not @is_open

  handed_over = @readers
  @readers = 0
  @is_open = false
  @first_number = @next_number
  handed_over
}

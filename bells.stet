// The bells that wake a desk's waiters.
//
// A thread that's woken often takes the CPU from the one that rang. If that one held the desk's
// lock, everyone would spin on it, so the last bell of each step is left for its caller to ring.

import tasks { Notify }
import ./events { Mode }
import ./line { Ticket }

internal type Bells {
  waiters: Map<Ticket, Notify> = Map(),
  // Readers with no writer between them are let in together, so they share a bell.
  readers_bell: Notify? = none,
  due: Notify? = none,
}

internal fn Bells.new() -> Bells { Bells {} }

// Returns the bell that will ring when this waiter is let in.
internal fn Bells.add(edit self, ticket: Ticket, mode: Mode) -> Notify {
  claim every other: Ticket { @has(other) == ((old self).has(other) or other == ticket) }

  bell = if mode is :read and @readers_bell is some(shared) { shared } else { Notify.new() }
  @readers_bell = if mode is :read { bell } else { none }
  @waiters[ticket] = bell
  bell
}

internal fn Bells.waiter_count(self) -> Size { @waiters.size }

internal fn Bells.has(self, ticket: Ticket) -> Bool { @waiters.has(ticket) }

internal fn Bells.remove(edit self, ticket: Ticket) {
  claim every other: Ticket { @has(other) == ((old self).has(other) and other != ticket) }

  @waiters.swap_remove(ticket)
}

internal fn Bells.admit(edit self, ticket: Ticket) {
  claim every other: Ticket { @has(other) == ((old self).has(other) and other != ticket) }

  bell = @waiters.swap_remove(ticket) else return
  if @due is some(earlier) and earlier != bell { earlier.wake_all() }
  @due = bell
}

// Returns the bell that the caller has to ring, once it has let go of the lock.
internal fn Bells.take_due(edit self) -> Notify? { @due.take() }

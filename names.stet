// What a trace calls each visitor. A plain reader draws a new ticket when it asks to upgrade, but
// its visit goes on, and keeps the name that it began with.

import ./events { Visit }
import ./line { Ticket }

internal type Names { first_visits: Map<Ticket, Visit> = Map() }

internal fn Names.new() -> Names { Names {} }

internal fn Names.of(self, visit: Visit) -> Visit {
  if visit.is_at_desk() and @first_visits.get(visit.number) is some(first) { first } else { visit }
}

internal fn Names.pass_on(edit self, visit: Visit, ticket: Ticket) {
  @first_visits[ticket] = @of(visit)
  @forget(visit)
}

internal fn Names.forget(edit self, visit: Visit) {
  if visit.is_at_desk() { @first_visits.swap_remove(visit.number) }
}

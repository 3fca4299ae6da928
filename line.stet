// A line of waiters, in the order that they arrived.

// Each arrival at a gate draws a higher ticket than any before it.
internal type Ticket = Int

internal type Line { tickets: Deque<Ticket> = Deque() }
  claim is_rising(@tickets.items())

internal fn Line.new() -> Line {
  claim result.all().is_empty()

  Line {}
}

internal fn Line.join(edit self, ticket: Ticket) {
  proved require @is_before(ticket)
  claim @all() == old @all() + [ticket]

  @tickets.push_back(ticket)
}

internal fn Line.first(self) -> Ticket? {
  claim result == @all().first()
  claim every other in @all() { result is some(first) and first <= other }

  @tickets.first()
}

internal fn Line.remove_first(edit self) {
  proved require not @all().is_empty()
  claim @all() == (old @all())[1..]
  claim every other in @all() { (old @all())[0] < other }

  @tickets.pop_front()
}

internal spec fn Line.all(self) -> [Ticket] { @tickets.items() }

internal spec fn Line.is_before(self, ticket: Ticket) -> Bool {
  every other in @all() { other < ticket }
}

internal spec fn Line.has_none_before(self, ticket: Ticket) -> Bool {
  every other in @all() { other >= ticket }
}

spec fn is_rising(tickets: [Ticket]) -> Bool {
  every i in 0..tickets.size {
    every j in 0..i { tickets[j] < tickets[i] }
  }
}

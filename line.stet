// A line of waiters, in the order that they arrived.

// Each arrival at a gate draws a higher ticket than any before it.
internal type Ticket = Int

internal type Line { tickets: Deque<Ticket> = Deque() }
  claim is_rising(@tickets.items())

internal fn Line.new() -> Line {
  claim result.all().is_empty()

  Line {}
}

internal fn Line.join(edit self, ticket: Ticket) {
  proved require @is_before(ticket)
  claim @all() == old @all() + [ticket]

  @tickets.push_back(ticket)
}

internal fn Line.size(self) -> Size { @tickets.size }

internal fn Line.has(self, ticket: Ticket) -> Bool {
  claim result == @all().has(ticket)

  @find(ticket) is not none
}

internal fn Line.first(self) -> Ticket? {
  claim result == @all().first()
  claim every other in @all() { result is some(first) and first <= other }

  @tickets.first()
}

internal fn Line.remove_first(edit self) {
  proved require not @all().is_empty()
  claim @all() == (old @all())[1..]
  claim every other: Ticket {
    (old @all()).has(other) == (@all().has(other) or other == (old @all())[0])
  }

  claim every other in @all() { (old @all())[0] < other }

  @tickets.pop_front()
}

// Takes a ticket out of the line, wherever it stands. Returns false if it isn't there.
internal fn Line.remove(edit self, ticket: Ticket) -> Bool {
  claim result == (old @all()).has(ticket)
  claim @all().size == old @all().size - Int(result)
  claim every other: Ticket {
    @all().has(other) == ((old @all()).has(other) and other != ticket)
  }

  at = @find(ticket) else return false
  @tickets.remove(at)
  true
}

fn Line.find(self, ticket: Ticket) -> Size? {
  claim if result is some(at) { at < @all().size and @all()[at] == ticket }
  claim if result is none { not @all().has(ticket) }

  var low = 0, high = @tickets.size
  while low < high {
    invariant every at in 0..@all().size {
      if @all()[at] == ticket { low <= at < high }
    }

    decreases high - low

    middle = (low + high) / 2
    if @tickets[middle] == ticket { return middle }
    if @tickets[middle] < ticket { low = middle + 1 } else { high = middle }
  }

  none
}

internal spec fn Line.all(self) -> [Ticket] { @tickets.items() }

internal spec fn Line.first_except(self, gone: Ticket?) -> Ticket? {
  claim if result is some(first) { @all().has(first) and first != gone }
  claim every other in @all() { other == gone or (result is some(first) and first <= other) }

  if @all().first() == gone { @all().get(1) } else { @all().first() }
}

internal spec fn Line.is_before(self, ticket: Ticket) -> Bool {
  every other in @all() { other < ticket }
}

internal spec fn Line.has_none_before(self, ticket: Ticket) -> Bool {
  every other in @all() { other >= ticket }
}

internal spec fn Line.is_within(self, line: Line) -> Bool {
  every ticket in @all() { line.all().has(ticket) }
}

internal spec fn Line.is_apart_from(self, line: Line) -> Bool {
  every ticket in @all() {
    every other in line.all() { ticket != other }
  }
}

// A line that has nobody who isn't in another is no longer, and is as long only if it's the same.
internal proof fn shorter_if_within(line: Line, other: Line) {
  require line.is_within(other)
  claim line.all().size <= other.all().size
  claim if other.is_within(line) { line.all() == other.all() }

  pigeonhole(line.all(), ticket => ticket, other.all())
  if other.is_within(line) {
    same_members_sorted(line.all(), other.all(), (a, b) => a < b)
  }
}

spec fn is_rising(tickets: [Ticket]) -> Bool {
  every i in 0..tickets.size {
    every j in 0..i { tickets[j] < tickets[i] }
  }
}

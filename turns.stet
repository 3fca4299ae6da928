// Decides whose turn it is. This is the gate's whole policy, with no locks, waits or clocks.

import ./line { Line, Ticket }

internal type Mode = read | write

// Who has the right to write.
type Holder = nobody | writing(Ticket)

internal type Turns {
  next_ticket: Ticket = 0,
  holder: Holder = :nobody,
  readers_inside: Size = 0,
  readers: Line = Line.new(),
  writers: Line = Line.new(),
  // Those whom the latest change let in, in order.
  internal readonly admitted: List<Ticket> = [],
}
  // A writer is alone inside.
  claim if @holder is :writing(_) { @readers_inside == 0 }
  // A newcomer stands behind everyone else.
  claim @readers.is_before(@next_ticket), @writers.is_before(@next_ticket)
  claim if @holder is :writing(ticket) { ticket < @next_ticket }
  // Nobody stands in two lines.
  claim @readers.is_apart_from(@writers)
  // Whoever has the right to write arrived before all who are waiting for it.
  claim if @holder is :writing(ticket) { @writers.has_none_before(ticket) }
  // Nobody is left waiting when it's their turn.
  claim every pub method { @is_settled() }
  // A waiting reader sits through at most one writer, since the end of a writer's turn lets all of
  // them in.
  claim every pub method {
    if old @holder is :writing(_) and @holder != old @holder { @readers.all().is_empty() }
  }
  // At any other time, nobody gets in ahead of a writer who was already waiting.
  claim every pub method {
    if old @holder is not :writing(_) {
      every ticket in @admitted { @writers.has_none_before(ticket) }
    }
  }

internal fn Turns.new() -> Turns { Turns {} }

// Returns the newcomer's ticket, which is in `admitted` if there's no need to wait.
internal fn Turns.arrive(edit self, mode: Mode) -> Ticket {
  claim result == old @next_ticket and @next_ticket == result + 1
  claim @reader_count() == old @reader_count() + Int(mode is :read)
  claim @waiter_count() + @admitted.size == old @waiter_count() + 1

  @admitted.clear()
  ticket = @next_ticket
  @next_ticket += 1
  match mode {
    :read => @readers.join(ticket)
    :write => @writers.join(ticket)
  }

  @admit()
  ticket
}

internal fn Turns.leave_reading(edit self) {
  claim @reader_count() == old @reader_count() - 1
  claim @waiter_count() + @admitted.size == old @waiter_count()

  if @readers_inside == 0 { panic("a reader left a gate that had none inside") }
  @admitted.clear()
  @readers_inside -= 1
  @admit()
}

internal fn Turns.leave_writing(edit self) {
  claim @reader_count() == old @reader_count()
  claim @waiter_count() + @admitted.size == old @waiter_count()

  if @holder is not :writing(_) { panic("a writer left a gate that had none inside") }
  @admitted.clear()
  @holder = :nobody
  @admit_readers_before(@next_ticket)
  @admit()
}

// Takes a waiter out of its line, and lets in those who were only waiting because of it. Returns
// false if it isn't waiting, as when it has just been let in.
internal fn Turns.withdraw(edit self, ticket: Ticket) -> Bool {
  claim result == (old self).is_waiting(ticket)
  claim not @is_waiting(ticket)
  claim @reader_count() == old @reader_count() - Int((old @readers.all()).has(ticket))
  claim @waiter_count() + @admitted.size == old @waiter_count() - Int(result)

  // Nobody who's inside is put out, and nobody joins a writer.
  claim @readers_inside >= old @readers_inside
  claim if old @holder is :writing(_) { @holder == old @holder and @admitted.is_empty() }

  @admitted.clear()
  was_waiting = @readers.remove(ticket) or @writers.remove(ticket)
  @admit()
  was_waiting
}

// Lets in everyone whose turn has come.
fn Turns.admit(edit self) {
  if @holder is :writing(_) { return }

  @admit_readers_before(@writers.first() else @next_ticket)
  if @readers_inside == 0 and @writers.first() is some(ticket) {
    @writers.remove_first()
    @holder = :writing(ticket)
    @admitted.push(ticket)
  }
}

fn Turns.admit_readers_before(edit self, limit: Ticket) {
  proved require @holder is not :writing(_)

  while @readers.first() is some(ticket) and ticket < limit {
    invariant @readers.is_before(@next_ticket), @readers.is_apart_from(@writers)
    invariant @reader_count() == old @reader_count()
    invariant @readers.all().size + @admitted.size == old (@readers.all().size + @admitted.size)
    invariant @admitted[..old @admitted.size] == old @admitted
    invariant every i in old @admitted.size..@admitted.size { @admitted[i] < limit }
    decreases @readers.all().size

    @readers.remove_first()
    @readers_inside += 1
    @admitted.push(ticket)
  }
}

// Whether everyone who's waiting has a reason to. A reader waits only for a writer who's inside or
// came first, and the first writer only for someone who's inside.
spec fn Turns.is_settled(self) -> Bool {
  if @holder is :writing(_) { return true }

  match @writers.all().first() {
    some(writer) => @readers.has_none_before(writer) and @readers_inside > 0
    none => @readers.all().is_empty()
  }
}

spec fn Turns.is_waiting(self, ticket: Ticket) -> Bool {
  @readers.all().has(ticket) or @writers.all().has(ticket)
}

// The readers who are inside or waiting.
spec fn Turns.reader_count(self) -> Int { @readers_inside + @readers.all().size }

spec fn Turns.waiter_count(self) -> Int { @readers.all().size + @writers.all().size }

// Decides whose turn it is. This is the gate's whole policy, with no locks, waits or clocks.

part proofs/never_came

import ./events { Mode }
import ./line { Line, Ticket, shorter_if_within }

// Who has the right to write. Asking to upgrade draws a second ticket, which the readers who come
// later have to wait behind.
internal type Holder = nobody | upgradable(Ticket) | upgrading(Ticket, Ticket) | writing(Ticket)

internal fn Holder.ticket(self) -> Ticket? {
  match self {
    :nobody => none
    :upgradable(ticket) | :upgrading(ticket, _) | :writing(ticket) => ticket
  }
}

internal type Turns {
  internal readonly next_ticket: Ticket = 0,
  internal readonly holder: Holder = :nobody,
  // A plain reader that's waiting to upgrade. It's still inside, and stands in `writers` too.
  internal readonly upgrading_reader: Ticket? = none,
  internal readonly readers_inside: Size = 0,  // This leaves out those two.
  internal readonly readers: Line = Line.new(),
  // These two are served as one line, by ticket. They're apart as only writers hold readers back.
  upgraders: Line = Line.new(),
  internal readonly writers: Line = Line.new(),
  // Those whom the latest change let in, in order.
  internal readonly admitted: List<Ticket> = [],
}
  // A writer is alone inside.
  claim if @holder is :writing(_) { @readers_inside == 0 }
  // A newcomer stands behind everyone else.
  claim @readers.is_before(@next_ticket)
  claim @upgraders.is_before(@next_ticket), @writers.is_before(@next_ticket)
  claim if @holder.ticket() is some(ticket) { ticket < @next_ticket }
  claim if @holder is :upgrading(_, since) { since < @next_ticket }
  // Nobody stands in two lines.
  claim @readers.is_apart_from(@upgraders), @readers.is_apart_from(@writers)
  claim @upgraders.is_apart_from(@writers)
  claim if @holder.ticket() is some(ticket) { not @readers.all().has(ticket) }
  // Whoever has the right to write arrived before all who are waiting for it.
  claim if @holder.ticket() is some(ticket) {
    @upgraders.has_none_before(ticket + 1) and @writers.has_none_before(ticket + 1)
  }
  // The holder keeps that right until it lets go, so no writer comes between a read and its
  // upgrade.
  claim every pub method except [release, downgrade] {
    if old @holder is not :nobody { @holder.ticket() == old @holder.ticket() }
  }
  // An upgrading reader is the first writer in line, and no other writes or upgrades beside it.
  claim if @upgrading_reader is some(ticket) {
    @writers.all().has(ticket)
      and @writers.has_none_before(ticket)
      and @holder is :nobody | :upgradable(_)
  }
  claim every pub method except [upgrade_reader] {
    @upgrading_reader is none or @upgrading_reader == old @upgrading_reader
  }
  // Nobody loses their place in line, except by getting what they asked for.
  claim every pub method except [withdraw] {
    every ticket: Ticket, mode: Mode {
      if (old self).is_in_line(ticket, mode) { @is_in_line_or_admitted(ticket, mode) }
    }
  }
  claim every pub method except [withdraw, release, downgrade] {
    if old @holder is :upgrading(ticket, _) {
      @holder == old @holder or (@holder == :writing(ticket) and @admitted.has(ticket))
    }
  }
  claim every pub method except [withdraw, release, downgrade] {
    @keeps_places(old self, gone: none)
  }
  // Nobody is left waiting when it's their turn.
  claim every pub method { @is_settled() }
  // A waiting reader sits through at most one writer, since the end of a writer's turn lets all of
  // them in.
  claim every pub method {
    if old @holder is :writing(_) and @holder != old @holder { @readers.all().is_empty() }
  }
  // At any other time, nobody gets in ahead of a writer who was already waiting.
  claim every pub method {
    if old @holder is not :writing(_) {
      every ticket in @admitted { ticket < @first_writer() }
    }
  }
  // `admitted` lists only those who are in, and has the readers in the order that they stood.
  claim every pub method { @is_admitted_in_order() }
  claim every pub method {
    every ticket in @admitted { not @is_waiting(ticket) }
  }
  // Nobody joins a line except by arriving.
  claim every pub method except [arrive, upgrade, upgrade_reader] {
    @has_no_new_waiter_since(old self)
  }
  claim every pub method { @next_ticket >= old @next_ticket }
  // A writer's turn ends only by its own step.
  claim every pub method except [release, downgrade] { not @has_ended_turn_since(old self) }

internal fn Turns.new() -> Turns { Turns {} }

// Returns the newcomer's ticket, which is in `admitted` if there's no need to wait.
internal fn Turns.arrive(edit self, mode: Mode) -> Ticket {
  claim result == old @next_ticket and @next_ticket == result + 1
  claim @is_in_line_or_admitted(result, mode)
  claim @reader_count() == old @reader_count() + Int(mode is :read)
  claim @waiter_count() + @admitted.size == old @waiter_count() + 1
  claim @readers_inside == old @readers_inside + @readers_admitted()
  claim every other: Ticket, line: Mode {
    if @is_in_line(other, line) {
      (old self).is_in_line(other, line) or (other == result and line == mode)
    }
  }

  claim every other in @writers.all() {
    (old @writers.all()).has(other) or (other == result and mode is :write)
  }

  // A newcomer lets nobody else in, and a reader gets in unless a writer is inside or waiting.
  claim if (old self).is_settled() {
    (@admitted == [] or @admitted == [result])
      and (old @holder is :nobody or @holder == old @holder)
  }

  claim if mode is :read { @admitted.has(result) == (old self).is_free_to_read() }

  // Letting the waiters in mustn't allocate, and it may be all the readers and one more at once.
  @admitted.clear()
  @admitted.reserve(@readers.size() + 2)
  ticket = @next_ticket
  @next_ticket += 1
  match mode {
    :read => @readers.join(ticket)
    :upgradable => @upgraders.join(ticket)
    :write => @writers.join(ticket)
  }

  @admit()
  ticket
}

// Whether no writer is inside or waiting, so that a reader would get in at once.
internal fn Turns.is_free_to_read(self) -> Bool {
  claim result == (@writers.all().is_empty() and @holder is not :writing(_) | :upgrading(_, _))

  @writers.first() is none and @holder is :nobody | :upgradable(_)
}

// Counts readers that came in some other way, and that will leave by `leave_reading`.
internal fn Turns.add_readers(edit self, count: Size) {
  claim @reader_count() == old @reader_count() + count
  claim @readers_inside == old @readers_inside + count + @readers_admitted()
  claim if (old self).is_settled() { @admitted.is_empty() }

  if not @is_free_to_read() { panic("readers got in past a writer") }
  @admitted.clear()
  @readers_inside += count
  @admit()
}

internal fn Turns.leave_reading(edit self, count: Size = 1) {
  claim @reader_count() == old @reader_count() - count
  claim @waiter_count() + @admitted.size == old @waiter_count()
  claim @readers_inside == old @readers_inside - count + @readers_admitted()
  claim if (old self).is_settled() { @readers_admitted() == 0 }

  if @readers_inside < count { panic("more readers left a gate than were inside") }
  @admitted.clear()
  @readers_inside -= count
  @admit()
}

internal fn Turns.is_held_by(self, ticket: Ticket) -> Bool { @holder.ticket() == ticket }

// The holder leaves.
internal fn Turns.release(edit self) {
  claim @holder.ticket() != old @holder.ticket()
  claim @reader_count() == old @reader_count()
  claim @waiter_count() + @admitted.size == old (@waiter_count() - Int(@holder is :upgrading(_, _)))
  claim @readers_inside == old @readers_inside + @readers_admitted()
  claim @is_outcome_of(old self, :nobody, none)
  claim @keeps_places(old self, gone: old @holder.ticket())

  @pass_on()
}

// The holder stays on as a plain reader.
internal fn Turns.downgrade(edit self) {
  // No writer comes between its writing and its reading.
  claim @readers_inside > 0
  claim @reader_count() == old @reader_count() + 1
  claim @waiter_count() + @admitted.size == old (@waiter_count() - Int(@holder is :upgrading(_, _)))
  claim @readers_inside == old @readers_inside + 1 + @readers_admitted()
  claim @keeps_places(old self, gone: old @holder.ticket())

  @pass_on(stays_to_read: true)
}

// The upgradable holder asks to write. It's in `admitted` if no other reader is inside.
//
// An upgrading reader has to be withdrawn first, or each would wait for the other to leave.
internal fn Turns.upgrade(edit self) {
  proved require @upgrading_reader is none
  claim @holder is :upgrading(_, _) | :writing(_)
  claim (@holder is :writing(_)) == (@holder.ticket() is some(ticket) and @admitted.has(ticket))
  claim @has_lines_within(old self)

  claim @reader_count() == old @reader_count()
  claim @waiter_count() + @admitted.size == old @waiter_count() + 1
  claim @readers_inside == old @readers_inside + @readers_admitted()

  :upgradable(ticket) = @holder else panic("an upgrade came from a visitor with no right to one")
  @admitted.clear()
  @holder = :upgrading(ticket, @next_ticket)
  @next_ticket += 1
  @admit()
}

// One of the plain readers inside asks to write. Returns its new ticket, which is in `admitted` if
// nobody else is inside. It can't stand behind a writer, who would be waiting for it to leave.
internal fn Turns.upgrade_reader(edit self) -> Ticket {
  proved require @is_free_to_read() and @readers_inside > 0
  claim result == old @next_ticket and @next_ticket == result + 1
  claim @is_in_line_or_admitted(result, :write) and @is_upgrading_or_writing(result)
  claim @reader_count() == old @reader_count() - 1
  claim @waiter_count() + @admitted.size == old @waiter_count() + 1
  claim @readers_inside == old @readers_inside - 1 + @readers_admitted()
  claim every other: Ticket, line: Mode {
    if @is_in_line(other, line) {
      (old self).is_in_line(other, line) or (other == result and line is :write)
    }
  }

  // It lets nobody else in, and writes at once exactly when it's alone.
  claim if (old self).is_settled() {
    if old @readers_inside == 1 and old @holder is :nobody {
      @admitted == [result]
    } else {
      @admitted == [] and @holder == old @holder
    }
  }

  @admitted.clear()
  ticket = @next_ticket
  @next_ticket += 1
  @writers.join(ticket)
  @upgrading_reader = ticket
  @readers_inside -= 1
  @admit()
  ticket
}

// Takes a waiter out of its line or calls off its upgrade, and lets in those who were only waiting
// because of it. Returns false if it isn't waiting, as when it has just been let in.
internal fn Turns.withdraw(edit self, ticket: Ticket) -> Bool {
  spec reads_again = Int(old @upgrading_reader == ticket)
  claim result == (old self).is_waiting(ticket)
  claim not @is_waiting(ticket)
  claim @reader_count() == old @reader_count() - Int((old @readers.all()).has(ticket)) + reads_again
  claim @waiter_count() + @admitted.size == old @waiter_count() - Int(result)

  // Everyone else keeps their place, or is let in.
  claim every other: Ticket, mode: Mode {
    if other != ticket and (old self).is_in_line(other, mode) {
      @is_in_line_or_admitted(other, mode)
    }
  }

  claim if old @holder is :upgrading(other, _) and other != ticket {
    @holder == old @holder or (@holder == :writing(other) and @admitted.has(other))
  }

  claim @keeps_places(old self, gone: ticket)

  // Exactly those get in whose turn it is without it.
  claim @is_outcome_of(old self, (old @holder).without_upgrade_of(ticket), ticket)

  // A reader was holding nobody back.
  claim if (old self).is_settled() and (old self).is_in_line(ticket, :read) { @admitted.is_empty() }

  // Nobody who's inside is put out, and nobody joins a writer.
  claim @readers_inside == old @readers_inside + reads_again + @readers_admitted()
  claim if old @upgrading_reader == ticket { @readers_inside > 0 and @holder is not :writing(_) }
  claim if old @holder is :writing(_) { @holder == old @holder and @admitted.is_empty() }

  @admitted.clear()
  if @upgrading_reader == ticket {
    @upgrading_reader = none
    @readers_inside += 1
  }

  was_waiting = @call_off_upgrade(ticket)
    or @readers.remove(ticket)
    or @upgraders.remove(ticket)
    or @writers.remove(ticket)
  @admit()
  was_waiting
}

fn Turns.call_off_upgrade(edit self, ticket: Ticket) -> Bool {
  if not (@holder is :upgrading(holder, _) and holder == ticket) { return false }
  @holder = :upgradable(ticket)
  true
}

// Takes the right to write from its holder, and gives it to the next in line if their turn has
// come.
fn Turns.pass_on(edit self, stays_to_read: Bool = false) {
  if @holder is :nobody { panic("nobody has the right to write") }
  @admitted.clear()
  was_writing = @holder is :writing(_)
  @holder = :nobody
  if stays_to_read { @readers_inside += 1 }
  if was_writing { @admit_readers_before(@next_ticket) }
  @admit()
}

// Lets in everyone whose turn has come.
fn Turns.admit(edit self) {
  if @holder is :writing(_) { return }

  first_writer = @first_writer()
  @admit_readers_before(first_writer)
  match @holder {
    :nobody => if @upgraders.first() is some(ticket) and ticket < first_writer {
      @upgraders.remove_first()
      @holder = :upgradable(ticket)
      @admitted.push(ticket)
    } else if @readers_inside == 0 and @writers.first() is some(ticket) {
      @writers.remove_first()
      @upgrading_reader = none  // If there was one, this is it.
      @holder = :writing(ticket)
      @admitted.push(ticket)
    }
    :upgrading(ticket, _) => if @readers_inside == 0 {
      @holder = :writing(ticket)
      @admitted.push(ticket)
    }
    :upgradable(_) | :writing(_) => {}
  }
}

// Returns the ticket of the earliest waiting writer or upgrade, or the next ticket if there's none.
fn Turns.first_writer(self) -> Ticket {
  claim @writers.has_none_before(result)
  claim if @holder is :upgrading(_, since) { result <= since }

  first = @writers.first() else @next_ticket
  if @holder is :upgrading(_, since) { min(first, since) } else { first }
}

fn Turns.admit_readers_before(edit self, limit: Ticket) {
  proved require @holder is not :writing(_)
  spec line = old @readers.all()
  spec inside = old @readers_inside
  claim 0 <= @readers_inside - inside <= line.size
  claim @admitted == old @admitted + line[..@readers_inside - inside]
  claim @readers.all() == line[@readers_inside - inside..]
  claim (@readers_inside == inside) == (old @readers).has_none_before(limit)
  claim every ticket: Ticket {
    @readers.all().has(ticket) == (line.has(ticket) and ticket >= limit)
  }

  while @readers.first() is some(ticket) and ticket < limit {
    invariant @readers.is_apart_from(@upgraders), @readers.is_apart_from(@writers)
    invariant if @holder.ticket() is some(holder) { not @readers.all().has(holder) }
    invariant @admitted == old @admitted + line[..@readers_inside - inside]
    invariant @readers.all() == line[@readers_inside - inside..]
    invariant every i in old @admitted.size..@admitted.size { @admitted[i] < limit }

    decreases @readers.all().size

    @readers.remove_first()
    @readers_inside += 1
    @admitted.push(ticket)
  }
}

spec fn Holder.without_upgrade_of(self, ticket: Ticket) -> Holder {
  if self is :upgrading(holder, _) and holder == ticket { :upgradable(ticket) } else { self }
}

// Says who's in line and who holds, after `holder` has replaced the last one, `gone` has left its
// line, and all have been let in whose turn that made it.
spec fn Turns.is_outcome_of(self, before: Turns, holder: Holder, gone: Ticket?) -> Bool {
  writer = before.writers.first_except(gone) else before.next_ticket
  limit = match holder {
    :writing(_) => none
    :upgrading(_, since) => some(min(writer, since))
    :nobody | :upgradable(_) =>
      some(if before.holder is :writing(_) { before.next_ticket } else { writer })
  }

  is_empty = before.readers_inside == 0
    and (before.upgrading_reader is none or before.upgrading_reader != gone)
    and every reader in before.readers.all() { reader == gone or reader >= (limit else reader) }

  next_holder = match holder {
    :nobody => if before.upgraders.first_except(gone) is some(next) and next < writer {
      Holder.upgradable(next)
    } else if is_empty and writer < before.next_ticket {
      Holder.writing(writer)
    } else {
      holder
    }
    :upgrading(ticket, _) => if is_empty { Holder.writing(ticket) } else { holder }
    :upgradable(_) | :writing(_) => holder
  }

  @holder == next_holder and @next_ticket == before.next_ticket and every ticket: Ticket {
    stays = ticket != gone and @holder.ticket() != ticket
    @readers.all().has(ticket)
        == (before.readers.all().has(ticket) and stays and ticket >= (limit else ticket))
      and @upgraders.all().has(ticket) == (before.upgraders.all().has(ticket) and stays)
      and @writers.all().has(ticket) == (before.writers.all().has(ticket) and stays)
  }
}

// Whether everyone who's waiting has a reason to.
internal spec fn Turns.is_settled(self) -> Bool {
  if @holder is :writing(_) { return true }

  // Each waiting reader is behind a waiting writer or an upgrade.
  readers_are_held = every reader in @readers.all() {
    (@writers.all().first() is some(writer) and writer <= reader)
      or (@holder is :upgrading(_, since) and since <= reader)
  }

  readers_are_held and match @holder {
    :upgrading(_, _) => @readers_inside > 0
    :nobody => match @writers.all().first() {
      some(writer) => @readers_inside > 0 and @upgraders.has_none_before(writer)
      none => @upgraders.all().is_empty()
    }
    :upgradable(_) | :writing(_) => true
  }
}

// How many of `admitted` are plain readers. They come before a new holder.
internal spec fn Turns.readers_admitted(self) -> Int {
  @admitted.size - Int(@admitted.size > 0 and @holder.ticket() == @admitted[@admitted.size - 1])
}

internal spec fn Turns.is_admitted_in_order(self) -> Bool {
  every j in 0..@readers_admitted() {
    @readers.has_none_before(@admitted[j] + 1) and every i in 0..j { @admitted[i] < @admitted[j] }
  }
}

internal spec fn Turns.is_in_line(self, ticket: Ticket, mode: Mode) -> Bool {
  match mode {
    :read => @readers.all().has(ticket)
    :upgradable => @upgraders.all().has(ticket)
    :write => @writers.all().has(ticket)
  }
}

spec fn Turns.is_in_line_or_admitted(self, ticket: Ticket, mode: Mode) -> Bool {
  has_its_place = match mode {
    :read => @holder is not :writing(_)
    :upgradable => @holder == :upgradable(ticket)
    :write => @holder == :writing(ticket)
  }

  @is_in_line(ticket, mode) or (@admitted.has(ticket) and has_its_place)
}

internal spec fn Turns.is_waiting(self, ticket: Ticket) -> Bool {
  @is_in_line(ticket, :read)
    or @is_in_line(ticket, :upgradable)
    or @is_in_line(ticket, :write)
    or (@holder is :upgrading(holder, _) and holder == ticket)
}

internal spec fn Turns.has_no_new_waiter_since(self, before: Turns) -> Bool {
  @has_lines_within(before)
    and (@holder is not :upgrading(_, _) or @holder == before.holder)
    and (@upgrading_reader is none or @upgrading_reader == before.upgrading_reader)
}

spec fn Turns.has_lines_within(self, other: Turns) -> Bool {
  @readers.is_within(other.readers)
    and @upgraders.is_within(other.upgraders)
    and @writers.is_within(other.writers)
}

// Whether it's in line for the right to write or has it, and if `mode` is `write`, is waiting to
// write or is writing.
internal spec fn Turns.has_place(self, ticket: Ticket, mode: Mode) -> Bool {
  match mode {
    :read => false
    :upgradable => @upgraders.all().has(ticket) or @holder.ticket() == ticket
    :write => @writers.all().has(ticket)
      or (@holder is :upgrading(holder, _) | :writing(holder) and holder == ticket)
  }
}

internal spec fn Turns.is_upgrading_or_writing(self, ticket: Ticket) -> Bool {
  @upgrading_reader == ticket or @holder == :writing(ticket)
}

// All who had such a place still do, apart from any that's `gone`. An upgrading reader stays inside
// until it writes, so no other writer comes between its reading and its writing.
internal spec fn Turns.keeps_places(self, before: Turns, gone: Ticket?) -> Bool {
  every ticket: Ticket {
    keeps_write = @has_place(ticket, :write) or not before.has_place(ticket, :write)
    keeps_right = @has_place(ticket, :upgradable) or not before.has_place(ticket, :upgradable)
    stays_inside = @is_upgrading_or_writing(ticket) or before.upgrading_reader != ticket
    ticket == gone or (keeps_write and keeps_right and stays_inside)
  }
}

// Whether a writer is inside, or one with an earlier ticket is waiting.
internal spec fn Turns.has_writer_before(self, ticket: Ticket) -> Bool {
  @holder is :writing(_)
    or (@holder is :upgrading(_, since) and since <= ticket)
    or (@writers.all().first() is some(writer) and writer <= ticket)
}

internal spec fn Turns.has_ended_turn_since(self, before: Turns) -> Bool {
  before.holder is :writing(_) and @holder != before.holder
}

// The readers who are inside or waiting.
internal spec fn Turns.reader_count(self) -> Int { @readers_inside + @readers.all().size }

spec fn Turns.waiter_count(self) -> Int {
  @readers.all().size
    + @upgraders.all().size
    + @writers.all().size
    + Int(@holder is :upgrading(_, _))
}

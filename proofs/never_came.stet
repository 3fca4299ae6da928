// Proves that a waiter who gives up leaves the turns as if it had never come, by running both
// histories side by side.

part of turns

// What the others may do while it waits. A new upgrade isn't here, as it can really get in sooner:
// it needn't wait for the readers whom the waiter is holding back.
internal type Meanwhile = arrive(Mode) | leave_reading | release | downgrade | give_up(Ticket)

// Returns the turns after a visitor has waited and given up, and those where it never came. Returns
// none if it got in, or if someone gave up who only had to wait because of it.
internal fn with_and_without(turns: Turns, mode: Mode, steps: [Meanwhile]) -> (Turns, Turns)? {
  proved require turns.is_settled()
  claim if result is some((real, without)) { real.stands_as(without) }

  var real = copy turns
  ticket = real.arrive(mode)
  if real.admitted.has(ticket) { return none }
  give_up_after(steps, ticket, real, turns.with_ticket_skipped())
}

// The same for a holder that waits to upgrade.
internal fn with_and_without_upgrade(turns: Turns, steps: [Meanwhile]) -> (Turns, Turns)? {
  proved require turns.is_settled() and turns.upgrading_reader is none
  claim if result is some((real, without)) { real.stands_as(without) }

  var real = copy turns
  real.upgrade()
  :upgrading(ticket, _) = real.holder else return none
  give_up_after(steps, ticket, real, turns.with_ticket_skipped())
}

// The same for a plain reader that waits to upgrade, and in the other history just keeps reading.
internal fn with_and_without_readers_upgrade(turns: Turns, steps: [Meanwhile]) -> (Turns, Turns)? {
  proved require turns.is_settled() and turns.is_free_to_read() and turns.readers_inside > 0
  claim if result is some((real, without)) { real.stands_as(without) }

  var real = copy turns
  ticket = real.upgrade_reader()
  if real.admitted.has(ticket) { return none }
  give_up_after(steps, ticket, real, turns.with_ticket_skipped())
}

// The same visitors are inside, and the same ones are waiting in the same order.
spec fn Turns.stands_as(self, other: Turns) -> Bool {
  @holder == other.holder
    and @upgrading_reader == other.upgrading_reader
    and @readers_inside == other.readers_inside
    and @readers.all() == other.readers.all()
    and @upgraders.all() == other.upgraders.all()
    and @writers.all() == other.writers.all()
    and @next_ticket == other.next_ticket
}

// With this, the others draw the same tickets in both histories.
fn Turns.with_ticket_skipped(self) -> Turns { Turns { ..self, next_ticket: @next_ticket + 1 } }

fn give_up_after(
  steps: [Meanwhile],
  ticket: Ticket,
  take real: Turns,
  take without: Turns,
) -> (Turns, Turns)? {
  proved require without.is_without(ticket, real)
  claim if result is some((after, other)) { after.stands_as(other) }

  for step in steps {
    // This is the whole argument: each step keeps the two histories in the same relation.
    invariant without.is_without(ticket, real)

    match step {
      :arrive(mode) => arrive_in_both(edit real, edit without, ticket, mode)
      :leave_reading => leave_both(edit real, edit without, ticket)
      :release => release_both(edit real, edit without, ticket)
      :downgrade => downgrade_both(edit real, edit without, ticket)
      :give_up(other) => if not withdraw_from_both(edit real, edit without, ticket, other) {
        return none
      }
    }

    if not real.has_waiter(ticket) { return none }
  }

  withdraw_at_last(edit real, without, ticket)
  (real, without)
}

fn arrive_in_both(edit real: Turns, edit without: Turns, ticket: Ticket, mode: Mode) {
  proved require without.is_without(ticket, real)
  claim without.is_without(ticket, real)

  _ = real.arrive(mode)
  _ = without.arrive(mode)
}

fn leave_both(edit real: Turns, edit without: Turns, ticket: Ticket) {
  proved require without.is_without(ticket, real)
  claim if real.is_waiting(ticket) { without.is_without(ticket, real) }

  proof compare_readers(real, without, ticket)
  real.leave_reading()
  without.leave_reading()
}

fn release_both(edit real: Turns, edit without: Turns, ticket: Ticket) {
  proved require without.is_without(ticket, real)
  claim if real.is_waiting(ticket) { without.is_without(ticket, real) }

  proof compare_readers(real, without, ticket)
  real.release()
  without.release()
}

fn downgrade_both(edit real: Turns, edit without: Turns, ticket: Ticket) {
  proved require without.is_without(ticket, real)
  claim if real.is_waiting(ticket) { without.is_without(ticket, real) }

  real.downgrade()
  without.downgrade()
}

// Returns false if the other one isn't waiting in the history without `ticket`.
fn withdraw_from_both(
  edit real: Turns,
  edit without: Turns,
  ticket: Ticket,
  other: Ticket,
) -> Bool {
  proved require without.is_without(ticket, real)
  claim if result and real.is_waiting(ticket) { without.is_without(ticket, real) }

  proof compare_readers(real, without, ticket)
  if not without.has_waiter(other) { return false }
  _ = real.withdraw(other)
  _ = without.withdraw(other)

  // Taking the holder first keeps the search short.
  prove if real.is_waiting(ticket) { without.has_holder_without(ticket, real) }
  prove if real.is_waiting(ticket) { without.has_readers_without(ticket, real) }
  true
}

fn withdraw_at_last(edit real: Turns, without: Turns, ticket: Ticket) {
  proved require without.is_without(ticket, real)
  claim real.stands_as(without)

  _ = real.withdraw(ticket)
  proof {
    shorter_if_within(real.readers, without.readers)
    shorter_if_within(real.upgraders, without.upgraders)
    shorter_if_within(real.writers, without.writers)
  }
}

fn Turns.has_waiter(self, ticket: Ticket) -> Bool {
  claim result == @is_waiting(ticket)

  @readers.has(ticket)
    or @upgraders.has(ticket)
    or @writers.has(ticket)
    or (@holder is :upgrading(holder, _) and holder == ticket)
}

// Any extra readers inside are those whom the waiter is holding back.
proof fn compare_readers(real: Turns, without: Turns, ticket: Ticket) {
  require without.has_readers_without(ticket, real)

  spec inside = real.readers_inside + Int(real.upgrading_reader == ticket)
  claim without.readers_inside >= inside
  claim if every other in real.readers.all() {
    other == ticket or without.readers.all().has(other)
  } {
    without.readers_inside == inside
  }

  kept = real.readers.all().filter(other => other != ticket)
  prove kept.size == real.readers.all().size - Int(real.readers.all().has(ticket))
  pigeonhole(without.readers.all(), other => other, kept)
  if every other in kept { without.readers.all().has(other) } {
    pigeonhole(kept, other => other, without.readers.all())
  }
}

// These turns are the real ones without the waiter, and with those whom only it holds back let in.
spec fn Turns.is_without(self, ticket: Ticket, real: Turns) -> Bool {
  @next_ticket == real.next_ticket
    and @is_settled()
    and real.is_settled()
    and real.is_waiting(ticket)
    and @upgrading_reader
      == (if real.upgrading_reader == ticket { none } else { real.upgrading_reader })
    and @has_readers_without(ticket, real)
    and @has_holder_without(ticket, real)
    and every other: Ticket {
      @writers.all().has(other) == (real.writers.all().has(other) and other != ticket)
        and @upgraders.all().has(other)
          == (real.upgraders.all().has(other) and other != ticket and @holder.ticket() != other)
    }
}

spec fn Turns.has_readers_without(self, ticket: Ticket, real: Turns) -> Bool {
  @reader_count()
      == real.reader_count()
        - Int(real.readers.all().has(ticket))
        + Int(real.upgrading_reader == ticket)
    and every other: Ticket {
      must_wait = real.holder is :writing(_) or other >= @first_writer()
      @readers.all().has(other) == (real.readers.all().has(other) and other != ticket and must_wait)
    }
}

spec fn Turns.has_holder_without(self, ticket: Ticket, real: Turns) -> Bool {
  match real.holder {
    :nobody => @holder is :nobody
      or (@holder is :upgradable(next) and next != ticket and real.upgraders.all().has(next))
    :upgrading(holder, since) => if holder == ticket {
      @holder == :upgradable(holder)
    } else {
      @holder == real.holder and since < ticket
    }
    :upgradable(_) | :writing(_) => @holder == real.holder
  }
}

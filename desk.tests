// The desk's proofs take each ticket to be its caller's own, so it refuses one that can't be.

import sim
import ./names { Names }

type Misuse =
  | leave_twice
  | leave_as_waiting_writer
  | upgrade_anothers
  | downgrade_anothers
  | upgrade_after_leaving

test "a ticket that's used for the wrong thing is refused" {
  sim.allow_panics(1)
  misuse = each(Misuse.all)
  expect tasks.isolated(() => commit(misuse)) fails tasks.StopReport { .. }
}

test "the same tickets can be used for the right things" {
  var desk = Desk.new(is_traced: false)
  (_, upgrader, writer) = desk.line_up()
  _ = desk.release(writer)
  expect desk.upgrade(upgrader, can_wait: true) is some((:waiting(_), _))
  expect desk.give_up(upgrader) is not none
  _ = desk.downgrade(upgrader)
  _ = desk.leave(Visit.at_desk(upgrader))
}

test "a traced desk keeps no name for a reader that has upgraded and left" {
  var desk = Desk.new(is_traced: true)
  _ = desk.begin_closing()  // This keeps the stripes out of it.
  var ticket = desk.arrive_to_read(can_wait: true).0
  for _ in 0..2 {
    some(:took_place(next, :inside, _)) =
      desk.upgrade_reader(Visit.at_desk(ticket), can_wait: true) else panic("it was alone")
    ticket = next
    _ = desk.downgrade(ticket)
  }

  _ = desk.leave(Visit.at_desk(ticket))
  expect desk.journal.names == Names.new()
}

fn commit(misuse: Misuse) {
  var desk = Desk.new(is_traced: false)
  (reader, _, writer) = desk.line_up()
  match misuse {
    :leave_twice => _ = desk.leave(Visit.at_desk(reader))
    :leave_as_waiting_writer => _ = desk.leave(Visit.at_desk(writer))
    :upgrade_anothers => _ = desk.upgrade(writer, can_wait: true)
    :downgrade_anothers => _ = desk.downgrade(reader)
    :upgrade_after_leaving => _ = desk.upgrade_reader(Visit.at_desk(reader), can_wait: true)
  }
}

// Returns the tickets of a reader that has opened the stripes and left, of an upgrader that's
// inside, and of a writer that's waiting.
fn Desk.line_up(edit self) -> (Ticket, Ticket, Ticket) {
  (reader, _, _) = @arrive_to_read(can_wait: true)
  _ = @leave(Visit.at_desk(reader))
  (upgrader, _, _) = @arrive(:upgradable, can_wait: true) else panic("it needn't close")
  (writer, _, _) = @arrive(:write, can_wait: true) else panic("it needn't close")
  (reader, upgrader, writer)
}

// The desk's proofs take each ticket to be its caller's own, so it refuses one that can't be.

import sim

type Misuse = leave_twice | leave_as_waiting_writer | upgrade_anothers | downgrade_anothers

test "a ticket that's used for the wrong thing is refused" {
  sim.allow_panics(1)
  misuse = each(Misuse.all)
  expect tasks.isolated(() => commit(misuse)) fails tasks.StopReport { .. }
}

test "the same tickets can be used for the right things" {
  var desk = Desk.new(is_traced: false)
  (_, upgrader, writer) = desk.line_up()
  _ = desk.release(writer)
  expect desk.upgrade(upgrader, can_wait: true) is some((:waiting(_), _))
  expect desk.give_up(upgrader) is not none
  _ = desk.downgrade(upgrader)
  _ = desk.leave(Visit.at_desk(upgrader))
}

fn commit(misuse: Misuse) {
  var desk = Desk.new(is_traced: false)
  (reader, _, writer) = desk.line_up()
  match misuse {
    :leave_twice => _ = desk.leave(Visit.at_desk(reader))
    :leave_as_waiting_writer => _ = desk.leave(Visit.at_desk(writer))
    :upgrade_anothers => _ = desk.upgrade(writer, can_wait: true)
    :downgrade_anothers => _ = desk.downgrade(reader)
  }
}

// Returns the tickets of a reader that has opened the stripes and left, of an upgrader that's
// inside, and of a writer that's waiting.
fn Desk.line_up(edit self) -> (Ticket, Ticket, Ticket) {
  (reader, _, _) = @arrive_to_read(can_wait: true)
  _ = @leave(Visit.at_desk(reader))
  (upgrader, _, _) = @arrive(:upgradable, can_wait: true) else panic("it needn't close")
  (writer, _, _) = @arrive(:write, can_wait: true) else panic("it needn't close")
  (reader, upgrader, writer)
}

test "readers share the gate, and a writer waits until they've left" {
  var turns = Turns.new()
  expect turns.enters(:read) and turns.enters(:read)
  writer = turns.arrive(:write)
  turns.leave_reading()
  expect turns.admitted == []
  turns.leave_reading()
  expect turns.admitted == [writer]
}

test "a reader doesn't pass a waiting writer" {
  var turns = Turns.new()
  expect turns.enters(:read)
  expect not turns.enters(:write)
  expect not turns.enters(:read)
}

test "all the waiting readers go in between two writers" {
  var turns = Turns.new()
  expect turns.enters(:write)
  early_reader = turns.arrive(:read)
  second_writer = turns.arrive(:write)
  third_writer = turns.arrive(:write)
  late_reader = turns.arrive(:read)

  turns.release()
  expect turns.admitted == [early_reader, late_reader]
  turns.leave_reading()
  turns.leave_reading()
  expect turns.admitted == [second_writer]
  turns.release()
  expect turns.admitted == [third_writer]
}

test "a writer that gives up frees just the readers that came before the next writer" {
  var turns = Turns.new()
  expect turns.enters(:read)
  impatient = turns.arrive(:write)
  early_reader = turns.arrive(:read)
  expect not turns.enters(:write)
  expect not turns.enters(:read)

  expect turns.withdraw(impatient)
  expect turns.admitted == [early_reader]
}

test "a waiter that has just been let in can't be withdrawn" {
  var turns = Turns.new()
  expect turns.enters(:write)
  reader = turns.arrive(:read)
  turns.release()
  expect not turns.withdraw(reader)
  expect not turns.enters(:write)
}

test "a waiter that gives up leaves the gate as if it had never come" (
  earlier: List<Mode>,
  impatient: Mode,
  later: List<Mode>,
) {
  var turns = Turns.new()
  for mode in earlier { _ = turns.arrive(mode) }

  // In the other history, the impatient one's ticket is skipped.
  var without = copy turns
  without.next_ticket += 1
  ticket = turns.arrive(impatient)
  if turns.admitted.has(ticket) { return }

  for mode in later { expect turns.arrive(mode) == without.arrive(mode) }
  expect turns.withdraw(ticket)
  turns.admitted.clear()
  without.admitted.clear()
  expect turns == without
}

// Its claim would also hold if it always returned none.
test "the proof of that covers others who come, leave and give up in the meantime" {
  var turns = Turns.new()
  expect turns.enters(:read) and turns.enters(:read) and turns.enters(:upgradable)
  steps: List<Meanwhile> = [:arrive(:read), :arrive(:write), :leave_reading, :give_up(5)]
  (real, without) = with_and_without_upgrade(turns, steps) else panic("it's covered")
  expect real.readers_inside == 2 and without.readers_inside == 2

  last = each(Meanwhile.release, :downgrade)
  (after, _) =
    with_and_without(turns, :write, steps + [:arrive(:upgradable), last]) else panic("it's covered")
  expect after.holder == :upgradable(6)
}

test "it covers a plain reader's upgrade too" {
  var turns = Turns.new()
  expect turns.enters(:read) and turns.enters(:read) and turns.enters(:read)
  steps: List<Meanwhile> = [:arrive(:read), :arrive(:write), :leave_reading]
  (real, _) = with_and_without_readers_upgrade(turns, steps) else panic("it's covered")
  expect real.readers_inside == 3
}

test "an upgrade doesn't wait for a reader that's held back by a writer who later gives up" {
  var turns = Turns.new()
  expect turns.enters(:upgradable)
  impatient = turns.arrive(:write)
  reader = turns.arrive(:read)
  turns.upgrade()
  expect turns.holder is :writing(_)
  expect turns.withdraw(impatient) and turns.admitted == []
  turns.release()
  expect turns.admitted == [reader]
}

test "the right to upgrade is held beside readers, by one at a time" {
  var turns = Turns.new()
  expect turns.enters(:upgradable)
  second = turns.arrive(:upgradable)
  expect turns.admitted == []
  expect turns.enters(:read)
  turns.downgrade()
  expect turns.admitted == [second]
}

test "an upgrade keeps its place ahead of a later writer, and readers come between them" {
  var turns = Turns.new()
  expect turns.enters(:read)
  upgrader = turns.arrive(:upgradable)
  expect not turns.enters(:write)
  reader = turns.arrive(:read)
  turns.upgrade()
  turns.leave_reading()
  expect turns.admitted == [upgrader]
  turns.release()
  expect turns.admitted == [reader]
}

test "an upgrade that's called off frees the readers behind it, and keeps its right" {
  var turns = Turns.new()
  expect turns.enters(:read)
  upgrader = turns.arrive(:upgradable)
  turns.upgrade()
  reader = turns.arrive(:read)
  expect turns.admitted == []
  expect turns.withdraw(upgrader)
  expect turns.admitted == [reader] and turns.is_held_by(upgrader)
}

test "a downgrade lets the waiting readers in, and not the next writer" {
  var turns = Turns.new()
  expect turns.enters(:write)
  expect not turns.enters(:write)
  reader = turns.arrive(:read)
  turns.downgrade()
  expect turns.admitted == [reader]
  turns.leave_reading()
  expect turns.admitted == []
}

test "a plain reader's upgrade waits for the others, and goes before later readers and writers" {
  var turns = Turns.new()
  expect turns.enters(:read) and turns.enters(:read)
  upgrade = turns.upgrade_reader()
  expect not turns.enters(:write) and not turns.enters(:upgradable)
  reader = turns.arrive(:read)
  turns.leave_reading()
  expect turns.admitted == [upgrade]
  turns.release()
  expect turns.admitted == [reader]
}

test "a plain reader whose upgrade is withdrawn still keeps the next writer out" {
  var turns = Turns.new()
  expect turns.enters(:read) and turns.enters(:upgradable)
  upgrade = turns.upgrade_reader()
  writer = turns.arrive(:write)
  expect turns.withdraw(upgrade)
  turns.release()
  expect turns.admitted == []
  turns.leave_reading()
  expect turns.admitted == [writer]
}

test "a plain reader's upgrade doesn't pass someone who asked for the right earlier" {
  var turns = Turns.new()
  expect turns.enters(:upgradable) and turns.enters(:read)
  earlier = turns.arrive(:upgradable)
  upgrade = turns.upgrade_reader()
  turns.release()
  expect turns.admitted == [earlier]
  turns.release()
  expect turns.admitted == [upgrade]
}

fn Turns.enters(edit self, mode: Mode) -> Bool {
  ticket = @arrive(mode)
  @admitted.has(ticket)
}

// The number picks one of the visitors that can take the step.
type Step = arrive(Mode) | leave(u8) | give_up(u8) | upgrade | upgrade_reader(u8) | downgrade

test "the turns agree with a plain list of visitors" (steps: List<Step>) {
  var turns = Turns.new(), model = Model {}
  for step in steps {
    match step {
      :arrive(mode) => model.visitors.push(Visitor { ticket: turns.arrive(mode), mode })
      :leave(choice) => {
        at = model.pick(choice, visitor => visitor.is_inside) else continue
        if model.visitors[at].is_upgrading_reader() { model.withdraw_upgrade(edit turns, at) }
        if model.visitors[at].mode is :read { turns.leave_reading() } else { turns.release() }
        model.stop_writing(at)
        model.visitors.remove(at)
      }
      :give_up(choice) => {
        at = model.pick(choice, visitor => not visitor.is_inside or visitor.is_upgrading)
          else continue
        expect turns.withdraw(model.visitors[at].ticket)
        if model.visitors[at].is_inside {
          model.stop_writing(at)
        } else {
          model.visitors.remove(at)
        }
      }
      :upgrade => {
        at = model.holder() else continue
        if model.visitors[at].mode is :write or model.visitors[at].is_upgrading { continue }
        if model.visitors.find_where(visitor => visitor.is_upgrading_reader()) is some(rival) {
          model.withdraw_upgrade(edit turns, rival)
        }

        turns.upgrade()
        model.start_upgrade(at)
      }
      :upgrade_reader(choice) => {
        at = model.pick(choice, visitor => visitor.is_inside and visitor.mode is :read)
          else continue
        expect turns.is_free_to_read() == not model.visitors.any(other => other.wants_to_write())
        if not turns.is_free_to_read() { continue }
        model.visitors[at].ticket = turns.upgrade_reader()
        model.start_upgrade(at)
      }
      :downgrade => {
        at = model.holder() else continue
        turns.downgrade()
        model.stop_writing(at)
        model.visitors[at].mode = :read
      }
    }

    expect turns.admitted.sorted() == model.admit()
  }
}

// The spec's rules, applied to a list of everyone who's inside or waiting. They're in order of
// arrival, except that asking to upgrade moves a visitor to the end.
type Model { visitors: List<Visitor> = [] }

type Visitor {
  ticket: Int,
  mode: Mode,
  is_inside: Bool = false,
  is_upgrading: Bool = false,
  has_seen_writer: Bool = false,
}

fn Visitor.is_upgrading_reader(self) -> Bool { @mode is :read and @is_upgrading }

fn Visitor.wants_to_write(self) -> Bool { @mode is :write or @is_upgrading }

fn Model.pick(self, choice: u8, fits: fn(Visitor) -> Bool) -> Int? {
  places = List.filled_by(@visitors.size, at => at).filter(at => fits(@visitors[at]))
  if places.is_empty() { none } else { places[Int(choice) % places.size] }
}

fn Model.holder(self) -> Int? {
  @visitors.find_where(visitor => visitor.is_inside and visitor.mode is not :read)
}

fn Model.start_upgrade(edit self, at: Int) {
  visitor = @visitors.remove(at)
  @visitors.push(Visitor { ..visitor, is_upgrading: true })
}

fn Model.withdraw_upgrade(edit self, edit turns: Turns, at: Int) {
  expect turns.withdraw(@visitors[at].ticket)
  @stop_writing(at)
  expect turns.admitted.sorted() == @admit()
}

// The visitor ends its writing, or its wait to upgrade, if it has either.
fn Model.stop_writing(edit self, at: Int) {
  @visitors[at].is_upgrading = false
  if @visitors[at].mode is :write {
    for edit visitor in @visitors { visitor.has_seen_writer = true }
  }
}

// Lets in whoever may enter, readers first, and returns their tickets in order.
fn Model.admit(edit self) -> List<Int> {
  var admitted = List<Int>()
  for mode in Mode.all {
    for at in 0..@visitors.size {
      if @visitors[at].mode != mode or not @may_enter(at) { continue }
      edit visitor = @visitors[at]
      if visitor.is_upgrading { visitor.mode = :write }
      visitor.is_inside = true
      visitor.is_upgrading = false
      admitted.push(visitor.ticket)
    }
  }

  admitted.sorted()
}

fn Model.may_enter(self, at: Int) -> Bool {
  visitor = @visitors[at]
  inside = @visitors.filter(other => other.is_inside)
  earlier = @visitors[..at]
  is_next_to_hold =
    @holder() is none and earlier.all(other => other.mode is :read and not other.is_upgrading)
  if visitor.is_inside {
    return visitor.is_upgrading and inside.size == 1 and (@holder() == at or is_next_to_hold)
  }

  if inside.any(other => other.mode is :write) { return false }

  match visitor.mode {
    :read => visitor.has_seen_writer or not earlier.any(other => other.wants_to_write())
    :upgradable => is_next_to_hold
    :write => is_next_to_hold and inside.is_empty()
  }
}

test "readers share the gate, and a writer waits until they've left" {
  var turns = Turns.new()
  expect turns.enters(:read) and turns.enters(:read)
  writer = turns.arrive(:write)
  turns.leave_reading()
  expect turns.admitted == []
  turns.leave_reading()
  expect turns.admitted == [writer]
}

test "a reader doesn't pass a waiting writer" {
  var turns = Turns.new()
  expect turns.enters(:read)
  expect not turns.enters(:write)
  expect not turns.enters(:read)
}

test "all the waiting readers go in between two writers" {
  var turns = Turns.new()
  expect turns.enters(:write)
  early_reader = turns.arrive(:read)
  second_writer = turns.arrive(:write)
  third_writer = turns.arrive(:write)
  late_reader = turns.arrive(:read)

  turns.leave_writing()
  expect turns.admitted == [early_reader, late_reader]
  turns.leave_reading()
  turns.leave_reading()
  expect turns.admitted == [second_writer]
  turns.leave_writing()
  expect turns.admitted == [third_writer]
}

test "a writer that gives up frees just the readers that came before the next writer" {
  var turns = Turns.new()
  expect turns.enters(:read)
  impatient = turns.arrive(:write)
  early_reader = turns.arrive(:read)
  expect not turns.enters(:write)
  expect not turns.enters(:read)

  expect turns.withdraw(impatient)
  expect turns.admitted == [early_reader]
}

test "a waiter that has just been let in can't be withdrawn" {
  var turns = Turns.new()
  expect turns.enters(:write)
  reader = turns.arrive(:read)
  turns.leave_writing()
  expect not turns.withdraw(reader)
  expect not turns.enters(:write)
}

test "a waiter that gives up leaves the gate as if it had never come" (
  earlier: List<Mode>,
  impatient: Mode,
  later: List<Mode>,
) {
  var turns = Turns.new()
  for mode in earlier { _ = turns.arrive(mode) }

  // In the other history, the impatient one's ticket is skipped.
  var without = copy turns
  without.next_ticket += 1
  ticket = turns.arrive(impatient)
  if turns.admitted.has(ticket) { return }

  for mode in later { expect turns.arrive(mode) == without.arrive(mode) }
  expect turns.withdraw(ticket)
  turns.admitted.clear()
  without.admitted.clear()
  expect turns == without
}

fn Turns.enters(edit self, mode: Mode) -> Bool {
  ticket = @arrive(mode)
  @admitted.has(ticket)
}

// The number picks one of the visitors that can take the step.
type Step = arrive(Mode) | leave(u8) | give_up(u8)

test "the turns agree with a plain list of visitors" (steps: List<Step>) {
  var turns = Turns.new(), model = Model {}
  for step in steps {
    match step {
      :arrive(mode) => model.visitors.push(Visitor { ticket: turns.arrive(mode), mode })
      :leave(choice) => {
        at = model.pick(choice, visitor => visitor.is_inside) else continue
        if model.visitors[at].mode is :read { turns.leave_reading() } else { turns.leave_writing() }
        model.leave(at)
      }
      :give_up(choice) => {
        at = model.pick(choice, visitor => not visitor.is_inside) else continue
        expect turns.withdraw(model.visitors.remove(at).ticket)
      }
    }

    expect turns.admitted.sorted() == model.admit()
  }
}

// The spec's rules, applied to a list of everyone who's inside or waiting, in order of arrival.
type Model { visitors: List<Visitor> = [] }

type Visitor { ticket: Int, mode: Mode, is_inside: Bool = false, has_seen_writer: Bool = false }

fn Model.pick(self, choice: u8, fits: fn(Visitor) -> Bool) -> Int? {
  places = List.filled_by(@visitors.size, at => at).filter(at => fits(@visitors[at]))
  if places.is_empty() { none } else { places[Int(choice) % places.size] }
}

fn Model.leave(edit self, at: Int) {
  if @visitors.remove(at).mode is :write {
    for edit visitor in @visitors { visitor.has_seen_writer = true }
  }
}

// Lets in whoever may enter, readers first, and returns their tickets in order.
fn Model.admit(edit self) -> List<Int> {
  var admitted = List<Int>()
  for mode in Mode.all {
    for at in 0..@visitors.size {
      if @visitors[at].mode == mode and not @visitors[at].is_inside and @may_enter(at) {
        @visitors[at].is_inside = true
        admitted.push(@visitors[at].ticket)
      }
    }
  }

  admitted.sorted()
}

fn Model.may_enter(self, at: Int) -> Bool {
  inside = @visitors.filter(other => other.is_inside)
  if inside.any(other => other.mode is :write) { return false }

  is_behind_writer = @visitors[..at].any(other => other.mode is :write)
  match @visitors[at].mode {
    :read => @visitors[at].has_seen_writer or not is_behind_writer
    :write => inside.is_empty() and not is_behind_writer
  }
}

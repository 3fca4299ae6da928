// Meters what the locks allocate, while the visitors of phasegate.tests come and go.
//
// Near the process's limit on memory, the runtime refuses the operations that have made the locks
// grow. So those that a cleanup uses mustn't allocate, whoever calls them.

import sim
import ./fairness
import ./tests/helpers { Deed }

// This calls the locks directly, as the test runner allocates for each call of a port.
shared type Meter { locks: List<Lock> }

const batch_header_bytes = 40

fn without_allocating<T: Owned>(operation: fn() -> T) -> T {
  var outcome: T? = none
  expect sim.bytes_allocated(() => { outcome = operation() }) == 0
  take outcome else panic("it ran")
}

Meter is Gates {
  fn remove_desk(edit self, lock: Int, gate: GateId) {
    without_allocating(() => @locks[lock].remove_desk(lock, gate))
  }

  fn downgrade(edit self, lock: Int, gate: GateId, ticket: Ticket) -> Errand {
    without_allocating(() => @locks[lock].downgrade(lock, gate, ticket))
  }

  fn give_up(edit self, lock: Int, gate: GateId, ticket: Ticket) -> Errand? {
    without_allocating(() => @locks[lock].give_up(lock, gate, ticket))
  }

  fn leave(edit self, lock: Int, slot: Slot, visit: Visit) -> Notify? {
    without_allocating(() => @locks[lock].leave(lock, slot, visit))
  }

  fn release(edit self, lock: Int, gate: GateId, ticket: Ticket) -> Errand {
    without_allocating(() => @locks[lock].release(lock, gate, ticket))
  }

  fn collect(edit self, lock: Int, gate: GateId, serial: Int, stripe: Int, take batch: Batch) {
    without_allocating(() => @locks[lock].collect(lock, gate, serial, stripe, batch))
  }

  fn count(edit self, lock: Int, gate: GateId, report: Report) -> Notify? {
    without_allocating(() => @locks[lock].count(lock, gate, report))
  }

  fn end_closing(edit self, lock: Int, gate: GateId, report: Report) {
    without_allocating(() => @locks[lock].end_closing(lock, gate, report))
  }

  fn leave_stripe(edit self, lock: Int, slot: Slot, number: Int) -> Bool {
    without_allocating(() => @locks[lock].leave_stripe(lock, slot, number))
  }

  // A test's build fills a batch by freeing its header and taking another, which is no growth.
  fn follow(edit self, lock: Int, gate: GateId, notice: Notice) -> Reply {
    var reply = Reply {}
    bytes = sim.bytes_allocated(() => { reply = @locks[lock].follow(lock, gate, notice) })
    expect bytes == 0 or (reply.trace is not none and bytes == batch_header_bytes)
    reply
  }

  fn hand_over(edit self, lock: Int, gate: GateId) -> Tally {
    without_allocating(() => @locks[lock].hand_over(lock, gate))
  }

  fn reset_stripe(edit self, lock: Int, gate: GateId) {
    without_allocating(() => @locks[lock].reset_stripe(lock, gate))
  }

  // No cleanup needs the rest, or they only read.
  fn ring(self, lock: Int, bell: Notify) { @locks[lock].ring(lock, bell) }

  fn label(self, lock: Int) -> Label { @locks[lock % @locks.size].label(lock) }

  fn add_desk(edit self, lock: Int, is_traced: Bool) -> (GateId, Rank) {
    @locks[lock].add_desk(lock, is_traced)
  }

  fn arrive_to_read(
    edit self,
    lock: Int,
    gate: GateId,
    can_wait: Bool,
  ) -> (Ticket, Standing, Notice?) {
    @locks[lock].arrive_to_read(lock, gate, can_wait)
  }

  fn book_seats(edit self, lock: Int, gate: GateId, count: Size) {
    @locks[lock].book_seats(lock, gate, count)
  }

  fn latest_notice(self, lock: Int, gate: GateId) -> Notice {
    @locks[lock].latest_notice(lock, gate)
  }

  fn is_waiting(self, lock: Int, gate: GateId, ticket: Ticket) -> Bool {
    @locks[lock].is_waiting(lock, gate, ticket)
  }

  fn is_held_by(self, lock: Int, gate: GateId, ticket: Ticket) -> Bool {
    @locks[lock].is_held_by(lock, gate, ticket)
  }

  fn unfinished_notice(self, lock: Int, gate: GateId) -> Notice? {
    @locks[lock].unfinished_notice(lock, gate)
  }

  fn begin_closing(edit self, lock: Int, gate: GateId) -> Notice {
    @locks[lock].begin_closing(lock, gate)
  }

  fn measure_trace(self, lock: Int, gate: GateId, end: Size) -> Extent {
    @locks[lock].measure_trace(lock, gate, end)
  }

  fn peek_trace(self, lock: Int, gate: GateId, number: Size) -> Batch? {
    @locks[lock].peek_trace(lock, gate, number)
  }

  fn remove_trace(edit self, lock: Int, gate: GateId, first: Size, count: Size) -> Bool {
    @locks[lock].remove_trace(lock, gate, first, count)
  }

  fn arrive(
    edit self,
    lock: Int,
    gate: GateId,
    mode: Mode,
    can_wait: Bool,
    report: Report?,
  ) -> (Ticket, Standing, Errand)? {
    @locks[lock].arrive(lock, gate, mode, can_wait, report)
  }

  fn upgrade(
    edit self,
    lock: Int,
    gate: GateId,
    ticket: Ticket,
    can_wait: Bool,
    report: Report?,
  ) -> (Standing, Errand)? {
    @locks[lock].upgrade(lock, gate, ticket, can_wait, report)
  }

  fn upgrade_reader(
    edit self,
    lock: Int,
    gate: GateId,
    visit: Visit,
    can_wait: Bool,
    report: Report?,
  ) -> UpgradeAnswer? {
    @locks[lock].upgrade_reader(lock, gate, visit, can_wait, report)
  }

  fn cut_trace(edit self, lock: Int, gate: GateId, report: Report?) -> Size? {
    @locks[lock].cut_trace(lock, gate, report)
  }

  fn enter_stripe(edit self, lock: Int, slot: Slot, is_traced: Bool, can_wait: Bool) -> Approach {
    @locks[lock].enter_stripe(lock, slot, is_traced, can_wait)
  }

  fn catch_up(edit self, lock: Int, gate: GateId, latest: Notice) -> Bool {
    @locks[lock].catch_up(lock, gate, latest)
  }

  fn add_seats(edit self, lock: Int, gate: GateId, count: Size) {
    @locks[lock].add_seats(lock, gate, count)
  }

  fn is_waiting_on_stripe(self, lock: Int, gate: GateId, number: Int) -> Bool {
    @locks[lock].is_waiting_on_stripe(lock, gate, number)
  }

  fn give_up_on_stripe(edit self, lock: Int, gate: GateId, number: Int) -> Bool {
    @locks[lock].give_up_on_stripe(lock, gate, number)
  }
}

type Meddling = nothing | take_trace | stop_closer | stall_closer

test "nothing that a cleanup does takes memory under a lock" (
  count: u8,
  span: u8,
  meddlings: List<Meddling>,
  is_traced: Bool,
) {
  share_of_readers = Sim.below(11)
  visitors = List.filled_by(count % 80, _ => Visitor {
    deed: if Sim.below(10) < share_of_readers { :read } else { sim.one_of(Deed.all) },
    thread: Sim.below(3),
    arrives: Sim.below(1 + span % 20),
    stays: Sim.below(6),
    waits: if Sim.below(3) == 0 { none } else { Sim.below(6) },
  })

  with Gates = Meter { locks: new_locks(stripes: 3) } {
    gate = Gate.new(is_traced)
    (pieces, _) = tasks.all(
      () => meddlings.flat_map(meddling => meddling.meddle(gate)),
      () => play(visitors, (visitor, beat) => visitor.visit(gate, beat)),
    )
    if gate.take_trace() is some(rest) { expect fairness.check(pieces + rest) succeeds }
    expect gate.write(0s) succeeds
  }
}

// Takes a few seconds, and returns any trace that it took.
fn Meddling.meddle(self, gate: Gate) -> List<Event> {
  _ = tasks.sleep(1500ms)
  if self is :stop_closer | :stall_closer {
    closing = Closing { gate: gate.id, notice: Gates.begin_closing(desk_lock, gate.id) }
    if self is :stall_closer {
      _ = Gates.follow(lock_of(2), gate.id, closing.notice)
      _ = tasks.sleep(3s)
    }
  }

  if self is :take_trace { gate.take_trace() else [] } else { [] }
}

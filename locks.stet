// The locked state behind every gate. A cleanup can only reach a port that it names, so one port
// serves all of a program's gates, and a `Gate` is a handle.

part of phasegate

// An operation's first argument picks its lock. Nothing is edited under the first, so ringing a
// bell there holds nobody up. The desks are behind the second, and each of the others has one
// stripe of every gate.
const bell_lock = 0
const desk_lock = 1

fn lock_of(stripe: Int) -> Int { desk_lock + stripe }

fn lock_count(stripes: Int) -> Int { lock_of(stripes) + 1 }

// Near the process's limit on memory, the runtime refuses the operations that have made the locks
// grow. So none that a cleanup uses may allocate, whoever calls it. The memory that it takes to
// leave is set aside on the way in, where a refusal does no harm.

// Provide this around the call that starts the threads, with the value from `new_locks`.
pub port Gates {
  // This is an operation so that leaving a gate needs no port but this one.
  internal ring(lock: Int, bell: Notify)

  internal label(lock: Int) -> Label

  internal add_desk(lock: Int, is_traced: Bool) -> (GateId, Rank)
  internal remove_desk(lock: Int, gate: GateId)
  internal arrive_to_read(lock: Int, gate: GateId, can_wait: Bool) -> (Ticket, Standing, Notice?)
  internal book_seats(lock: Int, gate: GateId, count: Size)
  internal latest_notice(lock: Int, gate: GateId) -> Notice
  internal downgrade(lock: Int, gate: GateId, ticket: Ticket) -> Errand
  internal is_waiting(lock: Int, gate: GateId, ticket: Ticket) -> Bool
  internal is_held_by(lock: Int, gate: GateId, ticket: Ticket) -> Bool
  internal give_up(lock: Int, gate: GateId, ticket: Ticket) -> Errand?
  internal leave(lock: Int, slot: Slot, visit: Visit) -> Notify?
  internal release(lock: Int, gate: GateId, ticket: Ticket) -> Errand
  internal unfinished_notice(lock: Int, gate: GateId) -> Notice?
  internal collect(lock: Int, gate: GateId, serial: Int, stripe: Int, take batch: Batch)
  internal count(lock: Int, gate: GateId, report: Report) -> Notify?
  internal begin_closing(lock: Int, gate: GateId) -> Notice
  internal end_closing(lock: Int, gate: GateId, report: Report)
  internal measure_trace(lock: Int, gate: GateId, end: Size) -> Extent
  internal peek_trace(lock: Int, gate: GateId, number: Size) -> Batch?
  internal remove_trace(lock: Int, gate: GateId, first: Size, count: Size) -> Bool

  // These return none if the stripes have to be closed first. With a report, they first do
  // `end_closing` under the same lock, so that no stripe can open in between.
  internal arrive(
    lock: Int,
    gate: GateId,
    mode: Mode,
    can_wait: Bool,
    report: Report?,
  ) -> (Ticket, Standing, Errand)?

  internal upgrade(
    lock: Int,
    gate: GateId,
    ticket: Ticket,
    can_wait: Bool,
    report: Report?,
  ) -> (Standing, Errand)?

  internal upgrade_reader(
    lock: Int,
    gate: GateId,
    visit: Visit,
    can_wait: Bool,
    report: Report?,
  ) -> UpgradeAnswer?

  internal cut_trace(lock: Int, gate: GateId, report: Report?) -> Size?

  internal enter_stripe(lock: Int, slot: Slot, is_traced: Bool, can_wait: Bool) -> Approach
  internal catch_up(lock: Int, gate: GateId, latest: Notice) -> Bool
  internal add_seats(lock: Int, gate: GateId, count: Size)
  internal leave_stripe(lock: Int, slot: Slot, number: Int) -> Bool
  internal is_waiting_on_stripe(lock: Int, gate: GateId, number: Int) -> Bool
  internal give_up_on_stripe(lock: Int, gate: GateId, number: Int) -> Bool
  internal follow(lock: Int, gate: GateId, notice: Notice) -> Reply
  internal hand_over(lock: Int, gate: GateId) -> Tally
  internal reset_stripe(lock: Int, gate: GateId)
}

// What comes of going to a stripe. One that isn't ready hasn't been asked to let the reader in.
internal type Approach = arrived(Arrival) | unready(Unready)

// `is_new` is true for the reader that has just made the stripe.
internal data Unready { is_new: Bool, seats_wanted: Size }

pub type StripeCount = Int where 1 <= it < Size.largest()

// `owner` tells one provider from another, so a gate that strays can't reach someone else's slot.
// This is all that a reader needs to enter and leave, and it's small enough to stay in registers.
internal data Slot { owner: Notify, index: Size }

// `bell` wakes the readers that wait on the stripes.
internal data GateId { slot: Slot, stripe_count: StripeCount, is_traced: Bool, bell: Notify }

// This is unique so that locks can't be copied, since a copy would accept the original's gates.
unique type Owner { key: Notify }

// Which call of `new_locks` a lock came from, and where it was in the list.
internal data Label { owner: Notify, stripe_count: StripeCount, position: Size }

pub locked type Lock {
  owner: Owner,
  position: Size,
  stripe_count: StripeCount,
  desks: List<Desk> = [],
  vacant_slots: List<Size> = [],
  gates_made: Int = 0,
  // By slot. A stripe is made by its first reader, and one that's missing counts as closed.
  stripes: Map<Size, Stripe> = Map(),
}
  claim every desk in @desks { desk.is_valid() }

// Returns the provider of `Gates`. One stripe for each thread is best: with fewer, readers contend,
// and with more, a writer has more to go round.
//
// Provide it whole and in this order, or making a gate panics.
pub fn new_locks(stripes: StripeCount) -> List<Lock> uses tasks {
  key = Notify.new()
  List.filled_by(lock_count(stripes), position => Lock {
    owner: Owner { key },
    position,
    stripe_count: stripes,
  })
}

// The key after the last lock's wraps round to the first, unless the list has been made longer.
fn check_locks() {
  first = Gates.label(bell_lock)
  count = lock_count(first.stripe_count)
  for lock in 0..=count {
    if Gates.label(lock) != Label { ..first, position: lock % count } { refuse_locks() }
  }
}

fn refuse_locks() -> never {
  panic("the locks aren't as `new_locks` returned them: provide one call's, whole and in order")
}

pub Lock is Gates {
  fn ring(self, _lock: Int, bell: Notify) uses tasks { bell.wake_all() }

  fn label(self, _lock: Int) -> Label {
    Label { owner: @owner.key, stripe_count: @stripe_count, position: @position }
  }

  fn add_desk(edit self, _lock: Int, is_traced: Bool) -> (GateId, Rank) uses tasks {
    index = @vacant_slots.pop() else @desks.size
    desk = Desk.new(is_traced)
    if index < @desks.size { @desks[index] = desk } else { @desks.push(desk) }

    // `remove_desk` runs in a cleanup, so there has to be room already for every slot to be vacant.
    @vacant_slots.reserve(@desks.size - @vacant_slots.size)
    slot = Slot { owner: @owner.key, index }
    rank = Rank { owner: @owner.key, serial: @gates_made }
    @gates_made += 1
    (GateId { slot, stripe_count: @stripe_count, is_traced, bell: Notify.new() }, rank)
  }

  fn remove_desk(edit self, lock: Int, gate: GateId) {
    @desks[@index_of(lock, gate.slot)] = Desk.new(is_traced: false)  // This frees its memory.
    @vacant_slots.push(gate.slot.index)
  }

  fn arrive_to_read(
    edit self,
    lock: Int,
    gate: GateId,
    can_wait: Bool,
  ) -> (Ticket, Standing, Notice?) uses tasks {
    @desks[@index_of(lock, gate.slot)].arrive_to_read(can_wait)
  }

  fn book_seats(edit self, lock: Int, gate: GateId, count: Size) {
    @desks[@index_of(lock, gate.slot)].book_seats(count)
  }

  fn latest_notice(self, lock: Int, gate: GateId) -> Notice {
    @desks[@index_of(lock, gate.slot)].board.notice
  }

  fn downgrade(edit self, lock: Int, gate: GateId, ticket: Ticket) -> Errand uses tasks {
    @desks[@index_of(lock, gate.slot)].downgrade(ticket)
  }

  fn is_waiting(self, lock: Int, gate: GateId, ticket: Ticket) -> Bool {
    @desks[@index_of(lock, gate.slot)].is_waiting(ticket)
  }

  fn is_held_by(self, lock: Int, gate: GateId, ticket: Ticket) -> Bool {
    @desks[@index_of(lock, gate.slot)].turns.is_held_by(ticket)
  }

  fn give_up(edit self, lock: Int, gate: GateId, ticket: Ticket) -> Errand? uses tasks {
    @desks[@index_of(lock, gate.slot)].give_up(ticket)
  }

  fn leave(edit self, lock: Int, slot: Slot, visit: Visit) -> Notify? uses tasks {
    // allow(slow-guard): it only searches the line for a reader that was stopped as it waited.
    @desks[@index_of(lock, slot)].leave(visit)
  }

  fn release(edit self, lock: Int, gate: GateId, ticket: Ticket) -> Errand uses tasks {
    @desks[@index_of(lock, gate.slot)].release(ticket)
  }

  fn unfinished_notice(self, lock: Int, gate: GateId) -> Notice? {
    @desks[@index_of(lock, gate.slot)].unfinished_notice()
  }

  fn collect(edit self, lock: Int, gate: GateId, serial: Int, stripe: Int, take batch: Batch) {
    @desks[@index_of(lock, gate.slot)].collect(serial, stripe, batch)
  }

  fn count(edit self, lock: Int, gate: GateId, report: Report) -> Notify? uses tasks {
    @desks[@index_of(lock, gate.slot)].count(report)
  }

  fn begin_closing(edit self, lock: Int, gate: GateId) -> Notice {
    @desks[@index_of(lock, gate.slot)].begin_closing()
  }

  fn end_closing(edit self, lock: Int, gate: GateId, report: Report) uses tasks {
    @desks[@index_of(lock, gate.slot)].end_closing(report)
  }

  fn measure_trace(self, lock: Int, gate: GateId, end: Size) -> Extent {
    @desks[@index_of(lock, gate.slot)].journal.outbox.measure(end)
  }

  fn peek_trace(self, lock: Int, gate: GateId, number: Size) -> Batch? {
    @desks[@index_of(lock, gate.slot)].journal.outbox.peek(number)
  }

  fn remove_trace(edit self, lock: Int, gate: GateId, first: Size, count: Size) -> Bool {
    @desks[@index_of(lock, gate.slot)].remove_trace(first, count)
  }

  fn arrive(
    edit self,
    lock: Int,
    gate: GateId,
    mode: Mode,
    can_wait: Bool,
    report: Report?,
  ) -> (Ticket, Standing, Errand)? uses tasks {
    @desks[@index_after_closing(lock, gate, report)].arrive(mode, can_wait)
  }

  fn upgrade(
    edit self,
    lock: Int,
    gate: GateId,
    ticket: Ticket,
    can_wait: Bool,
    report: Report?,
  ) -> (Standing, Errand)? uses tasks {
    @desks[@index_after_closing(lock, gate, report)].upgrade(ticket, can_wait)
  }

  fn upgrade_reader(
    edit self,
    lock: Int,
    gate: GateId,
    visit: Visit,
    can_wait: Bool,
    report: Report?,
  ) -> UpgradeAnswer? uses tasks {
    @desks[@index_after_closing(lock, gate, report)].upgrade_reader(visit, can_wait)
  }

  fn cut_trace(edit self, lock: Int, gate: GateId, report: Report?) -> Size? uses tasks {
    @desks[@index_after_closing(lock, gate, report)].cut_trace()
  }

  fn enter_stripe(edit self, lock: Int, slot: Slot, is_traced: Bool, can_wait: Bool) -> Approach {
    index = @index_of(lock, slot)
    edit stripe = @stripes.get(index) else return :unready(@make_stripe(index, is_traced))
    if not stripe.is_ready() {
      return :unready(Unready { is_new: false, seats_wanted: stripe.seats_wanted() })
    }

    :arrived(stripe.enter(lock - desk_lock, can_wait))
  }

  fn catch_up(edit self, lock: Int, gate: GateId, latest: Notice) -> Bool {
    @stripes[@index_of(lock, gate.slot)].catch_up(latest)
  }

  fn add_seats(edit self, lock: Int, gate: GateId, count: Size) {
    @stripes[@index_of(lock, gate.slot)].add_seats(count)
  }

  fn leave_stripe(edit self, lock: Int, slot: Slot, number: Int) -> Bool {
    @stripes[@index_of(lock, slot)].leave(Visit { stripe: lock - desk_lock, number })
  }

  fn is_waiting_on_stripe(self, lock: Int, gate: GateId, number: Int) -> Bool {
    @stripes[@index_of(lock, gate.slot)].is_waiting(number)
  }

  fn give_up_on_stripe(edit self, lock: Int, gate: GateId, number: Int) -> Bool {
    @stripes[@index_of(lock, gate.slot)].give_up(number)
  }

  fn follow(edit self, lock: Int, gate: GateId, notice: Notice) -> Reply {
    edit stripe = @stripes.get(@index_of(lock, gate.slot)) else return Reply {}
    stripe.answer(notice)
  }

  fn hand_over(edit self, lock: Int, gate: GateId) -> Tally {
    edit stripe = @stripes[@index_of(lock, gate.slot)]
    stripe.hand_over()
    stripe.tally()
  }

  fn reset_stripe(edit self, lock: Int, gate: GateId) {
    @stripes.swap_remove(@index_of(lock, gate.slot))
  }
}

// Ends any closing that this is the report of, and returns the index of the gate's desk.
inline fn Lock.index_after_closing(edit self, lock: Int, gate: GateId, report: Report?) -> Size {
  index = @index_of(lock, gate.slot)
  if report is some(closed) { @desks[index].end_closing(closed) }
  index
}

fn Lock.make_stripe(edit self, index: Size, is_traced: Bool) -> Unready {
  stripe = Stripe.new(is_traced)
  seats_wanted = stripe.seats_wanted()
  @stripes[index] = stripe
  Unready { is_new: true, seats_wanted }
}

// A gate can outlive its `with`, and the locks may have been rearranged since `check_locks`. So
// each operation checks that it has reached the one lock that it was meant for.
fn Lock.index_of(self, lock: Int, slot: Slot) -> Size {
  if slot.owner != @owner.key {
    panic("a gate was used outside the `with Gates` that it was made in, or its locks were mixed")
  }

  if lock != @position { refuse_locks() }
  slot.index
}

// The locked state behind every gate, and the steps that need more than one lock. A cleanup can
// only reach a port that it names, so one port serves all of a program's gates, and a `Gate` is a
// handle.
//
// No step holds two locks at once. That would take an `atomic` block, and then every user would
// have to trust this package.

part of phasegate

// An operation's first argument picks its lock. Nothing is edited under the first, so ringing a
// bell there holds nobody up. The desks are behind the second, and each of the others has one
// stripe of every gate.
const bell_lock = 0
const desk_lock = 1

fn lock_of(stripe: Int) -> Int { desk_lock + stripe }

// Provide this around the call that starts the threads, with the value from `new_locks`.
pub port Gates {
  // This is an operation so that leaving a gate needs no port but this one.
  internal ring(lock: Int, bell: Notify)

  internal add_desk(lock: Int, is_traced: Bool) -> GateId
  internal remove_desk(lock: Int, gate: GateId)
  internal arrive_to_read(lock: Int, gate: GateId, can_wait: Bool) -> (Ticket, Standing, Round?)
  internal downgrade(lock: Int, gate: GateId, ticket: Ticket) -> Notify?
  internal is_waiting(lock: Int, gate: GateId, ticket: Ticket) -> Bool
  internal give_up(lock: Int, gate: GateId, ticket: Ticket) -> (Bool, Notify?)
  internal leave(lock: Int, gate: GateId, visit: Visit) -> Notify?
  internal release(lock: Int, gate: GateId, ticket: Ticket) -> Notify?
  internal begin_closing(lock: Int, gate: GateId) -> Round
  internal end_closing(lock: Int, gate: GateId, take handover: Handover)

  // These return none if the stripes have to be closed first. With a handover, they first do
  // `end_closing` under the same lock, so that no stripe can open in between.
  internal arrive(
    lock: Int,
    gate: GateId,
    mode: Mode,
    can_wait: Bool,
    take handover: Handover?,
  ) -> (Ticket, Standing)?

  internal upgrade(
    lock: Int,
    gate: GateId,
    ticket: Ticket,
    can_wait: Bool,
    take handover: Handover?,
  ) -> Standing?

  internal take_trace(lock: Int, gate: GateId, take handover: Handover?) -> List<Entry>?

  internal open_stripe(lock: Int, gate: GateId, round: Round)
  internal enter_stripe(lock: Int, gate: GateId) -> Visit?
  internal leave_stripe(lock: Int, gate: GateId, visit: Visit) -> Bool
  internal close_stripe(lock: Int, gate: GateId, round: Round) -> Handover
  internal reset_stripe(lock: Int, gate: GateId)
}

pub type StripeCount = Int where 1 <= it < Size.largest()

// `owner` tells one provider from another, so a gate that strays can't reach someone else's slot.
data GateId { owner: Notify, slot: Size, stripe_count: StripeCount, is_traced: Bool }

pub locked type Lock {
  owner: Notify,
  stripe_count: StripeCount,
  desks: List<Desk> = [],
  vacant_slots: List<Size> = [],
  // This grows when a stripe is first opened or closed. One that's missing counts as closed.
  stripes: List<Stripe> = [],
}

// Returns the provider of `Gates`. One stripe for each thread is best: with fewer, readers contend,
// and with more, a writer has more to close.
pub fn new_locks(stripes: StripeCount) -> List<Lock> uses tasks {
  owner = Notify.new()
  List.filled_by(stripes + 2, _ => Lock { owner, stripe_count: stripes })
}

// A closing that's under way. If its task is stopped, the cleanup sees it through.
unique type Closing { gate: GateId, round: Round } cleanup finish_closing(gate, round)

// Makes a request that the desk refuses while any stripe is open. If it does, this closes them and
// asks again.
fn closing_stripes_if_needed<T: Owned>(gate: GateId, request: fn(take Handover?) -> T?) -> T {
  if request(none) is some(answer) { return answer }

  closing = Closing { gate, round: Gates.begin_closing(desk_lock, gate) }
  answer = request(close_stripes(gate, closing.round))
  closing.cancel_cleanup()
  answer else panic("the stripes have just been closed")
}

fn finish_closing(gate: GateId, round: Round) {
  Gates.end_closing(desk_lock, gate, close_stripes(gate, round))
}

// Everyone who closes the stripes for a round gets the same handover.
fn close_stripes(gate: GateId, round: Round) -> Handover {
  var all = Handover {}
  for stripe in 1..=gate.stripe_count {
    Handover { readers, entries } = Gates.close_stripe(lock_of(stripe), gate, round)
    all.readers += readers
    all.entries.append(entries)
  }

  all
}

// Only the last edit here changes anything, so this is safe to repeat if it's stopped before then.
fn leave(gate: GateId, visit: Visit) {
  if not visit.is_at_desk() and Gates.leave_stripe(lock_of(visit.stripe), gate, visit) { return }
  ring(Gates.leave(desk_lock, gate, visit))
}

fn release(gate: GateId, ticket: Ticket) { ring(Gates.release(desk_lock, gate, ticket)) }

// A limit stops a task only where it waits or edits a locked value, so no bell is lost if ringing
// it is the next thing that's done.
fn ring(bell: Notify?) {
  if bell is some(due) { Gates.ring(bell_lock, due) }
}

fn remove_gate(gate: GateId) {
  for stripe in 1..=gate.stripe_count { Gates.reset_stripe(lock_of(stripe), gate) }
  Gates.remove_desk(desk_lock, gate)
}

pub Lock is Gates {
  fn ring(self, _lock: Int, bell: Notify) uses tasks { bell.wake_all() }

  fn add_desk(edit self, _lock: Int, is_traced: Bool) -> GateId {
    slot = @vacant_slots.pop() else @desks.size
    desk = Desk.new(is_traced)
    if slot < @desks.size { @desks[slot] = desk } else { @desks.push(desk) }
    GateId { owner: @owner, slot, stripe_count: @stripe_count, is_traced }
  }

  fn remove_desk(edit self, _lock: Int, gate: GateId) {
    @desks[@slot_of(gate)] = Desk.new(is_traced: false)  // This frees its memory.
    @vacant_slots.push(gate.slot)
  }

  fn arrive_to_read(
    edit self,
    _lock: Int,
    gate: GateId,
    can_wait: Bool,
  ) -> (Ticket, Standing, Round?) uses tasks {
    edit desk = @desks[@slot_of(gate)]
    (ticket, standing) = desk.arrive(:read, can_wait) else panic("a reader needs no closing")
    (ticket, standing, desk.allow_stripes())
  }

  fn downgrade(edit self, _lock: Int, gate: GateId, ticket: Ticket) -> Notify? uses tasks {
    edit desk = @desks[@slot_of(gate)]
    desk.downgrade(ticket)
    desk.take_due_bell()
  }

  fn is_waiting(self, _lock: Int, gate: GateId, ticket: Ticket) -> Bool {
    @desks[@slot_of(gate)].is_waiting(ticket)
  }

  fn give_up(edit self, _lock: Int, gate: GateId, ticket: Ticket) -> (Bool, Notify?) uses tasks {
    edit desk = @desks[@slot_of(gate)]
    was_waiting = desk.give_up(ticket)
    (was_waiting, desk.take_due_bell())
  }

  fn leave(edit self, _lock: Int, gate: GateId, visit: Visit) -> Notify? uses tasks {
    edit desk = @desks[@slot_of(gate)]
    desk.leave(visit)
    desk.take_due_bell()
  }

  fn release(edit self, _lock: Int, gate: GateId, ticket: Ticket) -> Notify? uses tasks {
    edit desk = @desks[@slot_of(gate)]
    desk.release(ticket)
    desk.take_due_bell()
  }

  fn begin_closing(edit self, _lock: Int, gate: GateId) -> Round {
    @desks[@slot_of(gate)].begin_closing()
  }

  fn end_closing(edit self, _lock: Int, gate: GateId, take handover: Handover) uses tasks {
    @desks[@slot_of(gate)].end_closing(handover)
  }

  fn arrive(
    edit self,
    _lock: Int,
    gate: GateId,
    mode: Mode,
    can_wait: Bool,
    take handover: Handover?,
  ) -> (Ticket, Standing)? uses tasks {
    edit desk = @desks[@slot_of(gate)]
    if take handover is some(closed) { desk.end_closing(closed) }
    desk.arrive(mode, can_wait)
  }

  fn upgrade(
    edit self,
    _lock: Int,
    gate: GateId,
    ticket: Ticket,
    can_wait: Bool,
    take handover: Handover?,
  ) -> Standing? uses tasks {
    edit desk = @desks[@slot_of(gate)]
    if take handover is some(closed) { desk.end_closing(closed) }
    desk.upgrade(ticket, can_wait)
  }

  fn take_trace(edit self, _lock: Int, gate: GateId, take handover: Handover?) -> List<Entry>?
      uses tasks {
    edit desk = @desks[@slot_of(gate)]
    if take handover is some(closed) { desk.end_closing(closed) }
    desk.take_trace()
  }

  fn open_stripe(edit self, lock: Int, gate: GateId, round: Round) {
    @stripes.grow_to(gate.slot + 1, Stripe.new(lock - desk_lock))
    @stripes[@slot_of(gate)].open(round, gate.is_traced)
  }

  fn enter_stripe(edit self, _lock: Int, gate: GateId) -> Visit? {
    edit stripe = try @stripes.get(@slot_of(gate))
    stripe.enter()
  }

  fn leave_stripe(edit self, _lock: Int, gate: GateId, visit: Visit) -> Bool {
    @stripes[@slot_of(gate)].leave(visit)
  }

  fn close_stripe(edit self, lock: Int, gate: GateId, round: Round) -> Handover {
    @stripes.grow_to(gate.slot + 1, Stripe.new(lock - desk_lock))
    @stripes[@slot_of(gate)].close(round)
  }

  fn reset_stripe(edit self, lock: Int, gate: GateId) {
    if edit @stripes.get(@slot_of(gate)) is some(stripe) { stripe = Stripe.new(lock - desk_lock) }
  }
}

fn Lock.slot_of(self, gate: GateId) -> Size {
  if gate.owner != @owner {
    panic("a gate was used outside the `with Gates` that it was made in")
  }

  gate.slot
}

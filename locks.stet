// The locked state behind every gate, and the steps that need more than one lock. A cleanup can
// only reach a port that it names, so one port serves all of a program's gates, and a `Gate` is a
// handle.

part of phasegate

// An operation's first argument picks its lock. The desks are behind this one, and each of the
// others has one stripe of every gate.
const desk_lock = 0

// Provide this around the call that starts the threads, with the value from `new_locks`.
pub port Gates {
  internal add_desk(lock: Int, is_traced: Bool) -> GateId
  internal remove_desk(lock: Int, gate: GateId)
  internal arrive(lock: Int, gate: GateId, mode: Mode, can_wait: Bool) -> (Ticket, Standing)?
  internal upgrade(lock: Int, gate: GateId, ticket: Ticket, can_wait: Bool) -> Standing?
  internal downgrade(lock: Int, gate: GateId, ticket: Ticket)
  internal is_waiting(lock: Int, gate: GateId, ticket: Ticket) -> Bool
  internal give_up(lock: Int, gate: GateId, ticket: Ticket) -> Bool
  internal leave(lock: Int, gate: GateId, visit: Visit)
  internal allow_stripes(lock: Int, gate: GateId) -> Bool
  internal take_over(lock: Int, gate: GateId, take handover: Handover)
  internal take_trace(lock: Int, gate: GateId) -> List<Event>

  internal open_stripe(lock: Int, gate: GateId)
  internal enter_stripe(lock: Int, gate: GateId) -> Visit?
  internal leave_stripe(lock: Int, gate: GateId, visit: Visit) -> Bool
  internal close_stripe(lock: Int, gate: GateId) -> Handover
}

pub type StripeCount = Int where 1 <= it < Size.largest()

// `owner` tells one provider from another, so a gate that strays can't reach someone else's slot.
data GateId { owner: Notify, slot: Size, stripe_count: StripeCount, is_traced: Bool }

pub locked type Lock {
  owner: Notify,
  stripe_count: StripeCount,
  desks: List<Desk> = [],
  vacant_slots: List<Size> = [],
  // This grows when a stripe is first opened. One that's missing counts as closed.
  stripes: List<Stripe> = [],
}

// Returns the provider of `Gates`. One stripe for each thread is best: with fewer, readers contend,
// and with more, a writer has more to close.
pub fn new_locks(stripes: StripeCount) -> List<Lock> uses tasks {
  owner = Notify.new()
  List.filled_by(stripes + 1, _ => Lock { owner, stripe_count: stripes })
}

// A reader's way in when its stripe was closed. If no writer is in the way, it opens the stripe.
fn arrive_to_read(gate: GateId, stripe: Int, can_wait: Bool) -> (Visit, Standing) {
  atomic Gates[desk_lock, stripe] {
    if Gates.allow_stripes(desk_lock, gate) { Gates.open_stripe(stripe, gate) }
    (ticket, standing) = Gates.arrive(desk_lock, gate, :read, can_wait)
      else panic("the desk takes readers at any time")
    (Visit.at_desk(ticket), standing)
  }
}

// Makes a request that the desk refuses while any stripe is open. If it does, this closes them and
// asks again, holding every lock so that no reader can open one in between.
fn closing_stripes_if_needed<T: Plain>(gate: GateId, request: fn() -> T?) -> T {
  if request() is some(answer) { return answer }

  atomic Gates {
    close_stripes(gate)
    request() else panic("the stripes have just been closed")
  }
}

// The caller has to hold every lock.
fn close_stripes(gate: GateId) {
  var all = Handover {}
  for stripe in 1..=gate.stripe_count {
    Handover { readers, events } = Gates.close_stripe(stripe, gate)
    all.readers += readers
    all.events.append(events)
  }

  Gates.take_over(desk_lock, gate, all)
}

// Only the last call here changes anything, so this is safe to repeat if it's stopped before then.
fn leave(gate: GateId, visit: Visit) {
  if not visit.is_at_desk() and Gates.leave_stripe(visit.stripe, gate, visit) { return }
  Gates.leave(desk_lock, gate, visit)
}

fn remove_gate(gate: GateId) {
  atomic Gates {
    close_stripes(gate)
    Gates.remove_desk(desk_lock, gate)
  }
}

pub Lock is Gates {
  fn add_desk(edit self, _lock: Int, is_traced: Bool) -> GateId {
    slot = @vacant_slots.pop() else @desks.size
    desk = Desk.new(is_traced)
    if slot < @desks.size { @desks[slot] = desk } else { @desks.push(desk) }
    GateId { owner: @owner, slot, stripe_count: @stripe_count, is_traced }
  }

  fn remove_desk(edit self, _lock: Int, gate: GateId) {
    @desks[@slot_of(gate)] = Desk.new(is_traced: false)  // This frees its memory.
    @vacant_slots.push(gate.slot)
  }

  fn arrive(edit self, _lock: Int, gate: GateId, mode: Mode, can_wait: Bool) -> (Ticket, Standing)?
      uses tasks {
    @desks[@slot_of(gate)].arrive(mode, can_wait)
  }

  fn upgrade(edit self, _lock: Int, gate: GateId, ticket: Ticket, can_wait: Bool) -> Standing?
      uses tasks {
    @desks[@slot_of(gate)].upgrade(ticket, can_wait)
  }

  fn downgrade(edit self, _lock: Int, gate: GateId, ticket: Ticket) uses tasks {
    @desks[@slot_of(gate)].downgrade(ticket)
  }

  fn is_waiting(self, _lock: Int, gate: GateId, ticket: Ticket) -> Bool {
    @desks[@slot_of(gate)].is_waiting(ticket)
  }

  fn give_up(edit self, _lock: Int, gate: GateId, ticket: Ticket) -> Bool uses tasks {
    @desks[@slot_of(gate)].give_up(ticket)
  }

  fn leave(edit self, _lock: Int, gate: GateId, visit: Visit) uses tasks {
    @desks[@slot_of(gate)].leave(visit)
  }

  fn allow_stripes(edit self, _lock: Int, gate: GateId) -> Bool {
    @desks[@slot_of(gate)].allow_stripes()
  }

  fn take_over(edit self, _lock: Int, gate: GateId, take handover: Handover) {
    @desks[@slot_of(gate)].take_over(handover)
  }

  fn take_trace(edit self, _lock: Int, gate: GateId) -> List<Event> {
    @desks[@slot_of(gate)].take_trace()
  }

  fn open_stripe(edit self, lock: Int, gate: GateId) {
    while @stripes.size <= gate.slot { @stripes.push(Stripe.new(lock)) }
    @stripes[@slot_of(gate)].open(gate.is_traced)
  }

  fn enter_stripe(edit self, _lock: Int, gate: GateId) -> Visit? {
    edit stripe = try @stripes.get(@slot_of(gate))
    stripe.enter()
  }

  fn leave_stripe(edit self, _lock: Int, gate: GateId, visit: Visit) -> Bool {
    @stripes[@slot_of(gate)].leave(visit)
  }

  fn close_stripe(edit self, _lock: Int, gate: GateId) -> Handover {
    edit stripe = @stripes.get(@slot_of(gate)) else return Handover {}
    stripe.close()
  }
}

fn Lock.slot_of(self, gate: GateId) -> Size {
  if gate.owner != @owner {
    panic("a gate was used outside the `with Gates` that it was made in")
  }

  gate.slot
}

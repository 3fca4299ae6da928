// The locked state behind every gate. A cleanup can only reach a port that it names, so one port
// serves all of a program's gates, and a `Gate` is a handle.

part of phasegate

// Provide this around the call that starts the threads, with the value from `new_locks`.
pub port Gates {
  internal add_desk() -> GateId
  internal remove_desk(gate: GateId)
  internal arrive(gate: GateId, mode: Mode, can_wait: Bool) -> (Ticket, Standing)
  internal upgrade(gate: GateId, ticket: Ticket, can_wait: Bool) -> Standing
  internal downgrade(gate: GateId)
  internal is_waiting(gate: GateId, ticket: Ticket) -> Bool
  internal give_up(gate: GateId, ticket: Ticket) -> Bool
  internal leave(gate: GateId, ticket: Ticket)
}

// `owner` tells one provider from another, so a gate that strays can't reach someone else's slot.
data GateId { owner: Notify, slot: Size }

pub locked type Lock { owner: Notify, desks: List<Desk> = [], vacant_slots: List<Size> = [] }

pub fn new_locks() -> Lock uses tasks { Lock { owner: Notify.new() } }

pub Lock is Gates {
  fn add_desk(edit self) -> GateId {
    if @vacant_slots.pop() is some(slot) { return GateId { owner: @owner, slot } }
    @desks.push(Desk.new())
    GateId { owner: @owner, slot: @desks.size - 1 }
  }

  fn remove_desk(edit self, gate: GateId) {
    @desks[@slot_of(gate)] = Desk.new()
    @vacant_slots.push(gate.slot)
  }

  fn arrive(edit self, gate: GateId, mode: Mode, can_wait: Bool) -> (Ticket, Standing) uses tasks {
    @desks[@slot_of(gate)].arrive(mode, can_wait)
  }

  fn upgrade(edit self, gate: GateId, ticket: Ticket, can_wait: Bool) -> Standing uses tasks {
    @desks[@slot_of(gate)].upgrade(ticket, can_wait)
  }

  fn downgrade(edit self, gate: GateId) uses tasks { @desks[@slot_of(gate)].downgrade() }

  fn is_waiting(self, gate: GateId, ticket: Ticket) -> Bool {
    @desks[@slot_of(gate)].is_waiting(ticket)
  }

  fn give_up(edit self, gate: GateId, ticket: Ticket) -> Bool uses tasks {
    @desks[@slot_of(gate)].give_up(ticket)
  }

  fn leave(edit self, gate: GateId, ticket: Ticket) uses tasks {
    @desks[@slot_of(gate)].leave(ticket)
  }
}

fn Lock.slot_of(self, gate: GateId) -> Size {
  if gate.owner != @owner {
    panic("a gate was used outside the `with Gates` that it was made in")
  }

  gate.slot
}

// The steps that need more than one lock, most of which go round the stripes.
//
// No step holds two locks at once. That would take an `atomic` block, and then every user would
// have to trust this package.
//
// A limit stops a task only where it waits or edits a locked value. So whatever an edit leaves to
// do is either done at once, or put in a value whose cleanup sees it through. A cleanup is under
// the same limit on memory, so a round mustn't keep anything that grows with the trace or with the
// number of stripes.

part of phasegate

// A round goes back to the stripes that had readers inside whenever it has found this many.
const most_busy = 32

// What a round has found so far, and what it has put off.
type Round { total: Tally = Tally {}, busy: List<Int> = [], owes_ring: Bool = false }

unique type Relay { gate: GateId, notice: Notice, bell: Notify? }
  cleanup finish_relay(gate, notice, bell)

unique type Closing { gate: GateId, notice: Notice } cleanup finish_closing(gate, notice)

fn ring(bell: Notify?) {
  if bell is some(due) { Gates.ring(bell_lock, due) }
}

fn run_errand(gate: GateId, errand: Errand) {
  if errand.notice is some(notice) {
    relay = Relay { gate, notice, bell: errand.bell }
    deliver(gate, notice)
    relay.cancel_cleanup()
  }

  ring(errand.bell)
}

// The round that was stopped may have let readers in, and not woken them.
fn finish_relay(gate: GateId, notice: Notice, bell: Notify?) {
  deliver(gate, notice)
  ring(gate.bell)
  ring(bell)
}

fn deliver(gate: GateId, notice: Notice) {
  // An open stripe hands nobody over, so its tally is no count of its readers.
  claim if notice.door is :open { Gates.count never called }

  report = go_round(gate, notice)
  if notice.door is not :open { ring(Gates.count(desk_lock, gate, report)) }
}

// Shows a notice to just one stripe, for a reader that wants to use it.
fn show(gate: GateId, stripe: Int, notice: Notice) {
  if Gates.follow(lock_of(stripe), gate, notice).has_admitted { ring(gate.bell) }
}

// Gets a stripe ready for readers. It's caught up even if it only needed seats, since the door may
// have opened, and then its reader needn't go by the desk.
fn prepare_stripe(gate: GateId, stripe: Int, seats_wanted: Size) {
  if seats_wanted > 0 { book_seats(gate, stripe, seats_wanted) }
  catch_up(gate, stripe)
}

// Sets aside the memory that a traced stripe's readers will take if they have to leave by the desk.
fn book_seats(gate: GateId, stripe: Int, count: Size) {
  Gates.book_seats(desk_lock, gate, count)
  Gates.add_seats(lock_of(stripe), gate, count)
}

// Shows a stripe the latest notice, after which no late one can open it past a writer.
fn catch_up(gate: GateId, stripe: Int) {
  has_admitted = Gates.catch_up(lock_of(stripe), gate, Gates.latest_notice(desk_lock, gate))
  if has_admitted { ring(gate.bell) }
}

// Finishes a round that someone else has begun. A reader does this before it gives up, so that it
// doesn't miss a turn that has come, and no later one gets in past the writer that kept it out.
fn finish_round(gate: GateId) {
  run_errand(gate, Errand { notice: Gates.unfinished_notice(desk_lock, gate), bell: none })
}

// Shows the notice to every stripe. Unless it opens the door, they hand over their readers.
fn go_round(gate: GateId, notice: Notice) -> Report {
  // Every stripe is shown this notice once, and those that give no tally are asked again.
  claim before Gates.follow(_, _, shown) { shown == notice }
  claim Gates.follow.calls.map(call => call.args.lock)
    == range_list(1, gate.stripe_count + 1).map(stripe => desk_lock + stripe)
  claim Gates.hand_over.calls.map(call => call.args.lock) == busy_locks(Gates.follow.calls)

  // The report adds up their answers.
  claim result.serial == notice.serial
  claim result.tally.handed_over
    == first_answers(Gates.follow.calls) + second_answers(Gates.hand_over.calls)

  var round = Round {}
  for stripe in 1..=gate.stripe_count {
    invariant Gates.follow.calls.map(call => call.args.lock)
      == range_list(1, stripe).map(done => desk_lock + done)
    invariant Gates.hand_over.calls.map(call => call.args.lock)
        + round.busy.map(done => desk_lock + done)
      == busy_locks(Gates.follow.calls)
    invariant round.total.handed_over
      == first_answers(Gates.follow.calls) + second_answers(Gates.hand_over.calls)

    round.show(gate, stripe, notice)
    if round.busy.size == most_busy { round.settle(gate) }
  }

  round.settle(gate)
  Report { serial: notice.serial, tally: round.total }
}

// Shows a stripe the notice, and notes its reply. Any trace goes straight to the desk.
inline fn Round.show(edit self, gate: GateId, stripe: Int, notice: Notice) {
  Reply { tally, has_admitted, trace } = Gates.follow(lock_of(stripe), gate, notice)
  @owes_ring = @owes_ring or has_admitted
  if take trace is some(batch) { Gates.collect(desk_lock, gate, notice.serial, stripe, batch) }
  if tally is some(final) { @total.add(final) } else { @busy.push(stripe) }
}

// Does what the round has put off: it wakes those that it let in, and goes back to the busy
// stripes. A stay is usually short, so most of their readers have left by now, and needn't use the
// desk.
inline fn Round.settle(edit self, gate: GateId) {
  claim @busy.is_empty()
  claim Gates.hand_over.calls.map(call => call.args.lock)
    == (old @busy).map(done => desk_lock + done)
  claim @total.handed_over == old @total.handed_over + second_answers(Gates.hand_over.calls)

  if replace(edit @owes_ring, false) { ring(gate.bell) }
  for stripe in @busy { @total.add(Gates.hand_over(lock_of(stripe), gate)) }
  @busy.clear()
}

spec fn busy_locks(calls: [CallOf<Gates.follow>]) -> [Int] {
  calls
    .filter(call => call.result is some(reply) and reply.tally is none)
    .map(call => call.args.lock)
}

spec fn first_answers(calls: [CallOf<Gates.follow>]) -> Int {
  calls.sum(call => call.result?.tally?.handed_over else 0)
}

spec fn second_answers(calls: [CallOf<Gates.hand_over>]) -> Int {
  calls.sum(call => call.result?.handed_over else 0)
}

// Makes a request that the desk may refuse until it has counted the stripes. If it does, this
// closes them and asks again. That's enough, unless a writer leaves or gives up meanwhile and lets
// more readers in.
fn closing_stripes_if_needed<T: Owned>(gate: GateId, request: fn(Report?) -> T?) -> T {
  if request(none) is some(answer) { return answer }

  loop {
    closing = Closing { gate, notice: Gates.begin_closing(desk_lock, gate) }
    outcome = request(go_round(gate, closing.notice))
    closing.cancel_cleanup()
    if take outcome is some(answer) { return answer }
  }
}

fn finish_closing(gate: GateId, notice: Notice) {
  report = go_round(gate, notice)
  ring(gate.bell)
  Gates.end_closing(desk_lock, gate, report)
}

// Only the last edit here changes anything, so this is safe to repeat if it's stopped before then.
fn leave(slot: Slot, visit: Visit) {
  if visit.is_at_desk() or not Gates.leave_stripe(lock_of(visit.stripe), slot, visit.number) {
    ring(Gates.leave(desk_lock, slot, visit))
  }
}

fn release(gate: GateId, ticket: Ticket) {
  run_errand(gate, Gates.release(desk_lock, gate, ticket))
}

// This is safe to repeat, as each step does nothing once it has been taken.
fn go_back_to_reading(gate: GateId, ticket: Ticket) {
  if not give_up(gate, ticket) and Gates.is_held_by(desk_lock, gate, ticket) {
    run_errand(gate, Gates.downgrade(desk_lock, gate, ticket))
  }
}

fn remove_gate(gate: GateId) {
  for stripe in 1..=gate.stripe_count { Gates.reset_stripe(lock_of(stripe), gate) }
  Gates.remove_desk(desk_lock, gate)
}

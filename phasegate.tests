// Compares the gate with a plain one, which has one lock, one bell and no stripes. The last tests
// are here as they need the port's internal operations.

import sim
import ./fairness
import ./tests/helpers { Deed }
import ./turns { Turns }

type PlainGate { turns: Turns = Turns.new(), waiting: Set<Int> = Set(), bell: Notify }

locked port Plain = PlainGate {
  arrive,
  upgrade,
  upgrade_reader,
  downgrade,
  leave,
  give_up,
  is_waiting,
  is_held_by,
  get_bell,
}

fn PlainGate.arrive(edit self, mode: Mode) -> Int {
  ticket = @turns.arrive(mode)
  _ = @waiting.add(ticket)
  @announce()
  ticket
}

// Returns false if it's turned away.
fn PlainGate.upgrade(edit self, ticket: Int, can_wait: Bool) -> Bool {
  if @turns.upgrading_reader is some(rival) {
    if not can_wait { return false }
    _ = @give_up(rival)
    @waiting.swap_remove(rival)
  }

  @turns.upgrade()
  _ = @waiting.add(ticket)
  @announce()
  true
}

fn PlainGate.upgrade_reader(edit self) -> Int? {
  if not @turns.is_free_to_read() { return none }
  ticket = @turns.upgrade_reader()
  _ = @waiting.add(ticket)
  @announce()
  ticket
}

fn PlainGate.downgrade(edit self) {
  @turns.downgrade()
  @announce()
}

fn PlainGate.leave(edit self, ticket: Int) {
  if @turns.is_held_by(ticket) { @turns.release() } else { @turns.leave_reading() }
  @announce()
}

fn PlainGate.give_up(edit self, ticket: Int) -> Bool {
  was_waiting = @turns.withdraw(ticket)
  @announce()
  was_waiting
}

fn PlainGate.is_waiting(self, ticket: Int) -> Bool { @waiting.has(ticket) }

fn PlainGate.is_held_by(self, ticket: Int) -> Bool { @turns.is_held_by(ticket) }

fn PlainGate.get_bell(self) -> Notify { @bell }

fn PlainGate.announce(edit self) {
  for ticket in @turns.admitted { @waiting.swap_remove(ticket) }
  @bell.wake_all()
}

with Gates = new_locks(stripes: 3), Plain = PlainGate { bell: Notify.new() }

// A visitor does something only at its own millisecond of each second, so that no two act at once
// and there's just one right outcome. Its times are in seconds.
data Visitor { deed: Deed, thread: Int, arrives: Int, stays: Int, waits: Int? }

data Beat { start: MonotonicTime, offset: Duration }

// Sleeps until the visitor's next moment, and then for `seconds` more.
fn Beat.pause(self, seconds: Int) {
  elapsed = (Clock.monotonic() - @start).ms()
  next = Duration.from_seconds((elapsed - @offset.ms()).floor_div(1000) + 1 + seconds) + @offset
  _ = tasks.sleep(next - Duration.from_ms(elapsed))
}

fn Beat.note(self, edit story: Text, what: Str) {
  story.add("{what} at {(Clock.monotonic() - @start).ms()}; ")
}

fn Visitor.timeout(self) -> Duration {
  if @waits is some(seconds) { Duration.from_seconds(seconds) } else { forever }
}

fn Visitor.mode(self) -> Mode {
  match @deed {
    :read | :read_then_write => :read
    :write | :write_then_read => :write
    :upgrade | :give_up_right => :upgradable
  }
}

fn Visitor.visit_plain(self, beat: Beat) -> Text {
  var story = ""
  var ticket = Plain.arrive(@mode())
  is_in = @gets_in_plain(ticket)
  @stay(beat, edit story, is_in)
  if not is_in { return story }

  match @deed {
    :read | :write => {}
    :upgrade => {
      is_writing = Plain.upgrade(ticket, @timeout() > 0s) and @gets_in_plain(ticket)
      @stay(beat, edit story, is_writing)
    }
    :read_then_write => for _ in 0..2 {
      ticket = Plain.upgrade_reader() else {
        @give_way(beat, edit story)
        continue
      }

      is_answered = @gets_in_plain(ticket)
      if is_answered and not Plain.is_held_by(ticket) {
        @give_way(beat, edit story)
      } else {
        @stay(beat, edit story, is_answered)
        if is_answered { Plain.downgrade() }
      }
    }
    :write_then_read | :give_up_right => {
      Plain.downgrade()
      @stay(beat, edit story, true)
    }
  }

  Plain.leave(ticket)
  story
}

fn Visitor.gets_in_plain(self, ticket: Int) -> Bool {
  Plain.get_bell().wait_until(@timeout(), () => not Plain.is_waiting(ticket))
    or not Plain.give_up(ticket)
}

fn Visitor.visit(self, gate: Gate, beat: Beat) -> Text {
  var story = ""
  @visit_or_fail(gate, beat, edit story) catch _ { @stay(beat, edit story, false) }
  story
}

fn Visitor.visit_or_fail(self, gate: Gate, beat: Beat, edit story: Text) {
  match @deed {
    :read => {
      _reading = gate.read(@thread, @timeout())
      @stay(beat, edit story, true)
    }
    :write => {
      _writing = gate.write(@timeout())
      @stay(beat, edit story, true)
    }
    :upgrade => {
      reading = gate.read_upgradable(@timeout())
      @stay(beat, edit story, true)
      match reading.upgrade(@timeout()) {
        :upgraded(_writing) => @stay(beat, edit story, true)
        :gave_up(_reading, _) => @stay(beat, edit story, false)
      }
    }
    :write_then_read => {
      writing = gate.write(@timeout())
      @stay(beat, edit story, true)
      _reading = writing.downgrade()
      @stay(beat, edit story, true)
    }
    :give_up_right => {
      upgradable = gate.read_upgradable(@timeout())
      @stay(beat, edit story, true)
      _reading = upgradable.downgrade()
      @stay(beat, edit story, true)
    }
    :read_then_write => {
      var reading = gate.read(@thread, @timeout())
      @stay(beat, edit story, true)
      for _ in 0..2 {
        reading = match reading.upgrade(@timeout()) {
          :upgraded(writing) => {
            @stay(beat, edit story, true)
            writing.downgrade()
          }
          :gave_up(still_reading, why) => {
            if why is :writer_ahead {
              @give_way(beat, edit story)
            } else {
              @stay(beat, edit story, false)
            }

            still_reading
          }
        }
      }
    }
  }
}

fn Visitor.give_way(self, beat: Beat, edit story: Text) {
  beat.note(edit story, "gave way")
  beat.pause(@stays)
}

fn Visitor.stay(self, beat: Beat, edit story: Text, is_in: Bool) {
  beat.note(edit story, if is_in { "in" } else { "gave up" })
  beat.pause(@stays)
}

// Returns each visitor's story.
fn play(visitors: [Visitor], visit: concurrent fn(Visitor, Beat) -> Text) -> List<Text> {
  start = Clock.monotonic()
  tasks.map_index(visitors.size, index => {
    beat = Beat { start, offset: Duration.from_ms(index + 1) }
    beat.pause(visitors[index].arrives)
    visit(visitors[index], beat)
  })
}

fn compare(visitors: [Visitor]) {
  sim.set_max_delay(0ms)
  expected = play(visitors, (visitor, beat) => visitor.visit_plain(beat))
  for is_traced in [false, true] {
    gate = Gate.new(is_traced)
    expect play(visitors, (visitor, beat) => visitor.visit(gate, beat)) == expected
    if gate.take_trace() is some(events) { expect fairness.check(events) succeeds }
    expect gate.write(0s) succeeds
  }
}

test "any visitors get in or give up just when they would at a plain gate" (count: u8, span: u8) {
  compare(List.filled_by(count % 40, _ => Visitor {
    deed: if Sim.below(2) == 0 { :read } else { sim.one_of(Deed.all) },
    thread: Sim.below(3),
    arrives: Sim.below(1 + span % 60),
    stays: Sim.below(4),
    waits: if Sim.below(3) == 0 { none } else { Sim.below(6) },
  }))
}

test "so do readers that upgrade, among holders of the right to" (count: u8) {
  compare(List.filled_by(count % 16, _ => Visitor {
    deed: sim.one_of([:read, :read_then_write, :read_then_write, :upgrade, :give_up_right]),
    thread: Sim.below(3),
    arrives: Sim.below(20),
    stays: Sim.below(4),
    waits: if Sim.below(3) == 0 { none } else { Sim.below(6) },
  }))
}

test "so do readers of settings that seldom change" {
  compare(List.filled_by(400, index => Visitor {
    deed: if index % 40 == 19 { :write } else if index % 40 == 39 { :upgrade } else { :read },
    thread: index % 3,
    arrives: index / 3,
    stays: 0,
    waits: 10,
  }))
}

test "so does a long line of writers that give up, with readers between them" {
  first = Visitor { deed: :read, thread: 0, arrives: 0, stays: 0, waits: none }
  var visitors = List.filled(2, first)
  visitors.push(Visitor { ..first, arrives: 1, stays: 100 })
  for index in 0..300 {
    visitors.push(Visitor {
      deed: if index % 2 == 0 { :write } else { :read },
      thread: index % 3,
      arrives: 2,
      stays: 0,
      waits: if index % 7 == 3 { 40 } else { 1 + index / 3 + index % 2 * 50 },
    })
  }

  compare(visitors)
}

// Near the process's limit on memory, the runtime refuses the operations that have made the locks
// grow. So those that a cleanup uses mustn't allocate, whoever calls them.
//
// This calls the locks directly, as the test runner allocates for each call of a port.
shared type Meter { locks: List<Lock> }

const batch_header_bytes = 40

fn without_allocating<T: Owned>(operation: fn() -> T) -> T {
  var outcome: T? = none
  expect sim.bytes_allocated(() => { outcome = operation() }) == 0
  take outcome else panic("it ran")
}

Meter is Gates {
  fn remove_desk(edit self, lock: Int, gate: GateId) {
    without_allocating(() => @locks[lock].remove_desk(lock, gate))
  }

  fn downgrade(edit self, lock: Int, gate: GateId, ticket: Ticket) -> Errand {
    without_allocating(() => @locks[lock].downgrade(lock, gate, ticket))
  }

  fn give_up(edit self, lock: Int, gate: GateId, ticket: Ticket) -> Errand? {
    without_allocating(() => @locks[lock].give_up(lock, gate, ticket))
  }

  fn leave(edit self, lock: Int, slot: Slot, visit: Visit) -> Notify? {
    without_allocating(() => @locks[lock].leave(lock, slot, visit))
  }

  fn release(edit self, lock: Int, gate: GateId, ticket: Ticket) -> Errand {
    without_allocating(() => @locks[lock].release(lock, gate, ticket))
  }

  fn collect(edit self, lock: Int, gate: GateId, serial: Int, stripe: Int, take batch: Batch) {
    without_allocating(() => @locks[lock].collect(lock, gate, serial, stripe, batch))
  }

  fn count(edit self, lock: Int, gate: GateId, report: Report) -> Notify? {
    without_allocating(() => @locks[lock].count(lock, gate, report))
  }

  fn end_closing(edit self, lock: Int, gate: GateId, report: Report) {
    without_allocating(() => @locks[lock].end_closing(lock, gate, report))
  }

  fn leave_stripe(edit self, lock: Int, slot: Slot, number: Int) -> Bool {
    without_allocating(() => @locks[lock].leave_stripe(lock, slot, number))
  }

  // A test's build fills a batch by freeing its header and taking another, which is no growth.
  fn follow(edit self, lock: Int, gate: GateId, notice: Notice) -> (Tally?, Bool, Batch?) {
    var answer: (Tally?, Bool, Batch?) = (none, false, none)
    bytes = sim.bytes_allocated(() => { answer = @locks[lock].follow(lock, gate, notice) })
    expect bytes == 0 or (answer.2 is not none and bytes == batch_header_bytes)
    answer
  }

  fn hand_over(edit self, lock: Int, gate: GateId) -> Tally {
    without_allocating(() => @locks[lock].hand_over(lock, gate))
  }

  fn reset_stripe(edit self, lock: Int, gate: GateId) {
    without_allocating(() => @locks[lock].reset_stripe(lock, gate))
  }

  // No cleanup needs the rest, or they only read.
  fn ring(self, lock: Int, bell: Notify) { @locks[lock].ring(lock, bell) }

  fn label(self, lock: Int) -> Label { @locks[lock % @locks.size].label(lock) }

  fn add_desk(edit self, lock: Int, is_traced: Bool) -> (GateId, Rank) {
    @locks[lock].add_desk(lock, is_traced)
  }

  fn arrive_to_read(
    edit self,
    lock: Int,
    gate: GateId,
    can_wait: Bool,
  ) -> (Ticket, Standing, Notice?) {
    @locks[lock].arrive_to_read(lock, gate, can_wait)
  }

  fn book_seats(edit self, lock: Int, gate: GateId, count: Size) {
    @locks[lock].book_seats(lock, gate, count)
  }

  fn latest_notice(self, lock: Int, gate: GateId) -> Notice {
    @locks[lock].latest_notice(lock, gate)
  }

  fn is_waiting(self, lock: Int, gate: GateId, ticket: Ticket) -> Bool {
    @locks[lock].is_waiting(lock, gate, ticket)
  }

  fn is_held_by(self, lock: Int, gate: GateId, ticket: Ticket) -> Bool {
    @locks[lock].is_held_by(lock, gate, ticket)
  }

  fn unfinished_notice(self, lock: Int, gate: GateId) -> Notice? {
    @locks[lock].unfinished_notice(lock, gate)
  }

  fn begin_closing(edit self, lock: Int, gate: GateId) -> Notice {
    @locks[lock].begin_closing(lock, gate)
  }

  fn measure_trace(self, lock: Int, gate: GateId, end: Size) -> (Size, Size) {
    @locks[lock].measure_trace(lock, gate, end)
  }

  fn peek_trace(self, lock: Int, gate: GateId, number: Size) -> Batch? {
    @locks[lock].peek_trace(lock, gate, number)
  }

  fn remove_trace(edit self, lock: Int, gate: GateId, first: Size, count: Size) -> Bool {
    @locks[lock].remove_trace(lock, gate, first, count)
  }

  fn arrive(
    edit self,
    lock: Int,
    gate: GateId,
    mode: Mode,
    can_wait: Bool,
    report: Report?,
  ) -> (Ticket, Standing, Errand)? {
    @locks[lock].arrive(lock, gate, mode, can_wait, report)
  }

  fn upgrade(
    edit self,
    lock: Int,
    gate: GateId,
    ticket: Ticket,
    can_wait: Bool,
    report: Report?,
  ) -> (Standing, Errand)? {
    @locks[lock].upgrade(lock, gate, ticket, can_wait, report)
  }

  fn upgrade_reader(
    edit self,
    lock: Int,
    gate: GateId,
    visit: Visit,
    can_wait: Bool,
    report: Report?,
  ) -> UpgradeAnswer? {
    @locks[lock].upgrade_reader(lock, gate, visit, can_wait, report)
  }

  fn cut_trace(edit self, lock: Int, gate: GateId, report: Report?) -> Size? {
    @locks[lock].cut_trace(lock, gate, report)
  }

  fn enter_stripe(edit self, lock: Int, slot: Slot, is_traced: Bool, can_wait: Bool) -> Approach {
    @locks[lock].enter_stripe(lock, slot, is_traced, can_wait)
  }

  fn catch_up(edit self, lock: Int, gate: GateId, latest: Notice) -> Bool {
    @locks[lock].catch_up(lock, gate, latest)
  }

  fn add_seats(edit self, lock: Int, gate: GateId, count: Size) {
    @locks[lock].add_seats(lock, gate, count)
  }

  fn is_waiting_on_stripe(self, lock: Int, gate: GateId, number: Int) -> Bool {
    @locks[lock].is_waiting_on_stripe(lock, gate, number)
  }

  fn give_up_on_stripe(edit self, lock: Int, gate: GateId, number: Int) -> Bool {
    @locks[lock].give_up_on_stripe(lock, gate, number)
  }
}

type Meddling = nothing | take_trace | stop_closer | stall_closer

test "nothing that a cleanup does takes memory under a lock" (
  count: u8,
  span: u8,
  meddlings: List<Meddling>,
  is_traced: Bool,
) {
  share_of_readers = Sim.below(11)
  visitors = List.filled_by(count % 80, _ => Visitor {
    deed: if Sim.below(10) < share_of_readers { :read } else { sim.one_of(Deed.all) },
    thread: Sim.below(3),
    arrives: Sim.below(1 + span % 20),
    stays: Sim.below(6),
    waits: if Sim.below(3) == 0 { none } else { Sim.below(6) },
  })

  with Gates = Meter { locks: new_locks(stripes: 3) } {
    gate = Gate.new(is_traced)
    (pieces, _) = tasks.all(
      () => meddlings.flat_map(meddling => meddling.meddle(gate)),
      () => play(visitors, (visitor, beat) => visitor.visit(gate, beat)),
    )
    if gate.take_trace() is some(rest) { expect fairness.check(pieces + rest) succeeds }
    expect gate.write(0s) succeeds
  }
}

// Takes a few seconds, and returns any trace that it took.
fn Meddling.meddle(self, gate: Gate) -> List<Event> {
  _ = tasks.sleep(1500ms)
  if self is :stop_closer | :stall_closer {
    closing = Closing { gate: gate.id, notice: Gates.begin_closing(desk_lock, gate.id) }
    if self is :stall_closer {
      _ = Gates.follow(lock_of(2), gate.id, closing.notice)
      _ = tasks.sleep(3s)
    }
  }

  if self is :take_trace { gate.take_trace() else [] } else { [] }
}

fn gate_with_open_stripes() -> Gate {
  gate = Gate.new()
  for thread in [0, 1, 2, 0] { gate.read(thread).leave() }
  gate
}

// Stops its caller partway round the stripes, as a limit could.
type Trap {}

type Countdown { steps: Int }

shared port Fuse = Countdown { burn }

fn Countdown.burn(edit self) -> Bool {
  @steps -= 1
  @steps == -1
}

Trap is Gates {
  forward ring, add_desk, remove_desk, arrive_to_read, downgrade, is_waiting, give_up, leave
  forward release, unfinished_notice, count, begin_closing, end_closing, arrive, upgrade, cut_trace
  forward enter_stripe, leave_stripe, is_waiting_on_stripe, give_up_on_stripe, hand_over
  forward reset_stripe, measure_trace, peek_trace, remove_trace, label, upgrade_reader, is_held_by
  forward collect, book_seats, add_seats, latest_notice, catch_up

  fn follow(self, lock: Int, gate: GateId, notice: Notice) -> (Tally?, Bool, Batch?) {
    if Fuse.burn() { panic("on purpose") }
    Gates.follow(lock, gate, notice)
  }
}

test "a writer that's stopped partway round the stripes leaves nobody waiting" {
  sim.allow_panics(1)
  sim.set_max_delay(0ms)
  gate = gate_with_open_stripes()
  start = Clock.monotonic()
  last_mode = each(Mode.all)
  other_thread = each(0, 2)  // With 0, a second round may find nobody left to let in.
  with Fuse = Countdown { steps: each(0..6) } {
    tasks.each_index(4, task => {
      _ = tasks.sleep(1ms * task)
      match task {
        0 => with Gates = Trap {} {
          expect tasks.isolated(() => {
            _writing = gate.write()
            _ = tasks.sleep(10ms)
          }) fails tasks.StopReport { .. }
        }
        1 => gate.read(0, 1s).leave()
        2 => gate.read(other_thread, 1s).leave()
        else => match last_mode {
          :read => gate.read(1, 1s).leave()
          :upgradable => gate.read_upgradable(1s).leave()
          :write => gate.write(1s).leave()
        }
      }
    })
  }

  expect Clock.monotonic() - start < 20ms
  expect gate.write(0s) succeeds
}

test "a reader that's stopped as its upgrade closes the stripes leaves, once" {
  sim.allow_panics(1)
  gate = gate_with_open_stripes()
  other = gate.read(1)
  with Fuse = Countdown { steps: each(0..3) }, Gates = Trap {} {
    expect tasks.isolated(() => _ = gate.read(0).upgrade(each(0s, 5ms))) fails tasks.StopReport {
      ..,
    }
  }

  expect gate.read(0, 0s) succeeds
  expect gate.write(0s) fails :timed_out
  other.leave()
  expect gate.write(0s) succeeds
}

type Fate = waiting | writing | gave_way

test "an upgrade's cleanup leaves a plain reader inside, however far it got, and can be repeated" {
  fate = each(Fate.all)
  gate = Gate.new()
  var holder = if fate is :writing { none } else { some(gate.read_upgradable()) }
  reading = gate.read(0)
  :took_place(ticket, _, errand) = closing_stripes_if_needed(
    gate.id,
    report => Gates.upgrade_reader(desk_lock, gate.id, reading.stay.visit, true, report),
  ) else panic("no writer was ahead")
  stay = (take reading.stay).move_to_desk(ticket)
  run_errand(gate.id, errand)
  if fate is :gave_way and holder.take() is some(pass) { _ = pass.upgrade(1ms) }

  for _ in 0..each(1, 2) { go_back_to_reading(gate.id, ticket) }
  _ = take holder
  expect gate.read(0, 0s) succeeds
  expect gate.write(0s) fails :timed_out
  _ = take stay
  expect gate.write(0s) succeeds
}

// In the rest, a writer's thread stalls between the desk and the stripes. So they take its
// steps by hand.
test "a reader whose turn has come gets in, even if it times out before the notice reaches it" {
  sim.set_max_delay(0ms)
  gate = gate_with_open_stripes()
  writing = gate.write()
  ticket = writing.turn.ticket
  tasks.each_index(2, task => {
    if task == 0 {
      expect gate.read(1, 10ms) succeeds
    } else {
      _ = tasks.sleep(5ms)
      expect Gates.release(desk_lock, gate.id, ticket).notice is not none
    }
  })

  expect Gates.enter_stripe.calls.last()?.result is some(:arrived(:waiting(_)))
  writing.leave()
  expect gate.write(0s) succeeds
}

test "once a reader has timed out on its stripe, none gets in on a stripe that's yet to be held" {
  gate = gate_with_open_stripes()
  reading = gate.read(0)
  (ticket, _, errand) =
    Gates.arrive(desk_lock, gate.id, :write, true, none) else panic("it needn't close the stripes")
  _ = Gates.follow(lock_of(1), gate.id, errand.notice else panic("the door was open"))

  expect gate.read(0, 10ms) fails :timed_out
  expect Gates.enter_stripe.calls.last()?.result is some(:arrived(:waiting(_)))
  expect gate.read(2, 0s) fails :timed_out

  release(gate.id, ticket)
  reading.leave()
  expect gate.write(0s) succeeds
}

test "a late notice can't open a stripe that the writer's round passed over" {
  gate = Gate.new(is_traced: each(false, true))
  gate.read(0).leave()
  late = Gates.unfinished_notice(desk_lock, gate.id) else panic("the door was open")
  writing = gate.write()

  // The reader that makes the stripe may stall before it has caught it up.
  if each(false, true) {
    expect Gates.enter_stripe(lock_of(2), gate.id.slot, gate.id.is_traced, false)
      is :unready(Unready { is_new: true, .. })
  }

  for _ in 0..2 {
    show(gate.id, stripe: 2, late)
    expect gate.read(1, 0s) fails :timed_out
  }

  writing.leave()
  for _ in 0..2 { gate.read(1, 0s).leave() }
  expect Gates.enter_stripe.calls.last()?.result is some(:arrived(:inside(_)))
}

type Helper = reader | stopped_closer

test "whoever lets a stripe's waiter in wakes it, even if they didn't end the writer's turn" {
  sim.set_max_delay(0ms)
  helper = each(Helper.all)
  sim.allow_panics(Int(helper is :stopped_closer))
  gate = gate_with_open_stripes()
  writing = gate.write()
  ticket = writing.turn.ticket
  start = Clock.monotonic()
  tasks.each_index(2, task => {
    if task == 0 {
      gate.read(0, 1s).leave()
      expect Clock.monotonic() - start == 5ms
      return
    }

    _ = tasks.sleep(5ms)
    _ = Gates.release(desk_lock, gate.id, ticket)
    match helper {
      :reader => gate.read(0, 0s).leave()
      :stopped_closer => with Fuse = Countdown { steps: 1 }, Gates = Trap {} {
        expect tasks.isolated(() => gate.write(0s).leave()) fails tasks.StopReport { .. }
      }
    }
  })

  // The stripes can open again.
  for _ in 0..2 { gate.read(0).leave() }
  expect Gates.enter_stripe.calls.last()?.result is some(:arrived(:inside(_)))
  writing.leave()
}

test "a gate that reuses a slot still ranks after those made before it" {
  dropped = Gate.new()
  earlier = Gate.new()
  _ = take dropped
  later = Gate.new()
  expect later.id.slot.index < earlier.id.slot.index
  expect later.rank.serial > earlier.rank.serial
}

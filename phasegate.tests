// Compares the gate with a plain one, which has one lock, one bell and no stripes.

import sim
import ./fairness
import ./tests/helpers { Deed }
import ./turns { Turns }

type PlainGate { turns: Turns = Turns.new(), waiting: Set<Int> = Set(), bell: Notify }

locked port Plain = PlainGate {
  arrive,
  upgrade,
  upgrade_reader,
  downgrade,
  leave,
  give_up,
  is_waiting,
  is_held_by,
  get_bell,
}

fn PlainGate.arrive(edit self, mode: Mode) -> Int {
  ticket = @turns.arrive(mode)
  _ = @waiting.add(ticket)
  @announce()
  ticket
}

// Returns false if it's turned away.
fn PlainGate.upgrade(edit self, ticket: Int, can_wait: Bool) -> Bool {
  if @turns.upgrading_reader is some(rival) {
    if not can_wait { return false }
    _ = @give_up(rival)
    @waiting.swap_remove(rival)
  }

  @turns.upgrade()
  _ = @waiting.add(ticket)
  @announce()
  true
}

fn PlainGate.upgrade_reader(edit self) -> Int? {
  if not @turns.is_free_to_read() { return none }
  ticket = @turns.upgrade_reader()
  _ = @waiting.add(ticket)
  @announce()
  ticket
}

fn PlainGate.downgrade(edit self) {
  @turns.downgrade()
  @announce()
}

fn PlainGate.leave(edit self, ticket: Int) {
  if @turns.is_held_by(ticket) { @turns.release() } else { @turns.leave_reading() }
  @announce()
}

fn PlainGate.give_up(edit self, ticket: Int) -> Bool {
  was_waiting = @turns.withdraw(ticket)
  @announce()
  was_waiting
}

fn PlainGate.is_waiting(self, ticket: Int) -> Bool { @waiting.has(ticket) }

fn PlainGate.is_held_by(self, ticket: Int) -> Bool { @turns.is_held_by(ticket) }

fn PlainGate.get_bell(self) -> Notify { @bell }

fn PlainGate.announce(edit self) {
  for ticket in @turns.admitted { @waiting.swap_remove(ticket) }
  @bell.wake_all()
}

with Gates = new_locks(stripes: 3), Plain = PlainGate { bell: Notify.new() }

// A visitor does something only at its own millisecond of each second, so that no two act at once
// and there's just one right outcome. Its times are in seconds.
data Visitor { deed: Deed, thread: Int, arrives: Int, stays: Int, waits: Int? }

data Beat { start: MonotonicTime, offset: Duration }

// Sleeps until the visitor's next moment, and then for `seconds` more.
fn Beat.pause(self, seconds: Int) {
  elapsed = (Clock.monotonic() - @start).ms()
  next = Duration.from_seconds((elapsed - @offset.ms()).floor_div(1000) + 1 + seconds) + @offset
  _ = tasks.sleep(next - Duration.from_ms(elapsed))
}

fn Beat.note(self, edit story: Text, what: Str) {
  story.add("{what} at {(Clock.monotonic() - @start).ms()}; ")
}

fn Visitor.timeout(self) -> Duration {
  if @waits is some(seconds) { Duration.from_seconds(seconds) } else { forever }
}

fn Visitor.mode(self) -> Mode {
  match @deed {
    :read | :read_then_write => :read
    :write | :write_then_read => :write
    :upgrade | :give_up_right => :upgradable
  }
}

fn Visitor.visit_plain(self, beat: Beat) -> Text {
  var story = ""
  var ticket = Plain.arrive(@mode())
  is_in = @gets_in_plain(ticket)
  @stay(beat, edit story, is_in)
  if not is_in { return story }

  match @deed {
    :read | :write => {}
    :upgrade => {
      is_writing = Plain.upgrade(ticket, @timeout() > 0s) and @gets_in_plain(ticket)
      @stay(beat, edit story, is_writing)
    }
    :read_then_write => for _ in 0..2 {
      ticket = Plain.upgrade_reader() else {
        @give_way(beat, edit story)
        continue
      }

      is_answered = @gets_in_plain(ticket)
      if is_answered and not Plain.is_held_by(ticket) {
        @give_way(beat, edit story)
      } else {
        @stay(beat, edit story, is_answered)
        if is_answered { Plain.downgrade() }
      }
    }
    :write_then_read | :give_up_right => {
      Plain.downgrade()
      @stay(beat, edit story, true)
    }
  }

  Plain.leave(ticket)
  story
}

fn Visitor.gets_in_plain(self, ticket: Int) -> Bool {
  Plain.get_bell().wait_until(@timeout(), () => not Plain.is_waiting(ticket))
    or not Plain.give_up(ticket)
}

fn Visitor.visit(self, gate: Gate, beat: Beat) -> Text {
  var story = ""
  @visit_or_fail(gate, beat, edit story) catch _ { @stay(beat, edit story, false) }
  story
}

fn Visitor.visit_or_fail(self, gate: Gate, beat: Beat, edit story: Text) {
  match @deed {
    :read => {
      _reading = gate.read(@thread, @timeout())
      @stay(beat, edit story, true)
    }
    :write => {
      _writing = gate.write(@timeout())
      @stay(beat, edit story, true)
    }
    :upgrade => {
      reading = gate.read_upgradable(@timeout())
      @stay(beat, edit story, true)
      match reading.upgrade(@timeout()) {
        :upgraded(_writing) => @stay(beat, edit story, true)
        :gave_up(_reading, _) => @stay(beat, edit story, false)
      }
    }
    :write_then_read => {
      writing = gate.write(@timeout())
      @stay(beat, edit story, true)
      _reading = writing.downgrade()
      @stay(beat, edit story, true)
    }
    :give_up_right => {
      upgradable = gate.read_upgradable(@timeout())
      @stay(beat, edit story, true)
      _reading = upgradable.downgrade()
      @stay(beat, edit story, true)
    }
    :read_then_write => {
      var reading = gate.read(@thread, @timeout())
      @stay(beat, edit story, true)
      for _ in 0..2 {
        reading = match reading.upgrade(@timeout()) {
          :upgraded(writing) => {
            @stay(beat, edit story, true)
            writing.downgrade()
          }
          :gave_up(still_reading, why) => {
            if why is :writer_ahead {
              @give_way(beat, edit story)
            } else {
              @stay(beat, edit story, false)
            }

            still_reading
          }
        }
      }
    }
  }
}

fn Visitor.give_way(self, beat: Beat, edit story: Text) {
  beat.note(edit story, "gave way")
  beat.pause(@stays)
}

fn Visitor.stay(self, beat: Beat, edit story: Text, is_in: Bool) {
  beat.note(edit story, if is_in { "in" } else { "gave up" })
  beat.pause(@stays)
}

// Returns each visitor's story.
fn play(visitors: [Visitor], visit: concurrent fn(Visitor, Beat) -> Text) -> List<Text> {
  start = Clock.monotonic()
  tasks.map_index(visitors.size, index => {
    beat = Beat { start, offset: Duration.from_ms(index + 1) }
    beat.pause(visitors[index].arrives)
    visit(visitors[index], beat)
  })
}

fn compare(visitors: [Visitor]) {
  sim.set_max_delay(0ms)
  expected = play(visitors, (visitor, beat) => visitor.visit_plain(beat))
  for is_traced in [false, true] {
    gate = Gate.new(is_traced)
    expect play(visitors, (visitor, beat) => visitor.visit(gate, beat)) == expected
    if gate.take_trace() is some(events) { expect fairness.check(events) succeeds }
    expect gate.write(0s) succeeds
  }
}

test "any visitors get in or give up just when they would at a plain gate" (count: u8, span: u8) {
  compare(List.filled_by(count % 40, _ => Visitor {
    deed: if Sim.below(2) == 0 { :read } else { sim.one_of(Deed.all) },
    thread: Sim.below(3),
    arrives: Sim.below(1 + span % 60),
    stays: Sim.below(4),
    waits: if Sim.below(3) == 0 { none } else { Sim.below(6) },
  }))
}

test "so do readers that upgrade, among holders of the right to" (count: u8) {
  compare(List.filled_by(count % 16, _ => Visitor {
    deed: sim.one_of([:read, :read_then_write, :read_then_write, :upgrade, :give_up_right]),
    thread: Sim.below(3),
    arrives: Sim.below(20),
    stays: Sim.below(4),
    waits: if Sim.below(3) == 0 { none } else { Sim.below(6) },
  }))
}

test "so do readers of settings that seldom change" {
  compare(List.filled_by(400, index => Visitor {
    deed: if index % 40 == 19 { :write } else if index % 40 == 39 { :upgrade } else { :read },
    thread: index % 3,
    arrives: index / 3,
    stays: 0,
    waits: 10,
  }))
}

test "so does a long line of writers that give up, with readers between them" {
  first = Visitor { deed: :read, thread: 0, arrives: 0, stays: 0, waits: none }
  var visitors = List.filled(2, first)
  visitors.push(Visitor { ..first, arrives: 1, stays: 100 })
  for index in 0..300 {
    visitors.push(Visitor {
      deed: if index % 2 == 0 { :write } else { :read },
      thread: index % 3,
      arrives: 2,
      stays: 0,
      waits: if index % 7 == 3 { 40 } else { 1 + index / 3 + index % 2 * 50 },
    })
  }

  compare(visitors)
}
